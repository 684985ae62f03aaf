{
  "a": {
    "feed_ma": 16000,
    "breakers": [{"rating_ma": 10000, "outlets": 3}, {"rating_ma": 10000, "outlets": 3}]
  },
  "b": {
    "feed_ma": 16000,
    "breakers": [{"rating_ma": 10000, "outlets": 3}, {"rating_ma": 10000, "outlets": 3}]
  },
  "machines": [
    {"name": "web", "steady_ma": 2000, "surge_ma": 3000, "surge_ms": 1000, "cords": ["a1.1", "b1.1"], "needs": ["db"]},
    {"name": "db", "steady_ma": 3000, "surge_ma": 4000, "surge_ms": 1000, "cords": ["a1.2", "b1.2"], "needs": ["disks"]},
    {"name": "disks", "steady_ma": 4000, "surge_ma": 8000, "surge_ms": 1000, "cords": ["a2.1", "b2.1"]},
    {"name": "net", "steady_ma": 500, "surge_ma": 500, "surge_ms": 0, "cords": ["a1.3", "b1.3"], "protected": true},
    {"name": "gpu", "steady_ma": 8000, "surge_ma": 8000, "surge_ms": 0, "cords": ["b2.2"]}
  ]
}
