{
  "a": {
    "feed_ma": 16000,
    "breakers": [{"rating_ma": 10000, "outlets": 3}, {"rating_ma": 10000, "outlets": 3}]
  },
  "b": {
    "feed_ma": 16000,
    "breakers": [{"rating_ma": 10000, "outlets": 3}, {"rating_ma": 10000, "outlets": 3}]
  },
  "start_gap_ms": 500,
  "machines": [
    {"name": "db", "steady_ma": 4000, "surge_ma": 9000, "surge_ms": 2000, "cords": ["a1.1", "b1.1"], "protected": true},
    {"name": "web", "steady_ma": 2500, "surge_ma": 6000, "surge_ms": 1000, "cords": ["a1.2", "b1.2"]},
    {"name": "storage", "steady_ma": 5000, "surge_ma": 18000, "surge_ms": 4000, "cords": ["a2.1", "b2.1"]},
    {"name": "console", "steady_ma": 500, "surge_ma": 800, "surge_ms": 200, "cords": ["a2.2"]},
    {"name": "gpu", "steady_ma": 9500, "surge_ma": 12000, "surge_ms": 3000, "cords": ["b2.2"]}
  ]
}
