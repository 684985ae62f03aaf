{
  "a": {
    "feed_ma": 12000,
    "breakers": [{"rating_ma": 8000, "outlets": 3}, {"rating_ma": 8000, "outlets": 2}]
  },
  "b": {"feed_ma": 11000, "breakers": [{"rating_ma": 6000, "outlets": 4}]},
  "machines": [
    {"name": "db", "steady_ma": 3001, "surge_ma": 6000, "surge_ms": 2000, "cords": ["a1.1", "b1.1"], "protected": true},
    {"name": "web", "steady_ma": 2000, "surge_ma": 3000, "surge_ms": 1000, "cords": ["a1.2", "b1.2"]},
    {"name": "cache", "steady_ma": 1000, "surge_ma": 2000, "surge_ms": 1000, "cords": ["a1.3", "b1.3"]},
    {"name": "batch", "steady_ma": 5500, "surge_ma": 7000, "surge_ms": 1000, "cords": ["a2.1"]}
  ]
}
