{
  "a": {"feed_ma": 16000, "breakers": [{"rating_ma": 10000, "outlets": 3}]},
  "b": {"feed_ma": 16000, "breakers": [{"rating_ma": 10000, "outlets": 3}]},
  "machines": [
    {"name": "db", "steady_ma": 2000, "surge_ma": 2000, "surge_ms": 0, "cords": ["a1.1", "b1.1"], "protected": true},
    {"name": "disks", "steady_ma": 2000, "surge_ma": 40000, "surge_ms": 3000, "cords": ["a1.2", "b1.2"]},
    {"name": "web", "steady_ma": 1000, "surge_ma": 1000, "surge_ms": 0, "cords": ["a1.3", "b1.3"]}
  ]
}
