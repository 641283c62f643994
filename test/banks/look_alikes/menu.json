{
  "max_keys": 3,
  "max_depth": 1,
  "destinations": [
    {"name": "lost card", "seconds": 2},
    {"name": "lost  card", "seconds": 3}
  ],
  "menu": [
    {"key": "1", "name": "lost card"},
    {"key": "2", "name": "lost  card"}
  ]
}
