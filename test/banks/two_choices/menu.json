{
  "max_keys": 3,
  "max_depth": 1,
  "destinations": [
    {"name": "loans", "seconds": 4},
    {"name": "balance", "seconds": 1}
  ],
  "menu": [
    {"key": "1", "name": "loans"},
    {"key": "2", "name": "balance"}
  ]
}
