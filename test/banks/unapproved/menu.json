{
  "max_keys": 4,
  "max_depth": 2,
  "headings": [
    {"name": "more", "seconds": 1}
  ],
  "destinations": [
    {"name": "advice", "seconds": 8},
    {"name": "fees", "seconds": 6, "approved_under": ["more"]},
    {"name": "balance", "seconds": 2},
    {"name": "pin", "seconds": 3}
  ],
  "menu": [
    {"key": "1", "name": "more", "menu": [
      {"key": "1", "name": "advice"},
      {"key": "2", "name": "fees"}
    ]},
    {"key": "2", "name": "balance"},
    {"key": "3", "name": "pin"}
  ]
}
