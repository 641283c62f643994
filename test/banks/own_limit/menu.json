{
  "max_keys": 3,
  "max_depth": 2,
  "reserved_keys": [
    {"key": "0", "prompt": "To speak to an agent"}
  ],
  "headings": [
    {"name": "cards", "seconds": 1, "max_keys": 4}
  ],
  "destinations": [
    {"name": "pin", "seconds": 3, "approved_under": ["cards"]},
    {"name": "lost card", "seconds": 4, "approved_under": ["cards"]},
    {"name": "limit", "seconds": 2, "approved_under": ["cards"]},
    {"name": "balance", "seconds": 2}
  ],
  "menu": [
    {"key": "1", "name": "cards", "menu": [
      {"key": "1", "name": "pin"},
      {"key": "2", "name": "limit"}
    ]},
    {"key": "2", "name": "lost card"},
    {"key": "3", "name": "balance"}
  ]
}
