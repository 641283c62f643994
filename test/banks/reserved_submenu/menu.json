{
  "max_keys": 5,
  "max_depth": 2,
  "reserved_keys": [
    {"key": "0", "prompt": "To speak to an agent"}
  ],
  "headings": [
    {"name": "cards", "seconds": 3}
  ],
  "destinations": [
    {"name": "loans", "seconds": 4},
    {"name": "pin", "seconds": 2, "approved_under": ["cards"]},
    {"name": "limit", "seconds": 3, "approved_under": ["cards"]},
    {"name": "balance", "seconds": 1, "approved_under": ["cards"]},
    {"name": "lost card", "seconds": 2, "approved_under": ["cards"]}
  ],
  "menu": [
    {"key": "1", "name": "loans"},
    {"key": "7", "name": "cards", "reserved": true, "menu": [
      {"key": "1", "name": "pin"},
      {"key": "2", "name": "limit"},
      {"key": "3", "name": "balance"},
      {"key": "9", "name": "lost card", "reserved": true}
    ]}
  ]
}
