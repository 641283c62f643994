{
  "max_keys": 5,
  "max_depth": 2,
  "reserved_keys": [
    {"key": "0", "prompt": "To speak to an agent"}
  ],
  "headings": [
    {"name": "accounts", "seconds": 2},
    {"name": "other", "prompt": "For anything else", "seconds": 1.5}
  ],
  "destinations": [
    {"name": "loans", "seconds": 4, "approved_under": ["other"]},
    {"name": "travel", "seconds": 5, "approved_under": ["other"]},
    {"name": "statements", "seconds": 3, "approved_under": ["accounts"]},
    {"name": "balance", "seconds": 1, "approved_under": ["accounts"]},
    {"name": "payments", "seconds": 2, "approved_under": ["accounts"]},
    {"name": "lost card", "seconds": 3}
  ],
  "menu": [
    {"key": "1", "name": "loans"},
    {"key": "2", "name": "travel"},
    {"key": "3", "name": "accounts", "menu": [
      {"key": "1", "name": "statements"},
      {"key": "2", "name": "payments"},
      {"key": "3", "name": "balance"}
    ]},
    {"key": "9", "name": "lost card", "reserved": true}
  ]
}
