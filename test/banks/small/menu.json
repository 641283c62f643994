{
  "max_keys": 4,
  "max_depth": 2,
  "reserved_keys": [{"key": "0", "prompt": "To speak to an agent"}],
  "headings": [
    {"name": "cards", "seconds": 2},
    {"name": "more", "prompt": "For anything else", "seconds": 2, "approved_under": ["cards"]}
  ],
  "destinations": [
    {"name": "loans", "seconds": 4, "approved_under": ["more"]},
    {"name": "pin", "prompt": "For a new PIN", "seconds": 3, "approved_under": ["cards", "more"]},
    {"name": "lost", "prompt": "To report a lost card", "seconds": 5, "approved_under": ["cards"]},
    {"name": "balance", "prompt": "For your balance", "seconds": 1}
  ],
  "menu": [
    {"key": "1", "name": "loans"},
    {"key": "2", "name": "cards", "menu": [{"key": "1", "name": "pin"}, {"key": "2", "name": "lost"}]},
    {"key": "3", "name": "balance"}
  ]
}
