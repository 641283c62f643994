{
  "max_keys": 12,
  "max_depth": 2,
  "reserved_keys": [
    {"key": "0", "prompt": "For an agent"},
    {"key": "*", "prompt": "To hear this again"},
    {"key": "#", "prompt": "To hang up"}
  ],
  "headings": [
    {"name": "cards", "seconds": 2}
  ],
  "destinations": [
    {"name": "branch 1", "seconds": 1},
    {"name": "branch 2", "seconds": 1},
    {"name": "branch 3", "seconds": 1},
    {"name": "branch 4", "seconds": 1},
    {"name": "branch 5", "seconds": 1},
    {"name": "branch 6", "seconds": 1},
    {"name": "branch 7", "seconds": 1},
    {"name": "pin", "seconds": 1, "approved_under": ["cards"]},
    {"name": "limit", "seconds": 1, "approved_under": ["cards"]}
  ],
  "menu": [
    {"key": "1", "name": "branch 1"},
    {"key": "2", "name": "branch 2"},
    {"key": "3", "name": "branch 3"},
    {"key": "4", "name": "branch 4"},
    {"key": "5", "name": "branch 5"},
    {"key": "6", "name": "branch 6"},
    {"key": "7", "name": "branch 7"},
    {"key": "8", "name": "cards", "menu": [
      {"key": "1", "name": "pin"},
      {"key": "2", "name": "limit"}
    ]}
  ]
}
