{
  "max_keys": 5,
  "max_depth": 3,
  "reserved_keys": [{"key": "0", "prompt": "To speak to an agent"}],
  "headings": [
    {"name": "borrowing", "seconds": 3},
    {"name": "mortgages", "seconds": 2, "approved_under": ["borrowing"]}
  ],
  "destinations": [
    {"name": "balance", "seconds": 1},
    {"name": "loans", "seconds": 2, "approved_under": ["borrowing"]},
    {"name": "applying", "seconds": 2, "approved_under": ["borrowing", "mortgages"]},
    {"name": "repaying", "seconds": 3, "approved_under": ["borrowing", "mortgages"]}
  ],
  "menu": [
    {"key": "1", "name": "borrowing", "menu": [
      {"key": "1", "name": "mortgages", "menu": [
        {"key": "1", "name": "applying"},
        {"key": "2", "name": "repaying"}
      ]},
      {"key": "2", "name": "loans"}
    ]},
    {"key": "2", "name": "balance"}
  ]
}
