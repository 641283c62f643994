{
  "max_keys": 3,
  "max_depth": 3,
  "headings": [
    {"name": "borrowing", "seconds": 4},
    {"name": "mortgages", "seconds": 1, "approved_under": ["borrowing"]}
  ],
  "destinations": [
    {"name": "balance", "seconds": 1},
    {"name": "loans", "seconds": 2, "approved_under": ["borrowing"]},
    {"name": "applying", "seconds": 2, "approved_under": ["borrowing", "mortgages"]},
    {"name": "repaying", "seconds": 2, "approved_under": ["borrowing", "mortgages"]},
    {"name": "arrears", "seconds": 2, "approved_under": ["borrowing", "mortgages"]}
  ],
  "menu": [
    {"key": "1", "name": "balance"},
    {"key": "2", "name": "borrowing", "menu": [
      {"key": "1", "name": "loans"},
      {"key": "2", "name": "mortgages", "menu": [
        {"key": "1", "name": "arrears"},
        {"key": "2", "name": "applying"},
        {"key": "3", "name": "repaying"}
      ]}
    ]}
  ]
}
