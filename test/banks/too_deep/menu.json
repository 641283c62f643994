{
  "max_keys": 4,
  "max_depth": 2,
  "headings": [
    {"name": "borrowing", "seconds": 2},
    {"name": "mortgages", "seconds": 1, "approved_under": ["borrowing"]}
  ],
  "destinations": [
    {"name": "loans", "seconds": 3, "approved_under": ["borrowing"]},
    {"name": "applying", "seconds": 2, "approved_under": ["borrowing", "mortgages"]},
    {"name": "repaying", "seconds": 3, "approved_under": ["borrowing", "mortgages"]},
    {"name": "arrears", "seconds": 4, "approved_under": ["borrowing"]},
    {"name": "balance", "seconds": 2}
  ],
  "menu": [
    {"key": "1", "name": "borrowing", "menu": [
      {"key": "1", "name": "loans"},
      {"key": "2", "name": "arrears"},
      {"key": "3", "name": "mortgages", "menu": [
        {"key": "1", "name": "applying"},
        {"key": "2", "name": "repaying"}
      ]}
    ]},
    {"key": "2", "name": "balance"}
  ]
}
