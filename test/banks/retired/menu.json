{
  "max_keys": 4,
  "max_depth": 3,
  "headings": [
    {"name": "borrowing", "seconds": 3},
    {"name": "mortgages", "seconds": 1, "approved_under": ["borrowing"]}
  ],
  "destinations": [
    {"name": "balance", "seconds": 1},
    {"name": "loans", "seconds": 2, "approved_under": ["borrowing"]},
    {"name": "overdrafts", "seconds": 2, "approved_under": ["borrowing"]},
    {"name": "arrears", "seconds": 3, "approved_under": ["borrowing", "mortgages"]},
    {"name": "applying", "seconds": 2, "approved_under": ["borrowing", "mortgages"]},
    {"name": "repaying", "seconds": 2, "approved_under": ["borrowing", "mortgages"]},
    {"name": "savings", "seconds": 4, "approved_under": ["borrowing"]}
  ],
  "retired_keys": ["3"],
  "menu": [
    {"key": "1", "name": "balance"},
    {"key": "2", "name": "borrowing", "menu": [
      {"key": "1", "name": "loans"},
      {"key": "2", "name": "mortgages", "retired_keys": ["1"], "menu": [
        {"key": "2", "name": "applying"},
        {"key": "3", "name": "repaying"}
      ]},
      {"key": "3", "name": "overdrafts"},
      {"key": "4", "name": "arrears"}
    ]},
    {"key": "5", "name": "savings"}
  ]
}
