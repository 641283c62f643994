{
  "max_keys": 6,
  "max_depth": 2,
  "reserved_keys": [{"key": "0", "prompt": "To speak to an agent"}],
  "headings": [{"name": "mortgages", "seconds": 1}],
  "destinations": [
    {"name": "balance", "seconds": 1},
    {"name": "payments", "seconds": 2},
    {"name": "statements", "seconds": 3},
    {"name": "advice", "prompt": "To book a call with one of our mortgage advisers", "seconds": 8, "approved_under": ["mortgages"]}
  ],
  "menu": [
    {"key": "1", "name": "statements"},
    {"key": "2", "name": "advice"},
    {"key": "3", "name": "payments"},
    {"key": "4", "name": "balance"}
  ]
}
