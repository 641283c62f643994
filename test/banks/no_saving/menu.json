{
  "max_keys": 4,
  "max_depth": 2,
  "reserved_keys": [{"key": "0", "prompt": "To speak to an agent"}],
  "headings": [{"name": "other", "prompt": "For anything else", "seconds": 1.5}],
  "destinations": [
    {"name": "balance", "seconds": 1},
    {"name": "payments", "seconds": 2},
    {"name": "cheque books", "seconds": 2.5, "approved_under": ["other"]}
  ],
  "menu": [
    {"key": "1", "name": "balance"},
    {"key": "2", "name": "payments"},
    {"key": "3", "name": "other", "menu": [
      {"key": "1", "name": "cheque books"}
    ]}
  ]
}
