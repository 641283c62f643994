{
  "max_keys": 3,
  "max_depth": 2,
  "reserved_keys": [{"key": "0", "prompt": "To speak to an agent"}],
  "headings": [{"name": "cards", "seconds": 2}],
  "destinations": [
    {"name": "lost card", "seconds": 3, "approved_under": ["cards"]}
  ],
  "menu": [
    {"key": "1", "name": "cards", "menu": [
      {"key": "1", "name": "lost card"}
    ]}
  ]
}
