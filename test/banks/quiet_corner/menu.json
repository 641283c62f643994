{
  "max_keys": 5,
  "max_depth": 4,
  "reserved_keys": [
    {"key": "0", "prompt": "Agent"}
  ],
  "headings": [
    {"name": "A", "seconds": 2},
    {"name": "B", "seconds": 2, "approved_under": ["A"]},
    {"name": "C", "seconds": 1, "approved_under": ["D", "A"]},
    {"name": "D", "seconds": 2.6, "approved_under": ["C", "A"]},
    {"name": "E", "seconds": 2},
    {"name": "F", "seconds": 2, "approved_under": ["E"]},
    {"name": "G", "seconds": 2, "max_keys": 4},
    {"name": "H", "seconds": 1, "approved_under": ["G"]},
    {"name": "I", "seconds": 3, "approved_under": ["H", "G"]},
    {"name": "J", "seconds": 2}
  ],
  "destinations": [
    {"name": "m", "seconds": 4, "approved_under": ["B", "C", "A"]},
    {"name": "n", "seconds": 7, "approved_under": ["C", "D", "A"]},
    {"name": "o", "seconds": 8, "approved_under": ["B", "C", "D", "A"]},
    {"name": "p", "seconds": 4, "approved_under": ["B", "C", "A"]},
    {"name": "q", "seconds": 8, "approved_under": ["B", "D", "A"]},
    {"name": "r", "seconds": 8, "approved_under": ["F", "E"]},
    {"name": "s", "seconds": 8, "approved_under": ["F", "E"]},
    {"name": "t", "seconds": 5, "approved_under": ["G"]},
    {"name": "u", "seconds": 3, "approved_under": ["H", "G"]},
    {"name": "v", "seconds": 2, "approved_under": ["I", "G"]},
    {"name": "w", "seconds": 2, "approved_under": ["I", "G"]},
    {"name": "x", "seconds": 4, "approved_under": ["J"]}
  ],
  "menu": [
    {"key": "2", "name": "E", "reserved": true, "menu": [
      {"key": "1", "name": "F", "menu": [
        {"key": "1", "name": "r"}
      ]},
      {"key": "4", "name": "s"}
    ]},
    {"key": "3", "name": "G", "reserved": true, "menu": [
      {"key": "1", "name": "H", "menu": [
        {"key": "1", "name": "u"}
      ]},
      {"key": "2", "name": "I", "menu": [
        {"key": "1", "name": "w"},
        {"key": "2", "name": "v"}
      ]},
      {"key": "3", "name": "t"}
    ]},
    {"key": "4", "name": "J", "reserved": true, "menu": [
      {"key": "3", "name": "x"}
    ]},
    {"key": "1", "name": "A", "menu": [
      {"key": "1", "name": "C", "menu": [
        {"key": "1", "name": "D", "menu": [
          {"key": "1", "name": "o"}
        ]},
        {"key": "2", "name": "n"}
      ]},
      {"key": "2", "name": "B", "menu": [
        {"key": "1", "name": "m"},
        {"key": "2", "name": "p"}
      ]},
      {"key": "3", "name": "q"}
    ]}
  ]
}
