{
  "max_keys": 9,
  "max_depth": 3,
  "reserved_keys": [{"key": "0", "prompt": "To speak to an agent"}],
  "headings": [
    {"name": "Accounts", "prompt": "For accounts", "seconds": 1.8},
    {"name": "Payments", "prompt": "For payments and transfers", "seconds": 2.6},
    {"name": "Cards", "prompt": "For cards", "seconds": 1.6},
    {"name": "Borrowing", "prompt": "For loans and mortgages", "seconds": 2.5},
    {"name": "Mortgages", "prompt": "For mortgages", "seconds": 1.8, "approved_under": ["Borrowing"]},
    {"name": "Other services", "prompt": "For anything else", "seconds": 1.9},
    {"name": "Your details", "prompt": "To change your details", "seconds": 2.3, "approved_under": ["Accounts", "Other services"]},
    {"name": "Travel", "prompt": "If you're going abroad", "seconds": 2.2, "approved_under": ["Cards", "Other services"]}
  ],
  "destinations": [
    {"name": "Open an account", "prompt": "To open an account", "seconds": 2.2, "approved_under": ["Accounts", "Other services"]},
    {"name": "Close an account", "prompt": "To close an account", "seconds": 2.2, "approved_under": ["Accounts", "Other services"]},
    {"name": "Statements", "prompt": "To order a statement", "seconds": 2.4, "approved_under": ["Accounts", "Other services"]},
    {"name": "Change of address", "prompt": "If you've moved house", "seconds": 2.3, "approved_under": ["Accounts", "Other services", "Your details"]},
    {"name": "Change of name", "prompt": "If you've changed your name", "seconds": 2.6, "approved_under": ["Accounts", "Other services", "Your details"]},
    {"name": "Bereavement", "prompt": "To tell us that someone has died", "seconds": 3.1, "approved_under": ["Accounts"]},
    {"name": "Balance", "prompt": "For your balance", "seconds": 1.9, "approved_under": ["Accounts"]},
    {"name": "New mortgage", "prompt": "To apply for a mortgage", "seconds": 2.5, "approved_under": ["Borrowing", "Mortgages"]},
    {"name": "Existing mortgage", "prompt": "For a mortgage you have with us", "seconds": 3.0, "approved_under": ["Borrowing", "Mortgages"]},
    {"name": "Personal loans", "prompt": "For personal loans", "seconds": 2.1, "approved_under": ["Borrowing"]},
    {"name": "Overdrafts", "prompt": "For overdrafts", "seconds": 1.9, "approved_under": ["Accounts", "Borrowing"]},
    {"name": "Direct debits", "prompt": "For direct debits", "seconds": 2.0, "approved_under": ["Payments", "Accounts"]},
    {"name": "International payments", "prompt": "To send money abroad", "seconds": 2.3, "approved_under": ["Payments", "Other services", "Travel"]},
    {"name": "Make a payment", "prompt": "To make a payment", "seconds": 2.0, "approved_under": ["Payments"]},
    {"name": "New PIN", "prompt": "For a new PIN", "seconds": 1.9, "approved_under": ["Cards"]},
    {"name": "Card abroad", "prompt": "To use your card abroad", "seconds": 2.5, "approved_under": ["Cards", "Other services", "Travel"]},
    {"name": "Disputed payment", "prompt": "To query a card payment", "seconds": 2.6, "approved_under": ["Cards", "Payments"]},
    {"name": "Activate a card", "prompt": "To activate a card", "seconds": 2.2, "approved_under": ["Cards"]},
    {"name": "Foreign currency", "prompt": "To order foreign currency", "seconds": 2.7, "approved_under": ["Other services", "Travel"]},
    {"name": "Complaints", "prompt": "To make a complaint", "seconds": 2.2, "approved_under": ["Other services"]},
    {"name": "Online banking", "prompt": "For help with online banking", "seconds": 2.8, "approved_under": ["Other services", "Accounts"]},
    {"name": "Lost card", "prompt": "To report a lost or stolen card", "seconds": 3.2}
  ],
  "menu": [
    {"key": "1", "name": "Accounts", "menu": [
      {"key": "1", "name": "Open an account"},
      {"key": "2", "name": "Close an account"},
      {"key": "3", "name": "Statements"},
      {"key": "4", "name": "Change of address"},
      {"key": "5", "name": "Change of name"},
      {"key": "6", "name": "Bereavement"},
      {"key": "7", "name": "Balance"}
    ]},
    {"key": "2", "name": "Borrowing", "menu": [
      {"key": "1", "name": "Mortgages", "menu": [
        {"key": "1", "name": "New mortgage"},
        {"key": "2", "name": "Existing mortgage"}
      ]},
      {"key": "2", "name": "Personal loans"},
      {"key": "3", "name": "Overdrafts"}
    ]},
    {"key": "3", "name": "Payments", "menu": [
      {"key": "1", "name": "Direct debits"},
      {"key": "2", "name": "International payments"},
      {"key": "3", "name": "Make a payment"}
    ]},
    {"key": "4", "name": "Cards", "menu": [
      {"key": "1", "name": "New PIN"},
      {"key": "2", "name": "Card abroad"},
      {"key": "3", "name": "Disputed payment"},
      {"key": "4", "name": "Activate a card"}
    ]},
    {"key": "5", "name": "Other services", "menu": [
      {"key": "1", "name": "Foreign currency"},
      {"key": "2", "name": "Complaints"},
      {"key": "3", "name": "Online banking"}
    ]},
    {"key": "9", "name": "Lost card", "reserved": true}
  ]
}
