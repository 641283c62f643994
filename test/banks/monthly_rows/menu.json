{
  "max_keys": 3,
  "max_depth": 1,
  "destinations": [
    {"name": "fees, rates", "seconds": 2.001},
    {"name": "balance", "seconds": 1.5}
  ],
  "menu": [
    {"key": "1", "name": "fees, rates"},
    {"key": "2", "name": "balance"}
  ]
}
