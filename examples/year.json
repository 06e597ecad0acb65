[
  {"type": "revision", "id": "R1", "changes": [
    {"type": "buyer_default", "buyer": "Coast Traders", "paid": 10000}
  ]},
  {"type": "final_shares", "id": "F1"},
  {"type": "revision", "id": "R2", "changes": [
    {"type": "buyer_default", "buyer": "Gulf Blenders", "paid": 72000}
  ]},
  {"type": "close", "id": "2026"}
]
