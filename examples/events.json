[
  {"type": "revision", "id": "R1", "changes": [
    {"type": "buyer_default", "buyer": "Coast Traders", "paid": 10000}
  ]},
  {"type": "revision", "id": "R2", "changes": [
    {"type": "correct_center", "center": "Kapkoros", "factor": 0.9, "from": "2026-05-01"}
  ]},
  {"type": "payments", "id": "P1", "payments": [
    {"grower": "achieng", "advance": 2500, "final_share": 30000},
    {"grower": "baraka", "advance": 1800},
    {"grower": "chebet", "advance": 2000, "final_share": 20000}
  ]}
]
