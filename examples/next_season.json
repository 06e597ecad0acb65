{
  "brought_forward":
    {"id":"2026","pools":{"fine":6000,"standard":5000},"balances":{"baraka":-1599,"chebet":-2401}},
  "policy": {"retain_percent": 10, "draw_percent": 50, "recover_percent": 25},
  "pools": [
    {"id": "fine", "advance_rate": 25, "minimum_reserve": 2000},
    {"id": "standard", "advance_rate": 20, "minimum_reserve": 1000}
  ],
  "batches": [
    {"id": "B1", "pool": "fine", "made_kg": 200},
    {"id": "B2", "pool": "standard", "made_kg": 450}
  ],
  "deliveries": [
    {"id": "D1", "grower": "achieng", "center": "Kapkoros", "date": "2027-03-02", "batch": "B1", "kg": 800},
    {"id": "D2", "grower": "baraka", "center": "Litein", "date": "2027-04-06", "batch": "B2", "kg": 700},
    {"id": "D3", "grower": "chebet", "center": "Kapkoros", "date": "2027-04-06", "batch": "B2", "kg": 1100}
  ],
  "sales": [
    {"id": "S1", "buyer": "Nile Packers", "tea": {"B1": 200}, "price": 56000},
    {"id": "S2", "buyer": "Nile Packers", "tea": {"B2": 450}, "price": 88000}
  ],
  "costs": [
    {"id": "factory", "amount": 26000}
  ]
}
