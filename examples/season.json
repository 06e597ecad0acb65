{
  "policy": {"retain_percent": 10, "draw_percent": 50, "recover_percent": 25},
  "pools": [
    {"id": "fine", "advance_rate": 25, "reserve": 4000, "minimum_reserve": 2000},
    {"id": "standard", "advance_rate": 20, "reserve": 1000, "minimum_reserve": 1000}
  ],
  "batches": [
    {"id": "B1", "pool": "fine", "made_kg": 150},
    {"id": "B2", "pool": "fine", "made_kg": 100},
    {"id": "B3", "pool": "standard", "made_kg": 500}
  ],
  "deliveries": [
    {"id": "D1", "grower": "achieng", "center": "Kapkoros", "date": "2026-03-04", "batch": "B1", "kg": 600},
    {"id": "D2", "grower": "baraka", "center": "Litein", "date": "2026-04-09", "batch": "B2", "kg": 400},
    {"id": "D3", "grower": "baraka", "center": "Litein", "date": "2026-05-12", "batch": "B3", "kg": 799.5},
    {"id": "D4", "grower": "chebet", "center": "Kapkoros", "date": "2026-05-12", "batch": "B3", "kg": 1200.5}
  ],
  "sales": [
    {"id": "S1", "buyer": "Coast Traders", "tea": {"B1": 100}, "price": 30000},
    {"id": "S2", "buyer": "Nile Packers", "tea": {"B1": 50, "B2": 50}, "price": 30000},
    {"id": "S3", "buyer": "Nile Packers", "tea": {"B2": 50, "B3": 100}, "price": 30000},
    {"id": "S4", "buyer": "Gulf Blenders", "tea": {"B3": 400}, "price": 80000}
  ],
  "costs": [
    {"id": "factory", "amount": 27000},
    {"id": "hand sorting", "amount": 1000, "pool": "fine"},
    {"id": "storage", "amount": 2000, "pool": "standard"}
  ]
}
