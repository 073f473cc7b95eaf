{
  "rules": {"floor_rupees": 3500},
  "collectors": ["Asha", "Bina"],
  "buildings": [
    {"name": "Lotus Court", "first_collector": "Asha", "households": [{"name": "Lotus society", "fees": [{"from": "2026-04", "rupees": 3000}]}]},
    {"name": "Neem House", "first_collector": "Asha", "households": [{"name": "Neem society", "fees": [{"from": "2026-04", "rupees": 2000}]}]},
    {"name": "Palm Row", "first_collector": "Bina", "households": [{"name": "Palm society", "fees": [{"from": "2026-04", "rupees": 4000}]}]}
  ],
  "redraws": [
    {"name": "April", "handovers": [{"building": "Lotus Court", "to": "Bina", "on": "2026-04-01"}]}
  ]
}
