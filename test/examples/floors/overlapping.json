{
  "rules": {"floor_percents": [60, 50], "floor_rupees": 3800},
  "collectors": ["Asha", "Bina", "Chand"],
  "buildings": [
    {"name": "Lotus Court", "first_collector": "Asha", "households": [{"name": "Lotus society", "fees": [{"from": "2026-04", "rupees": 3000}]}]},
    {"name": "Neem House", "first_collector": "Asha", "households": [{"name": "Neem society", "fees": [{"from": "2026-04", "rupees": 1000}]}]},
    {"name": "Palm Row", "first_collector": "Asha", "households": [{"name": "Palm society", "fees": [{"from": "2026-04", "rupees": 3000}]}]}
  ],
  "redraws": [
    {"name": "April", "handovers": [{"building": "Lotus Court", "to": "Bina", "on": "2026-04-01"}]},
    {"name": "May", "handovers": [{"building": "Neem House", "to": "Chand", "on": "2026-05-01"}]}
  ]
}
