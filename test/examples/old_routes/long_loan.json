{
  "rules": {"floor_percents": [90, 80, 70]},
  "collectors": ["Asha", "Bina", "Chand"],
  "buildings": [
    {"name": "Lotus Court", "first_collector": "Asha", "households": [{"name": "Lotus society", "fees": [{"from": "2026-04", "rupees": 2000}]}]},
    {"name": "Neem House", "first_collector": "Asha", "households": [{"name": "Neem society", "fees": [{"from": "2026-04", "rupees": 1000}]}]},
    {"name": "Palm Row", "first_collector": "Bina", "households": [{"name": "Palm society", "fees": [{"from": "2026-04", "rupees": 3000}]}]}
  ],
  "redraws": [
    {"name": "Loan", "handovers": [{"building": "Palm Row", "to": "Asha", "on": "2026-04-01"}, {"building": "Palm Row", "to": "Bina", "on": "2026-04-21"}]},
    {"name": "Ward", "handovers": [{"building": "Neem House", "to": "Chand", "on": "2026-04-11"}]}
  ]
}
