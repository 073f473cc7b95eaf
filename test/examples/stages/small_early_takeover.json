{
  "rules": {"floor_percents": [90]},
  "collectors": ["Asha", "Bina", "Chand"],
  "buildings": [
    {"name": "Lotus", "first_collector": "Asha", "households": [{"name": "Lotus", "fees": [{"from": "2026-01", "rupees": 600}]}]},
    {"name": "Neem", "first_collector": "Bina", "households": [{"name": "Neem", "fees": [{"from": "2026-01", "rupees": 500}]}]},
    {"name": "Palm", "first_collector": "Asha", "households": [{"name": "Palm", "fees": [{"from": "2026-01", "rupees": 10}]}]}
  ],
  "redraws": [
    {"name": "Ward", "handovers": [
      {"building": "Palm", "to": "Bina", "on": "2026-02-01"},
      {"building": "Neem", "to": "Chand", "on": "2026-12-01"}
    ]},
    {"name": "March", "handovers": [{"building": "Lotus", "to": "Bina", "on": "2026-03-01"}]}
  ]
}
