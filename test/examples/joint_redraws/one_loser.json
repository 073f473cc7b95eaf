{
  "rules": {"floor_percents": [70]},
  "collectors": ["Asha", "Chand", "Bina"],
  "buildings": [
    {"name": "Lotus", "first_collector": "Asha", "households": [{"name": "Lotus", "fees": [{"from": "2026-01", "rupees": 600}]}]},
    {"name": "Neem", "first_collector": "Asha", "households": [{"name": "Neem", "fees": [{"from": "2026-01", "rupees": 250}]}]},
    {"name": "Palm", "first_collector": "Asha", "households": [{"name": "Palm", "fees": [{"from": "2026-01", "rupees": 150}]}]}
  ],
  "redraws": [
    {"name": "West", "handovers": [{"building": "Neem", "to": "Chand", "on": "2026-04-01"}]},
    {"name": "East", "handovers": [{"building": "Lotus", "to": "Bina", "on": "2026-04-01"}]}
  ]
}
