{
  "rules": {"floor_percents": [70]},
  "collectors": ["Asha", "Devi", "Esha", "Chand", "Farid", "Bina"],
  "buildings": [
    {"name": "Lotus", "first_collector": "Asha", "households": [{"name": "Lotus", "fees": [{"from": "2026-01", "rupees": 600}]}]},
    {"name": "Neem", "first_collector": "Asha", "households": [{"name": "Neem", "fees": [{"from": "2026-01", "rupees": 400}]}]},
    {"name": "Palm", "first_collector": "Devi", "households": [{"name": "Palm", "fees": [{"from": "2026-01", "rupees": 200}]}]},
    {"name": "Teak", "first_collector": "Esha", "households": [{"name": "Teak", "fees": [{"from": "2026-01", "rupees": 100}]}]}
  ],
  "redraws": [
    {"name": "West", "handovers": [{"building": "Neem", "to": "Chand", "on": "2026-04-01"}]},
    {"name": "South", "handovers": [{"building": "Teak", "to": "Farid", "on": "2026-04-01"}]},
    {"name": "North", "handovers": [{"building": "Palm", "to": "Chand", "on": "2026-04-01"}]},
    {"name": "East", "handovers": [{"building": "Lotus", "to": "Bina", "on": "2026-04-01"}]}
  ]
}
