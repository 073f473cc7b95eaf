{
  "rules": {"floor_percents": [90, 80]},
  "collectors": ["Asha", "Bina", "Chand", "Devi", "Esha"],
  "buildings": [
    {"name": "Lotus", "first_collector": "Asha", "households": [{"name": "Lotus", "fees": [{"from": "2026-01", "rupees": 600}]}]},
    {"name": "Neem", "first_collector": "Asha", "households": [{"name": "Neem", "fees": [{"from": "2026-01", "rupees": 200}]}]},
    {"name": "Palm", "first_collector": "Asha", "households": [{"name": "Palm", "fees": [{"from": "2026-01", "rupees": 100}]}]},
    {"name": "Teak", "first_collector": "Asha", "households": [{"name": "Teak", "fees": [{"from": "2026-01", "rupees": 100}]}]}
  ],
  "redraws": [
    {"name": "Ward", "handovers": [
      {"building": "Lotus", "to": "Bina", "on": "2026-02-01"},
      {"building": "Palm", "to": "Chand", "on": "2026-03-01"},
      {"building": "Neem", "to": "Devi", "on": "2026-05-31"},
      {"building": "Teak", "to": "Esha", "on": "2026-09-01"}
    ]}
  ]
}
