{
  "rules": {"floor_percents": [100]},
  "collectors": ["Asha", "Devi", "Esha", "Bina", "Chand"],
  "buildings": [
    {"name": "Lotus", "first_collector": "Asha", "households": [{"name": "Lotus", "fees": [{"from": "2026-01", "rupees": 600}]}]},
    {"name": "Neem", "first_collector": "Asha", "households": [{"name": "Neem", "fees": [{"from": "2026-01", "rupees": 250}]}]},
    {"name": "Palm", "first_collector": "Devi", "households": [{"name": "Palm", "fees": [{"from": "2026-01", "rupees": 150}]}]},
    {"name": "Teak", "first_collector": "Esha", "households": [{"name": "Teak", "fees": [{"from": "2026-01", "rupees": 100}]}]}
  ],
  "redraws": [
    {"name": "East", "handovers": [
      {"building": "Lotus", "to": "Bina", "on": "2026-04-01"},
      {"building": "Palm", "to": "Bina", "on": "2026-08-01"}
    ]},
    {"name": "West", "handovers": [
      {"building": "Neem", "to": "Chand", "on": "2026-04-01"},
      {"building": "Teak", "to": "Chand", "on": "2026-08-01"}
    ]}
  ]
}
