{
  "rules": {"floor_percents": [90]},
  "collectors": ["Asha", "Chand", "Devi", "Bina"],
  "buildings": [
    {"name": "Lotus", "first_collector": "Asha", "households": [{"name": "Lotus", "fees": [{"from": "2026-01", "rupees": 600}]}]},
    {"name": "Neem", "first_collector": "Chand", "households": [{"name": "Neem", "fees": [{"from": "2026-01", "rupees": 300}]}]}
  ],
  "redraws": [
    {"name": "Spring", "handovers": [
      {"building": "Neem", "to": "Devi", "on": "2026-04-01"},
      {"building": "Lotus", "to": "Bina", "on": "2026-04-16"}
    ]},
    {"name": "Undo", "handovers": [
      {"building": "Neem", "to": "Chand", "on": "2026-05-01"},
      {"building": "Lotus", "to": "Asha", "on": "2026-05-01"}
    ]}
  ]
}
