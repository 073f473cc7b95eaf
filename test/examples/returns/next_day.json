{
  "rules": {"floor_percents": [90, 80, 70]},
  "collectors": ["Asha", "Bina"],
  "buildings": [
    {"name": "Lotus", "first_collector": "Asha", "households": [{"name": "Lotus", "fees": [{"from": "2026-01", "rupees": 600}]}]}
  ],
  "redraws": [
    {"name": "Spring", "handovers": [{"building": "Lotus", "to": "Bina", "on": "2026-04-01"}]},
    {"name": "Undo", "handovers": [{"building": "Lotus", "to": "Asha", "on": "2026-04-02"}]}
  ]
}
