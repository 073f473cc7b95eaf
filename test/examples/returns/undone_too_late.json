{
  "rules": {"floor_percents": [90]},
  "collectors": ["Asha", "Bina", "Chand"],
  "buildings": [
    {"name": "Lotus Court", "first_collector": "Asha", "households": [{"name": "Lotus society", "fees": [{"from": "2026-04", "rupees": 600}]}]}
  ],
  "redraws": [
    {"name": "First", "handovers": [{"building": "Lotus Court", "to": "Bina", "on": "2026-04-01"}]},
    {"name": "Second", "handovers": [{"building": "Lotus Court", "to": "Chand", "on": "2026-04-02"}]},
    {"name": "Third", "handovers": [{"building": "Lotus Court", "to": "Bina", "on": "2026-04-03"}]},
    {"name": "Fourth", "handovers": [{"building": "Lotus Court", "to": "Asha", "on": "2026-05-01"}]}
  ]
}
