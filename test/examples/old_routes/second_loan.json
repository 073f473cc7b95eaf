{
  "rules": {"floor_percents": [90]},
  "collectors": ["Asha", "Bina", "Chand"],
  "buildings": [
    {"name": "Lotus Court", "first_collector": "Asha", "households": [{"name": "Lotus society", "fees": [{"from": "2026-04", "rupees": 2000}]}]},
    {"name": "Palm Row", "first_collector": "Bina", "households": [{"name": "Palm society", "fees": [{"from": "2026-04", "rupees": 3000}]}]},
    {"name": "Teak Lane", "first_collector": "Bina", "households": [{"name": "Teak society", "fees": [{"from": "2026-04", "rupees": 1000}]}]}
  ],
  "redraws": [
    {"name": "Loan", "handovers": [{"building": "Palm Row", "to": "Asha", "on": "2026-04-02"}, {"building": "Palm Row", "to": "Bina", "on": "2026-04-07"}]},
    {"name": "Ward", "handovers": [{"building": "Teak Lane", "to": "Chand", "on": "2026-04-04"}]},
    {"name": "Second loan", "handovers": [{"building": "Palm Row", "to": "Asha", "on": "2026-04-11"}, {"building": "Palm Row", "to": "Bina", "on": "2026-04-21"}]}
  ]
}
