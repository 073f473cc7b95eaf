{
  "rules": {"floor_percents": [90]},
  "collectors": ["Asha", "Bina"],
  "buildings": [
    {"name": "Lotus Court", "first_collector": "Asha", "households": [{"name": "Lotus society", "fees": [{"from": "2026-01", "rupees": 600}]}]},
    {"name": "Rose Villa", "first_collector": "Bina", "households": [{"name": "Rose society", "fees": [{"from": "2026-01", "rupees": 500}]}]}
  ],
  "redraws": [
    {"name": "Swap", "handovers": [
      {"building": "Lotus Court", "to": "Bina", "on": "2026-02-01"},
      {"building": "Rose Villa", "to": "Bina", "on": "2026-03-02"},
      {"building": "Rose Villa", "to": "Asha", "on": "2026-05-01"}
    ]}
  ]
}
