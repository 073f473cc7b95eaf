{
  "rules": {"floor_percents": [50], "compensation_from": "fund"},
  "collectors": ["Asha", "Bina"],
  "buildings": [
    {"name": "Lotus Court", "first_collector": "Bina", "households": [{"name": "Lotus society", "fees": [{"from": "2026-04", "rupees": 75}]}]}
  ],
  "redraws": [
    {"name": "April", "handovers": [{"building": "Lotus Court", "to": "Asha", "on": "2026-04-16"}]}
  ],
  "payments": [
    {"receipt": "B-1", "household": "Lotus society", "on": "2026-04-02", "rupees": 75, "collected_by": "Bina"}
  ],
  "past_payouts": [
    {"collector": "Bina", "on": "2026-05-20", "rupees": 100}
  ]
}
