{
  "rules": {"floor_percents": [80, 50, 50], "compensation_from": "fund"},
  "collectors": ["Chand", "Bina", "Asha"],
  "buildings": [
    {"name": "Lotus", "first_collector": "Asha", "households": [{"name": "Lotus 1", "fees": [{"from": "2026-01", "rupees": 300}]}]}
  ],
  "redraws": [
    {"name": "Spring", "handovers": [{"building": "Lotus", "to": "Bina", "on": "2026-03-01"}]},
    {"name": "Summer", "handovers": [{"building": "Lotus", "to": "Chand", "on": "2026-05-01"}]}
  ],
  "payments": [
    {"receipt": "A-1", "household": "Lotus 1", "on": "2026-01-05", "rupees": 2400, "collected_by": "Asha"}
  ],
  "past_transfers": [
    {"from": "Asha", "to": "Bina", "on": "2026-04-15", "rupees": 1000},
    {"from": "Asha", "to": "Bina", "on": "2026-05-20", "rupees": 200},
    {"from": "Asha", "to": "Bina", "on": "2026-04-16", "rupees": 500},
    {"from": "Bina", "to": "Chand", "on": "2026-06-01", "rupees": 50}
  ],
  "past_payouts": [
    {"collector": "Asha", "on": "2026-04-02", "rupees": 200},
    {"collector": "Asha", "on": "2026-05-09", "rupees": -10},
    {"collector": "Asha", "on": "2026-05-02", "rupees": 200}
  ]
}
