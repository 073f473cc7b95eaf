{
  "rules": {"floor_percents": []},
  "collectors": ["Asha", "Bina"],
  "buildings": [
    {"name": "Lotus Court", "first_collector": "Asha", "households": [{"name": "Lotus society", "fees": [{"from": "2026-04", "rupees": 1000}]}]},
    {"name": "Neem House", "first_collector": "Asha", "households": [{"name": "Neem society", "fees": [{"from": "2026-04", "rupees": 500}]}]}
  ],
  "redraws": [
    {"name": "May", "handovers": [{"building": "Lotus Court", "to": "Bina", "on": "2026-05-01"}, {"building": "Neem House", "to": "Bina", "on": "2026-05-02"}]}
  ],
  "payments": [
    {"receipt": "1", "household": "Lotus society", "on": "2026-04-05", "rupees": 400, "collected_by": "Asha"},
    {"receipt": "2", "household": "Neem society", "on": "2026-04-05", "rupees": 1000, "collected_by": "Asha"}
  ]
}
