{
  "rules": {"floor_percents": [80], "floor_rupees": 270},
  "collectors": ["Asha", "Bina"],
  "buildings": [
    {"name": "Lotus Court", "first_collector": "Asha", "households": [{"name": "Lotus society", "fees": [{"from": "2026-03", "rupees": 300}]}]}
  ],
  "redraws": [
    {"name": "April", "handovers": [{"building": "Lotus Court", "to": "Bina", "on": "2026-04-01"}]}
  ],
  "payments": [
    {"receipt": "A-1", "household": "Lotus society", "on": "2026-03-05", "rupees": 450, "collected_by": "Asha"}
  ]
}
