{
  "rules": {"floor_percents": [70], "floor_rupees": 4000},
  "collectors": ["Asha", "Bina", "Chand", "Devi", "Esha"],
  "buildings": [
    {"name": "Lotus Court", "first_collector": "Asha", "households": [{"name": "Lotus society", "fees": [{"from": "2026-04", "rupees": 3000}]}]},
    {"name": "Neem House", "first_collector": "Asha", "households": [{"name": "Neem society", "fees": [{"from": "2026-04", "rupees": 2000}]}]},
    {"name": "Palm Row", "first_collector": "Bina", "households": [{"name": "Palm society", "fees": [{"from": "2026-04", "rupees": 4000}]}]},
    {"name": "Rose Lane", "first_collector": "Chand", "households": [{"name": "Rose society", "fees": [{"from": "2026-04", "rupees": 3500}]}]},
    {"name": "Sal Tower", "first_collector": "Chand", "households": [{"name": "Sal society", "fees": [{"from": "2026-04", "rupees": 5500}]}]},
    {"name": "Teak Yard", "first_collector": "Esha", "households": [{"name": "Teak society", "fees": [{"from": "2026-04", "rupees": 1000}]}]}
  ],
  "redraws": [
    {"name": "April", "handovers": [{"building": "Lotus Court", "to": "Bina", "on": "2026-04-01"}, {"building": "Rose Lane", "to": "Devi", "on": "2026-04-01"}]}
  ]
}
