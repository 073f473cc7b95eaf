{
  "rules": {"floor_percents": []},
  "collectors": ["Asha", "Bina"],
  "buildings": [
    {"name": "Lotus Court", "first_collector": "Asha", "households": [{"name": "Lotus society", "fees": [{"from": "9999-11", "rupees": 310}]}]}
  ],
  "redraws": [
    {"name": "Last", "handovers": [{"building": "Lotus Court", "to": "Bina", "on": "9999-12-31"}]}
  ]
}
