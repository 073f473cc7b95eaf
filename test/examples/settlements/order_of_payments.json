{
  "rules": {"floor_percents": [], "substitute_percent": 80},
  "collectors": ["Asha", "Bina", "Devi"],
  "buildings": [
    {"name": "Lotus Court", "first_collector": "Asha", "households": [{"name": "Lotus society", "fees": [{"from": "2026-03", "rupees": 90}]}]},
    {"name": "Neem House", "first_collector": "Asha", "households": [{"name": "Neem society", "fees": [{"from": "2026-03", "rupees": 60}, {"from": "2026-05", "rupees": 0}]}]}
  ],
  "redraws": [
    {"name": "April", "handovers": [{"building": "Lotus Court", "to": "Bina", "on": "2026-04-11"}]}
  ],
  "covers": [
    {"substitute": "Devi", "buildings": ["Lotus Court"], "from": "2026-04-09", "through": "2026-04-13"}
  ],
  "payments": [
    {"receipt": "9", "household": "Lotus society", "on": "2026-04-20", "rupees": 90, "collected_by": "Bina"},
    {"receipt": "10", "household": "Lotus society", "on": "2026-04-20", "rupees": 45, "collected_by": "Bina"},
    {"receipt": "11", "household": "Neem society", "on": "2026-04-02", "rupees": 150, "collected_by": "Asha", "for_month": "2026-04"}
  ]
}
