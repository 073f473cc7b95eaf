{
  "rules": {"substitute_percent": 80},
  "collectors": ["Asha", "Bina", "Devi", "Esha"],
  "buildings": [
    {"name": "Palm", "first_collector": "Asha", "households": [{"name": "Palm 2", "fees": [{"from": "2026-01", "rupees": 100}, {"from": "2026-03", "rupees": 120}]}, {"name": "Palm 1", "fees": [{"from": "2026-01", "rupees": 90}]}]},
    {"name": "Neem", "first_collector": "Bina", "households": [{"name": "Neem 1", "fees": [{"from": "2026-01", "rupees": 60}]}]}
  ],
  "redraws": [
    {"name": "Trial", "handovers": [{"building": "Neem", "to": "Asha", "on": "2026-02-20"}, {"building": "Neem", "to": "Bina", "on": "2026-03-01"}]}
  ],
  "covers": [
    {"substitute": "Devi", "buildings": ["Palm"], "from": "2026-02-08", "through": "2026-02-17"}
  ],
  "payments": [
    {"receipt": "1", "household": "Palm 2", "on": "2026-02-10", "rupees": 250, "collected_by": "Devi"},
    {"receipt": "2", "household": "Palm 1", "on": "2026-02-11", "rupees": 90, "collected_by": "Asha", "for_month": "2026-02"},
    {"receipt": "3", "household": "Neem 1", "on": "2026-01-03", "rupees": 360, "collected_by": "Bina"},
    {"receipt": "4", "household": "Palm 1", "on": "2026-03-11", "rupees": 90, "collected_by": "Asha"}
  ]
}
