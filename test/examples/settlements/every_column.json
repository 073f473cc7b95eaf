{
  "rules": {"substitute_percent": 50, "floor_percents": [90], "compensation_from": "fund"},
  "collectors": ["asha", "bina", "chand", "devi"],
  "buildings": [
    {"name": "lotus", "first_collector": "chand", "households": [{"name": "lotus", "fees": [{"from": "2026-01", "rupees": 300}]}]},
    {"name": "neem", "first_collector": "chand", "households": [{"name": "neem", "fees": [{"from": "2026-01", "rupees": 60}, {"from": "2026-03", "rupees": 0}]}]},
    {"name": "palm", "first_collector": "devi", "households": [{"name": "palm", "fees": [{"from": "2026-01", "rupees": 10}]}]}
  ],
  "redraws": [
    {"name": "lotus 2026-04-01", "handovers": [{"building": "lotus", "to": "asha", "on": "2026-04-01"}]},
    {"name": "neem 2026-03-01", "handovers": [{"building": "neem", "to": "bina", "on": "2026-03-01"}]},
    {"name": "palm 2026-02-01", "handovers": [{"building": "palm", "to": "bina", "on": "2026-02-01"}]}
  ],
  "covers": [
    {"substitute": "devi", "buildings": ["lotus"], "from": "2026-04-01", "through": "2026-04-10"}
  ],
  "payments": [
    {"receipt": "lotus 2026-04-02", "household": "lotus", "on": "2026-04-02", "rupees": 1400, "collected_by": "chand"},
    {"receipt": "neem 2026-04-03", "household": "neem", "on": "2026-04-03", "rupees": 121, "collected_by": "devi"}
  ],
  "past_transfers": [
    {"from": "chand", "to": "asha", "on": "2026-04-09", "rupees": 7}
  ]
}
