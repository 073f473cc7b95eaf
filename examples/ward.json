{
  "rules": {"substitute_percent": 100, "floor_percents": [80, 60], "compensation_from": "gainers"},
  "collectors": ["Asha", "Bina", "Devi"],
  "buildings": [
    {"name": "Lotus Court", "first_collector": "Asha", "households": [
      {"name": "Lotus 1", "fees": [{"from": "2026-01", "rupees": 100}]},
      {"name": "Lotus 2", "fees": [{"from": "2026-01", "rupees": 100}]}
    ]},
    {"name": "Neem House", "first_collector": "Asha", "households": [
      {"name": "Neem 1", "fees": [{"from": "2026-01", "rupees": 80}, {"from": "2026-04", "rupees": 0}]}
    ]},
    {"name": "Palm Row", "first_collector": "Asha", "households": [
      {"name": "Palm 1", "fees": [{"from": "2026-04", "rupees": 90}]}
    ]}
  ],
  "redraws": [
    {"name": "April redraw", "handovers": [{"building": "Lotus Court", "to": "Bina", "on": "2026-04-01"}]}
  ],
  "covers": [
    {"substitute": "Devi", "buildings": ["Lotus Court"], "from": "2026-02-09", "through": "2026-02-13"}
  ],
  "payments": [
    {"receipt": "A-1", "household": "Lotus 1", "on": "2026-01-04", "rupees": 1200, "collected_by": "Asha"},
    {"receipt": "A-2", "household": "Neem 1", "on": "2026-01-04", "rupees": 320, "collected_by": "Asha"},
    {"receipt": "B-1", "household": "Lotus 2", "on": "2026-04-06", "rupees": 100, "collected_by": "Bina", "for_month": "2026-04"},
    {"receipt": "B-2", "household": "Lotus 2", "on": "2026-04-20", "rupees": 200, "collected_by": "Bina"}
  ],
  "past_transfers": [{"from": "Asha", "to": "Bina", "on": "2026-04-02", "rupees": 500}],
  "past_payouts": []
}
