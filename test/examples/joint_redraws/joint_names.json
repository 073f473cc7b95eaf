{
  "rules": {"floor_percents": [90]},
  "collectors": ["Asha", "Bina", "Chand", "Devi"],
  "buildings": [
    {"name": "Amla Court", "first_collector": "Asha", "households": [{"name": "Amla society", "fees": [{"from": "2026-04", "rupees": 100}]}]},
    {"name": "Bael Court", "first_collector": "Asha", "households": [{"name": "Bael society", "fees": [{"from": "2026-04", "rupees": 200}]}]},
    {"name": "Chinar Court", "first_collector": "Asha", "households": [{"name": "Chinar society", "fees": [{"from": "2026-04", "rupees": 300}]}]},
    {"name": "Deodar Court", "first_collector": "Asha", "households": [{"name": "Deodar society", "fees": [{"from": "2026-04", "rupees": 400}]}]},
    {"name": "Elm Court", "first_collector": "Chand", "households": [{"name": "Elm society", "fees": [{"from": "2026-04", "rupees": 100}]}]},
    {"name": "Fig Court", "first_collector": "Chand", "households": [{"name": "Fig society", "fees": [{"from": "2026-04", "rupees": 200}]}]},
    {"name": "Gulmohar Court", "first_collector": "Chand", "households": [{"name": "Gulmohar society", "fees": [{"from": "2026-04", "rupees": 300}]}]}
  ],
  "redraws": [
    {"name": "West", "handovers": [{"building": "Amla Court", "to": "Bina", "on": "2026-04-01"}]},
    {"name": "North", "handovers": [{"building": "Bael Court", "to": "Bina", "on": "2026-04-01"}]},
    {"name": "East", "handovers": [{"building": "Chinar Court", "to": "Bina", "on": "2026-04-01"}]},
    {"name": "South", "handovers": [{"building": "Deodar Court", "to": "Bina", "on": "2026-04-01"}]},
    {"name": "Market", "handovers": [{"building": "Elm Court", "to": "Devi", "on": "2026-04-01"}]},
    {"name": "Hill", "handovers": [{"building": "Fig Court", "to": "Devi", "on": "2026-04-01"}]},
    {"name": "River", "handovers": [{"building": "Gulmohar Court", "to": "Devi", "on": "2026-04-01"}]}
  ]
}
