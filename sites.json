[
  { "name": "center", "capacity": 64, "max_priority": 5, "operator": true },
  { "name": "shelter", "capacity": 64, "max_priority": 4 },
  { "name": "depot", "capacity": 48, "max_priority": 2 }
]
