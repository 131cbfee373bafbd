[
  {"register": 0, "bit": 0, "name": "fan_slow", "severity": "minor"},
  {"register": 0, "bit": 1, "name": "overtemperature", "severity": "critical"},
  {"register": 0, "bit": 2, "name": "coolant_low", "severity": "major"},
  {"register": 1, "bit": 0, "name": "door_interlock", "severity": "critical"},
  {"register": 1, "bit": 7, "name": "service_due", "severity": "info"}
]
