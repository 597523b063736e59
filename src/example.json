{
  "chain": [
    {"block": "Antenna"},
    {"group": {"needed": 1, "branches": [
      [{"block": "Rx A"}, {"block": "Clock"}],
      [{"block": "Rx B"}, {"block": "Clock"}]
    ]}},
    {"group": {"needed": 2, "branches": [
      [{"block": "Gyro 1"}],
      [{"block": "Gyro 2"}],
      [{"block": "Gyro 3"}]
    ]}},
    {"group": {"needed": 1, "branches": [
      [{"block": "Amp"}],
      [{"block": "Spare amp"}]
    ]}}
  ],
  "parts": {
    "Antenna": {"odds": 0.001},
    "Rx A": {"odds": 0.04, "supplies": ["Bus A"]},
    "Rx B": {"odds": 0.04, "supplies": ["Bus B"]},
    "Clock": {"odds": 0.004},
    "Gyro 1": {"odds": 0.06, "supplies": ["Gyro PSU"]},
    "Gyro 2": {"odds": 0.06, "supplies": ["Gyro PSU"]},
    "Gyro 3": {"odds": 0.06, "supplies": ["Bus B"]},
    "Bus A": {"odds": 0.01, "supplies": ["Battery"]},
    "Bus B": {"odds": 0.01, "supplies": ["Battery"]},
    "Gyro PSU": {"odds": 0.015, "supplies": ["Battery"]},
    "Battery": {"odds": 0.002},
    "Amp": {"odds": 0.08},
    "Spare amp": {"odds": 0.08}
  }
}
