{
  "tides": {
    "Harbor": {"readings": [
      {"time": "2027-01-08T08:00:00+01:00", "height_cm": 70},
      {"time": "2027-01-08T09:00:00+01:00", "height_cm": 40},
      {"time": "2027-01-08T10:00:00+01:00", "height_cm": 61},
      {"time": "2027-01-08T11:00:00+01:00", "height_cm": 126},
      {"time": "2027-01-08T12:00:00+01:00", "height_cm": 220},
      {"time": "2027-01-08T13:00:00+01:00", "height_cm": 319},
      {"time": "2027-01-08T14:00:00+01:00", "height_cm": 398},
      {"time": "2027-01-08T15:00:00+01:00", "height_cm": 438},
      {"time": "2027-01-08T16:00:00+01:00", "height_cm": 428},
      {"time": "2027-01-08T17:00:00+01:00", "height_cm": 370},
      {"time": "2027-01-08T18:00:00+01:00", "height_cm": 281},
      {"time": "2027-01-08T19:00:00+01:00", "height_cm": 181},
      {"time": "2027-01-08T20:00:00+01:00", "height_cm": 96},
      {"time": "2027-01-08T21:00:00+01:00", "height_cm": 47},
      {"time": "2027-01-08T22:00:00+01:00", "height_cm": 46}
    ]}
  },
  "currents": {
    "Narrows": {"readings": [
      {"time": "2027-01-08T08:00:00+01:00", "knots": -1.2},
      {"time": "2027-01-08T09:00:00+01:00", "knots": -0.1},
      {"time": "2027-01-08T10:00:00+01:00", "knots": 1.0},
      {"time": "2027-01-08T11:00:00+01:00", "knots": 1.9},
      {"time": "2027-01-08T12:00:00+01:00", "knots": 2.3},
      {"time": "2027-01-08T13:00:00+01:00", "knots": 2.1},
      {"time": "2027-01-08T14:00:00+01:00", "knots": 1.4},
      {"time": "2027-01-08T15:00:00+01:00", "knots": 0.3},
      {"time": "2027-01-08T16:00:00+01:00", "knots": -0.8},
      {"time": "2027-01-08T17:00:00+01:00", "knots": -1.7},
      {"time": "2027-01-08T18:00:00+01:00", "knots": -2.3},
      {"time": "2027-01-08T19:00:00+01:00", "knots": -2.2},
      {"time": "2027-01-08T20:00:00+01:00", "knots": -1.6},
      {"time": "2027-01-08T21:00:00+01:00", "knots": -0.6},
      {"time": "2027-01-08T22:00:00+01:00", "knots": 0.6}
    ]},
    "Basin": {"max_gap_minutes": 840, "readings": [
      {"time": "2027-01-08T08:00:00+01:00", "knots": 0},
      {"time": "2027-01-08T22:00:00+01:00", "knots": 0}
    ]}
  }
}
