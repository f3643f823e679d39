{
  "margins": {"under_keel_cm": 60, "under_keel_percent": 10, "overhead_cm": 200},
  "stretches": [
    {
      "name": "Outer Bar", "length_m": 7400, "depth_cm": 1380,
      "tide": "Harbor", "current": "Narrows", "squat": "open",
      "margins": {"under_keel_cm": 100, "under_keel_percent": 15, "overhead_cm": 200}
    },
    {
      "name": "Narrows", "length_m": 3700, "depth_cm": 1350,
      "tide": "Harbor", "current": "Narrows", "squat": "confined",
      "max_current_knots": 2.0,
      "tug_rules": [{"tugs": 1, "length_over_m": 250, "current_over_knots": 1.5}]
    },
    {
      "name": "High Bridge", "length_m": 400, "depth_cm": 1400, "bridge_height_cm": 5400,
      "tide": "Harbor", "current": "Narrows", "squat": "confined"
    },
    {
      "name": "Basin", "length_m": 1200, "depth_cm": 1300,
      "tide": "Harbor", "current": "Basin", "squat": "confined",
      "tug_rules": [{"tugs": 1}, {"tugs": 2, "draft_over_cm": 1200}]
    }
  ]
}
