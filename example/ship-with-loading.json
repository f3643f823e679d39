{
  "name": "Northern Star",
  "length_m": 294.1,
  "draft_cm": 1345,
  "air_draft_cm": 4750,
  "loading": {"lightest_cm": 1100, "deepest_cm": 1550},
  "squat": {
    "open": [
      {"knots": 6, "squat_cm": 25},
      {"knots": 10, "squat_cm": 70},
      {"knots": 14, "squat_cm": 137}
    ],
    "confined": [
      {"knots": 4, "squat_cm": 22},
      {"knots": 8, "squat_cm": 90},
      {"knots": 11, "squat_cm": 170}
    ]
  }
}
