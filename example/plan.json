{
  "departure": "2027-01-08T14:00:00+01:00",
  "direction": "inbound",
  "stretches": {
    "Outer Bar": {"knots": 11},
    "Narrows": {"knots": 8},
    "High Bridge": {"knots": 6, "tugs": 2},
    "Basin": {"knots": 3, "tugs": 2}
  }
}
