fn ship_with(rows: Str) -> Ship {
  json.decode_strict<Ship>(
    `{"name": "A", "length_m": 299.9, "draft_cm": 1200, "air_draft_cm": 4000, "squat": {"open": [`
      + rows
      + "]}}"
  )
}

fn points_of(rows: Str) -> List<(Int, Int)> {
  table = ship_with(rows).squat.get("open") else panic("the ship has that table")
  squat_curve(table).points.map(point => (point.x, point.y))
}

test "a squat table starts from rest" {
  expect points_of(`{"knots": 8, "squat_cm": 40}`) == [(0, 0), (800, 40)]
  expect points_of(`{"knots": 0, "squat_cm": 5}, {"knots": 8.5, "squat_cm": 40}`)
    == [(0, 5), (850, 40)]
}

test "a squat table that's empty, out of order or negative is refused" {
  rows = each(
    "",
    `{"knots": 0, "squat_cm": 0}`,
    `{"knots": 8, "squat_cm": 40}, {"knots": 8, "squat_cm": 50}`,
    `{"knots": 8, "squat_cm": 40}, {"knots": 4, "squat_cm": 10}`,
    `{"knots": 8, "squat_cm": -1}`,
  )
  expect ship_with(rows) fails json.Error { .. }
}
