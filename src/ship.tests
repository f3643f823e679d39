fn ship_with(rows: Str) -> Ship {
  json.decode_strict<Ship>(
    `{"name": "A", "length_m": 299.9, "draft_cm": 1200, "air_draft_cm": 4000, "squat": {"open": [`
      + rows
      + "]}}"
  )
}

fn points_of(rows: Str) -> List<(Int, Int)> {
  table = ship_with(rows).squat.get("open") else panic("the ship has that table")
  squat_curve(table).points.map(point => (point.x, point.y))
}

test "a squat table starts from rest" {
  expect points_of(`{"knots": 8, "squat_cm": 40}`) == [(0, 0), (800, 40)]
  expect points_of(`{"knots": 0, "squat_cm": 5}, {"knots": 8.5, "squat_cm": 40}`)
    == [(0, 5), (850, 40)]
}

test "a squat table that's empty, out of order or negative is refused" {
  rows = each(
    "",
    `{"knots": 0, "squat_cm": 0}`,
    `{"knots": 8, "squat_cm": 40}, {"knots": 8, "squat_cm": 50}`,
    `{"knots": 8, "squat_cm": 40}, {"knots": 4, "squat_cm": 10}`,
    `{"knots": 8, "squat_cm": -1}`,
  )
  expect ship_with(rows) fails json.Error { .. }
}

fn ship_loading(draft: Int, air_draft: Int, squat: Int, lightest: Int, deepest: Int) -> Ship {
  json.decode_strict<Ship>("""
    \{"name": "A", "length_m": 100, "draft_cm": {draft}, "air_draft_cm": {air_draft},
     "squat": \{"a": [\{"knots": 8, "squat_cm": 0\}],
       "b": [\{"knots": 4, "squat_cm": {squat}\}, \{"knots": 8, "squat_cm": 0\}]\},
     "loading": \{"lightest_cm": {lightest}, "deepest_cm": {deepest}\}\}
    """)
}

test "a loading has to enclose the draft" {
  expect ship_loading(1000, 4000, 50, 1000, 1000).loading
    == Drafts { lightest_cm: 1000, deepest_cm: 1000 }

  (lightest, deepest) = each((1001, 1100), (900, 999), (1100, 900), (0, 1100))
  expect ship_loading(1000, 4000, 50, lightest, deepest) fails json.Error { .. }
}

test "a loading has to keep the air draft in range at both ends" {
  expect ship_loading(1000, 999_900, 0, 900, 1_000_000) succeeds
  expect ship_loading(1000, 999_900, 0, 899, 1000) fails json.Error { .. }
  expect ship_loading(1000, 4000, 0, 900, 4999) succeeds
  expect ship_loading(1000, 4000, 0, 900, 5000) fails json.Error { .. }
}

test "a loading has to keep every squat row in range, once it's rounded up" {
  expect ship_loading(1000, 4000, 500_000, 1, 2000) succeeds
  expect ship_loading(1000, 4000, 999_000, 1, 1001) succeeds
  expect ship_loading(1000, 4000, 999_002, 1, 1001) fails json.Error { .. }
}
