import ./sample { Sample }
import ./ship { SquatRow }

fn Sample.passing(self) -> (Int, Int)? {
  passing_drafts(@passage(), 0).map(drafts => (drafts.lightest_cm, drafts.deepest_cm))
}

test "the bridge sets the lightest draft, and the keel the deepest" {
  // At 1082 cm the bar needs 109 cm for squat and 109 cm of margin, which is all of its 1300.
  expect Sample.loadable().passing() == (700, 1082)
}

test "no draft outside the loading is offered" {
  var sample = Sample.new()
  expect sample.passing() fails :no_loading
  sample.set_loading(900, 1050)
  expect sample.passing() == (900, 1050)
  sample.set_loading(1000, 1000)
  expect sample.passing() == (1000, 1000)
}

test "a tug rule caps the draft only if it asks for more than is planned" {
  (rule, expected) = each<(TugRule, (Int, Int)?)>(
    (TugRule { tugs: 1, draft_over_cm: 800 }, (700, 1082)),
    (TugRule { tugs: 2, draft_over_cm: 800 }, (700, 800)),
    (TugRule { tugs: 2, draft_over_cm: 700 }, (700, 700)),
    (TugRule { tugs: 2, draft_over_cm: 699 }, none),
    (TugRule { tugs: 2, draft_over_cm: 800, current_over_knots: 0 }, (700, 1082)),
    (TugRule { tugs: 2, draft_over_cm: 800, length_over_m: 185.2 }, (700, 1082)),
    (TugRule { tugs: 2 }, none),
  )
  var sample = Sample.loadable()
  sample.channel.stretches[1].tug_rules = [rule]
  expect sample.passing() == expected
}

test "a slower row with more squat still counts" {
  var sample = Sample.loadable()
  sample.ship.squat["s"] = [
    SquatRow { knots: 2, squat_cm: 100 },
    SquatRow { knots: 4, squat_cm: 0 },
    SquatRow { knots: 12, squat_cm: 10 },
  ]
  expect sample.passing() == (700, 1082)
}

test "no draft passes where a table falls short" {
  var sample = Sample.loadable()
  match each(0, 1, 2) {
    0 => sample.set_tide([0, 0, 0])
    1 => sample.set_current([0, 0, 0])
    else => sample.set_current([-2.01, 0, 0, 0, 0])
  }

  expect sample.passing() is none
}
