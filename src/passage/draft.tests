// --draft, which judges the ship at another draft in its loading.
import server/scenarios { CommandResult, run_command }
import ./example {
  expect_refusal, give_loading, inputs, rows_of, usual_ending, usual_loading, with_example,
}

test "a loading alone changes nothing in the report" with scenarios {
  loading = each(usual_loading, `{"lightest_cm": 1100, "deepest_cm": 6094}`)
  with_example(() => {
    without = run_command(inputs)
    give_loading(loading)
    expect run_command(inputs) == without
  })
}

test "at the ship's own draft, only the first line changes" with scenarios {
  with_example(() => {
    give_loading()
    expected = run_command(inputs).stdout.replace("Northern Star", "Northern Star at 1345 cm draft")
    expect run_command("{inputs} --draft 1345") == CommandResult { stdout: expected }
  })
}

test "lightened, the example's mast breaks the bridge's margin" with scenarios {
  start = """
    NOT CLEARED (a limit is broken): Northern Star at 1300 cm draft, inbound, departing 2027-01-08T14:00:00+01:00
      High Bridge: 178 cm below the bridge at 14:42:07, 22 cm short
    """
  with_example(() => {
    give_loading()
    run = run_command("{inputs} --draft 1300")
    expect run.exit_code == 1 and run.stdout.starts_with(start + "\n")
    expect rows_of(run).has("Outer Bar 14:00:00 14:23:00 398 10.03 71 407/195 - 1.40/- 0/0")
    expect run.stdout.ends_with(usual_ending([("15:48", "16:08")]))
  })
}

test "deeper, the example squats more and needs more under its keel" with scenarios {
  with_example(() => {
    give_loading()
    run = run_command("{inputs} --draft 1450")
    expect run.exit_code == 0
    expect rows_of(run).has("Outer Bar 14:00:00 14:23:00 398 10.03 77 251/218 - 1.40/- 0/0")
    expect rows_of(run).has("High Bridge 14:36:46 14:42:07 422 5.38 50 322/145 328/200 0.73/- 2/0")
    expect run.stdout.ends_with(usual_ending([("13:31", "16:01")]))
  })
}

test "--draft needs a loading, and has to be within it" with scenarios {
  with_example(() => {
    expect_refusal("loading", "--draft 1345")
    give_loading()
    for draft in ["1099", "1551", "0", "-1", "1300.5"] {
      expect_refusal("--draft", "--draft {draft}")
    }

    for draft in [1100, 1550] {
      expect run_command("{inputs} --draft {draft}").exit_code == 1
    }
  })
}
