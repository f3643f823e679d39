// --deepest and --window, which say how deep the ship may load.
import server/scenarios { run_command }
import ./example {
  change, expect_answers, expect_refusal, give_loading, inputs, keep_readings, listing,
  usual_ending, with_example,
}

test "--deepest gives the same two answers at any --draft" with scenarios {
  answers = """
    At this departure, drafts from 1322 to 1478 cm would pass.
      At 1321 cm, High Bridge: 199 cm below the bridge at 14:42:07, 1 cm short
      At 1479 cm, Outer Bar: 221 cm under the keel at 14:00:00, 1 cm short
    The deepest draft with a window of at least 30 min is 1487 cm:
      2027-01-08T14:36:00+01:00 to 2027-01-08T15:07:00+01:00
    """
  with_example(() => {
    give_loading()
    expect_answers("", 0, answers)
    expect_answers("--draft 1300", 1, answers)
    expect_answers("--draft 1450", 0, answers)
  })
}

test "the deepest draft follows the window's length and the search" with scenarios {
  with_example(() => {
    give_loading()
    for (options, ending) in [
      ("--window 0", "0 min is 1492 cm:\n" + listing([("14:51", "14:51"), ("14:53", "14:57")])),
      ("--window 120", "120 min is 1465 cm:\n" + listing([("13:47", "15:47")])),
      ("--hours 1", "30 min is 1486 cm:\n" + listing([("14:30", "15:00")])),
    ] {
      expect run_command("{inputs} --deepest {options}").stdout
        .ends_with("\nThe deepest draft with a window of at least {ending}")
    }

    for minutes in [180, 1440] {
      expect run_command("{inputs} --deepest --window {minutes}").stdout
        .ends_with("\nNo draft from 1100 to 1550 cm has a window of at least {minutes} min.\n")
    }
  })
}

test "a tall mast only fits near low water, and a short window isn't listed" with scenarios {
  answers = """
    At this departure, no draft from 1100 to 1550 cm would pass.
    The deepest draft with a window of at least 30 min is 1170 cm:
      2027-01-08T09:23:00+01:00 to 2027-01-08T09:54:00+01:00
    """
  with_example(() => {
    give_loading()
    change("ship.json", "4750", "4920")
    expect_answers("", 1, answers)
    expect run_command("{inputs} --draft 1170").stdout
      .ends_with(usual_ending([("09:23", "09:54"), ("19:45", "19:55")]))
  })
}

test "a tug rule can set the deepest draft" with scenarios {
  answers = """
    At this departure, drafts from 1172 to 1200 cm would pass.
      At 1171 cm, High Bridge: 199 cm below the bridge at 14:42:07, 1 cm short
      At 1201 cm, Basin: 2 tugs needed, and 1 planned
    The deepest draft with a window of at least 30 min is 1200 cm:
      2027-01-08T13:30:00+01:00 to 2027-01-08T16:08:00+01:00
    """
  with_example(() => {
    give_loading()
    change("ship.json", "4750", "4600")
    change("plan.json", `3, "tugs": 2`, `3, "tugs": 1`)
    expect_answers("", 1, answers)
  })
}

test "a draft outside the loading gets no reasons" with scenarios {
  answers = """
    At this departure, drafts from 1330 to 1400 cm would pass.
    The deepest draft with a window of at least 30 min is 1400 cm:
      2027-01-08T13:30:00+01:00 to 2027-01-08T16:08:00+01:00
    """
  with_example(() => {
    give_loading(`{"lightest_cm": 1330, "deepest_cm": 1400}`)
    expect_answers("", 0, answers)
  })
}

test "no draft is offered beyond the tide table" with scenarios {
  answers = """
    At this departure, no draft from 1100 to 1550 cm would pass.
    The deepest draft with a window of at least 30 min is 1453 cm:
      2027-01-08T13:33:00+01:00 to 2027-01-08T14:04:00+01:00
    """
  with_example(() => {
    give_loading()
    keep_readings("tides", "Harbor", time => time <= "15:00")
    expect_answers("--depart 2027-01-08T14:30:00+01:00", 1, answers)
  })
}

test "--deepest needs a loading, and --window needs --deepest" with scenarios {
  with_example(() => {
    expect_refusal("--deepest: the ship has no loading", "--deepest")
    expect_refusal("--draft: the ship has no loading", "--deepest --draft 1345")
    give_loading()
    for options in ["--window 30", "--deepest --window 1441", "--deepest --window -1"] {
      expect_refusal("--window", options)
    }
  })
}
