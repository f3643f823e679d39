// --cut, which allows for a tide that's lower than its tables say.
import server/scenarios { CommandResult, run_command }
import ./example {
  change, edit_json, expect_answers, expect_refusal, give_loading, inputs, keep_readings, listing,
  rows_of, usual_ending, with_example,
}

// A passage that has only the Outer Bar and the Narrows, and so no bridge.
fn with_anchorage(scene: fn()) {
  with_example(() => {
    for (position, name) in [("3", "Basin"), ("2", "High Bridge")] {
      edit_json("channel.json", ["stretches"], list => {
        expect list.remove_at([position]) is not none
      })

      edit_json("plan.json", ["stretches"], steps => { expect steps.remove(name) is not none })
    }

    scene()
  })
}

fn expect_anchorage_window(run: CommandResult, first: Str, last: Str) {
  expect run.stdout.ends_with(usual_ending([(first, last)], too_late: "21:23"))
}

test "a cut lowers the tide and the keel, and the first line says so" with scenarios {
  start = """
    CLEARED: Northern Star, inbound, departing 2027-01-08T14:00:00+01:00, allowing for a tide cut of 30 cm
    Tightest point: Outer Bar, 332 cm under the keel at 14:00:00, 130 cm to spare
    """
  with_anchorage(() => {
    run = run_command("{inputs} --cut 30")
    expect run.exit_code == 0 and run.stdout.starts_with(start + "\n\n")
    expect rows_of(run).has("Outer Bar 14:00:00 14:23:00 368 10.03 71 332/202 - 1.40/- 0/0")
    expect rows_of(run).has("Narrows 14:21:47 14:37:59 382 7.30 79 308/135 - 1.01/2.00 0/0")
    expect_anchorage_window(run, "13:30", "16:08")
  })
}

test "with a cut of 0, only the first line changes" with scenarios {
  with_anchorage(() => {
    report = run_command(inputs).stdout
    (first, rest) = report.cut('\n')
    expected = "{first}, allowing for a tide cut of 0 cm\n{rest else panic("it has more lines")}"
    expect run_command("{inputs} --cut 0") == CommandResult { stdout: expected }
  })
}

test "a cut may use up all that's to spare, and no more" with scenarios {
  with_anchorage(() => {
    exact = run_command("{inputs} --cut 160")
    expect exact.exit_code == 0
    expect exact.stdout.lines()[1]
      == "Tightest point: Outer Bar, 202 cm under the keel at 14:00:00, 0 cm to spare"
    expect_anchorage_window(exact, "14:00", "15:37")

    over = run_command("{inputs} --cut 161")
    expect over.exit_code == 1
    expect over.stdout.lines()[1] == "  Outer Bar: 201 cm under the keel at 14:00:00, 1 cm short"
    expect over.stdout.lines()[2].starts_with("Tightest point")
    expect_anchorage_window(over, "14:03", "15:36")
  })
}

test "a cut is a whole number from 0 to 500" with scenarios {
  with_anchorage(() => {
    run = run_command("{inputs} --cut 500")
    expect run.exit_code == 1 and run.stdout.contains("\nNo departure from ")
    expect rows_of(run).has("Outer Bar 14:00:00 14:23:00 -102 10.03 71 -138/202 - 1.40/- 0/0")
    for cut in ["501", "-1", "12.5", "30cm", "99999999999999999999", ""] {
      expect_refusal("--cut", "--cut {cut}")
    }
  })
}

test "a cut can take the lowest tide below chart datum" with scenarios {
  with_anchorage(() => {
    give_loading()
    run = run_command("{inputs} --draft 1100 --cut 60 --depart 2027-01-08T09:00:00+01:00")
    expect run.exit_code == 0
    expect rows_of(run).has("Outer Bar 09:00:00 09:23:00 -20 11.10 89 171/165 - 0.33/- 0/0")
    expect rows_of(run).has("Narrows 09:21:47 09:37:59 -13 7.71 86 151/110 - 0.60/2.00 0/0")
  })
}

test "the keel without squat allows for the cut" with scenarios {
  with_anchorage(() => {
    keep_readings("currents", "Narrows", time => time <= "14:00")
    small = run_command("{inputs} --cut 30")
    expect small.exit_code == 1 and small.stdout.starts_with("NOT CLEARED (data is missing)")
    expect rows_of(small).has("Outer Bar 14:00:00 14:23:00 368 ? ? ? - ? ?")
    expect rows_of(small).has("Narrows 14:21:47 14:37:59 382 ? ? ? - ? ?")

    large = run_command("{inputs} --cut 240")
    expect large.exit_code == 1 and large.stdout.starts_with("NOT CLEARED (a limit is broken)")
    expect large.stdout.lines()[1]
      == "  Outer Bar: 193 cm under the keel at 14:00:00, 9 cm short even without squat"
  })
}

test "--draft allows for the cut" with scenarios {
  start = """
    NOT CLEARED (a limit is broken): Northern Star at 1460 cm draft, inbound, departing 2027-01-08T14:00:00+01:00, allowing for a tide cut of 30 cm
      Outer Bar: 211 cm under the keel at 14:00:00, 8 cm short
    """
  with_anchorage(() => {
    give_loading()
    expect run_command("{inputs} --draft 1460").exit_code == 0
    run = run_command("{inputs} --draft 1460 --cut 30")
    expect run.exit_code == 1 and run.stdout.starts_with(start + "\n")
    expect_anchorage_window(run, "14:24", "15:16")
  })
}

test "both of --deepest's answers allow for the cut, at any --draft" with scenarios {
  answers = """
    At this departure, drafts from 1100 to 1453 cm would pass.
      At 1454 cm, Outer Bar: 217 cm under the keel at 14:00:00, 2 cm short
    The deepest draft with a window of at least 30 min is 1462 cm:
      2027-01-08T14:36:00+01:00 to 2027-01-08T15:08:00+01:00
    """
  with_anchorage(() => {
    give_loading()
    expect_answers("--cut 30", 0, answers)
    expect_answers("--cut 30 --draft 1460", 1, answers)
  })
}

test "a cut doesn't clear a mast that's too tall, or offer a lighter draft" with scenarios {
  answers = """
    At this departure, drafts from 1322 to 1453 cm would pass.
      At 1321 cm, High Bridge: 199 cm below the bridge at 14:42:07, 1 cm short
      At 1454 cm, Outer Bar: 217 cm under the keel at 14:00:00, 2 cm short
    The deepest draft with a window of at least 30 min is 1462 cm:
      2027-01-08T14:36:00+01:00 to 2027-01-08T15:08:00+01:00
    """
  with_example(() => {
    give_loading()
    run = run_command("{inputs} --draft 1300 --cut 30")
    expect run.stdout.lines()[1]
      == "  High Bridge: 178 cm below the bridge at 14:42:07, 22 cm short"
    expect run.stdout.ends_with(usual_ending([("15:48", "16:08")]))
    expect_answers("--draft 1300 --cut 30", 1, answers)
  })
}

test "outbound, the window and both of --deepest's answers allow for the cut" with scenarios {
  options = "--depart 2027-01-08T15:10:00+01:00 --hours 2 --cut 30"
  answers = """
    At this departure, drafts from 1330 to 1430 cm would pass.
      At 1329 cm, High Bridge: 199 cm below the bridge at 15:22:57, 1 cm short
      At 1431 cm, Narrows: 143 cm under the keel at 15:40:59, 1 cm short
    The deepest draft with a window of at least 30 min is 1430 cm:
      2027-01-08T15:08:00+01:00 to 2027-01-08T15:45:00+01:00
    """
  with_example(() => {
    give_loading()
    change("plan.json", "inbound", "outbound")
    expect run_command("{inputs} {options}").stdout
      .ends_with("pass:\n" + listing([("15:02", "16:15")]))
    expect_answers(options, 0, answers)
  })
}
