// Which inputs are refused, and how the message says where the mistake is.
import json
import server/scenarios { run_command, write_file }
import ../places { places, spoiled }
import ./example { change, edit_json, expect_refusal, give_loading, inputs, text_of, with_example }

test "a misspelled limit is refused" with scenarios {
  with_example(() => {
    change("channel.json", "bridge_height_cm", "bridge_hieght_cm")
    expect_refusal(`channel.json: "stretches[2]": line 16: bridge_hieght_cm isn't allowed here`)
  })
}

test "a margin can't be dropped by leaving it out" with scenarios {
  field = each(`"under_keel_cm": 60, `, `"under_keel_percent": 10, `, `, "overhead_cm": 200`)
  with_example(() => {
    change("channel.json", field, "")
    expect_refusal("is needed")
  })
}

test "a null isn't taken for a limit that was left out" with scenarios {
  (field, value) = each(
    ("bridge_height_cm", "5400"),
    ("max_current_knots", "2.0"),
    ("margins", `{"under_keel_cm": 100, "under_keel_percent": 15, "overhead_cm": 200}`),
    ("draft_over_cm", "1200"),
  )
  with_example(() => {
    change("ship.json", "4750", "6000")
    change("channel.json", "\"{field}\": {value}", "\"{field}\": null")
    expect_refusal(field)
  })
}

test "a draft or an air draft of 0 is refused, and one of 1 isn't" with scenarios {
  (field, value) = each(("draft_cm", "1345"), ("air_draft_cm", "4750"))
  with_example(() => {
    change("ship.json", value, "0")
    expect_refusal("ship.json: \"{field}\"")

    change("ship.json", "\"{field}\": 0", "\"{field}\": {value}")
    change("ship.json", "1345", "1")
    change("ship.json", "4750", "1")
    expect run_command(inputs).exit_code == 0
  })
}

test "a number that's too precise or out of range is refused, and never rounded" with scenarios {
  (path, before, after, message) = each(
    ("ship.json", "294.1", "294.101", `"length_m": must have at most 2 digits`),
    ("ship.json", "1345", "1345.4", `"draft_cm": must be a whole number`),
    ("ship.json", "1345", "-1345", `"draft_cm": must be 1 to`),
    ("ship.json", "4750", "-4750", `"air_draft_cm": must be 1 to`),
    ("ship.json", "137", "137.5", "must be a whole number"),
    ("channel.json", "1380", "1379.6", `depth_cm": must be a whole number`),
    ("channel.json", "2.0", "1.996", `max_current_knots": must have at most 2 digits`),
    ("channel.json", `percent": 10`, `percent": 10.001`, `percent": must have at most 2 digits`),
    ("channel.json", `percent": 10`, `percent": -10`, `percent": must be 0 to`),
    ("channel.json", `keel_cm": 60`, `keel_cm": -60`, `under_keel_cm": must be 0 to`),
    ("channel.json", `head_cm": 200`, `head_cm": -200`, `overhead_cm": must be 0 to`),
    ("plan.json", `"knots": 11`, `"knots": 11.004`, "must have at most 2 digits"),
  )
  with_example(() => {
    change(path, before, after)
    expect_refusal(message)
  })
}

test "a mistake in the plan is refused" with scenarios {
  (before, after, message) = each(
    (`"knots": 11`, `"knots": 0`, "knots"),
    ("14:00:00", "14:00:30", "must be a whole minute"),
    ("+01:00", "", "must be a time"),
    (`"Basin"`, `"Dock"`, `the plan names "Dock"`),
    (`"Basin"`, `"Narrows": {"knots": 1}, "Basin"`, `line 8": appears twice`),
  )
  with_example(() => {
    change("plan.json", before, after)
    expect_refusal(message)
  })
}

test "a bad loading is refused by name" with scenarios {
  loading = each(
    "null",
    `{"lightest_cm": 1346, "deepest_cm": 1550}`,
    `{"lightest_cm": 1100, "deepest_cm": 6095}`,
    `{"lightest_cm": 1550, "deepest_cm": 1100}`,
    `{"lightest_cm": 0, "deepest_cm": 1550}`,
    `{"lightest_cm": null, "deepest_cm": 1550}`,
    `{"lightest_cm": 1100}`,
    `{"deepest_cm": 1550}`,
  )
  with_example(() => {
    give_loading(loading)
    expect_refusal("loading")
  })
}

test "a loading that puts a squat out of range is refused by name" with scenarios {
  with_example(() => {
    give_loading()
    change("ship.json", "137", "900000")
    expect_refusal("loading")
  })
}

test "the refusal of a null names the file and the field, even a table or a stretch"
    with scenarios {
  (path, value, field) = each(
    ("channel.json", "5400", "stretches[2].bridge_height_cm"),
    ("forecast.json", "840", "currents.Basin.max_gap_minutes"),
    ("ship.json", "1345", "draft_cm"),
    ("plan.json", `{"knots": 8}`, "stretches.Narrows"),
  )
  with_example(() => {
    change(path, value, "null")
    expect_refusal("{path}: \"{field}\": is null")
  })
}

test "a mistake in a table or a plan's stretch names it, and keeps its line" with scenarios {
  (path, before, after, place, line, reason) = each(
    (
      "forecast.json",
      `12:00:00+01:00", "knots"`,
      `11:00:00+01:00", "knots"`,
      "currents.Narrows",
      38,
      "needs each reading to be later than the one before",
    ),
    (
      "forecast.json",
      "319",
      "3.5",
      "tides.Harbor.readings[5].height_cm",
      9,
      "must be a whole number",
    ),
    (
      "ship.json",
      `"knots": 8`,
      `"knots": 3`,
      "squat.confined",
      17,
      "needs each row to be faster than the one before",
    ),
    ("plan.json", `"knots": 8`, `"knots": 0`, "stretches.Narrows.knots", 6, "must be more than 0"),
  )
  with_example(() => {
    change(path, before, after)
    expect_refusal("passage: {path}: \"{place}, line {line}\": {reason}\n")

    change(path, "\n", " ")
    expect_refusal("passage: {path}: \"{place}\": {reason}\n")
  })
}

test "a wrong value or a stray field anywhere is refused with its whole place" with scenarios {
  path = each("channel.json", "forecast.json", "ship.json", "plan.json")
  is_on_one_line = each(true, false)
  wrong = each("true", "null", `{"stray": 1}`)
  with_example(() => {
    tree = json.parse(text_of(path)).tree()
    for place in places(tree) {
      text = spoiled(tree, place, wrong)
      write_file(path, if is_on_one_line { text } else { json.pretty(text) })
      expect_refusal("{path}: \"{place.text}")
    }
  })
}

test "a table's name is given as it reads, and can't forge a line" with scenarios {
  (written, shown) = each(
    ("St. Mary's [2]", "St. Mary's [2]"),
    ("Höfn", "Höfn"),
    (`H\u00f6fn`, "Höfn"),
    (`x\ny`, `x\x0ay`),
  )
  with_example(() => {
    change("forecast.json", `"Basin"`, "\"{written}\"")
    change("forecast.json", "840", "0")
    expect_refusal("\"currents.{shown}.max_gap_minutes, line 39\": must be 1 to 1000000\n")
  })
}

test "the refusal of a null gives a name as the file spells it, and no line" with scenarios {
  with_example(() => {
    change("forecast.json", `"Basin"`, `"H\u00f6fn"`)
    change("forecast.json", "840", "null")
    expect_refusal(
      `passage: forecast.json: "currents.H\x5cu00f6fn.max_gap_minutes": is null` + "\n"
    )
  })
}

test "a table's name is cut after 100 bytes" with scenarios {
  hundred = "x".repeat(100)
  (name, shown) = each((hundred, hundred), (hundred + "x", hundred + "..."))
  with_example(() => {
    edit_json("forecast.json", ["currents"], tables => {
      var table = copy (tables.get("Basin") else panic("the example has that table"))
      expect table.put("max_gap_minutes", json.parse("0").tree())
      expect tables.put(name, table)
    })

    expect_refusal("currents.{shown}.max_gap_minutes")
  })
}
