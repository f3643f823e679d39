# Reviews

## 2027-01-09, at 617e5f3

**No bug found.** Some gaps could still hurt a user, and are listed below for the owner.

### What was tried

- 3,000 random harbors, against a separate model with exact fractions that tries every minute and
  every draft. They had both directions, holes, short tables, cuts, `--draft` and `--deepest`. Every
  report and exit code matched. The time of day given for a clearance wasn't compared.
- Odd input: repeated fields and tables, files cut short, doubled or piped in, unusual numbers, names
  with control characters, offsets, midnight, the years 0 and 9999, bad options and a full disk.
- A caller's project: `with_cut` and `at_draft` in both orders, and empty, reversed and widest searches.
- Size: a year over 50 stretches took 6 s, or 14 s with `--deepest`. With `--deepest`, 10,000 stretches
  took 4 s, and 19 years of readings over four stretches took 25 s.

### For the owner to decide

Each was seen on the example, changed as described. Those with `--draft` have the README's loading.

**Not in README.md or NOTES.md when this review began:**

1. **The water speed can be one that the ship never makes, which refuses safe departures.** A stretch's
   worst current is paired with each speed that the ship makes there, even if they come minutes apart.
   Sail `outbound` at 14:50. The ship does 8 knots in the Narrows, and 11 for its last 53 seconds there,
   when the current has turned astern. It never exceeds 10.94 through the water. The report gives 11.21,
   and refuses it as "beyond the squat table", which ends at 11. The departures from 14:47 to 15:01 are
   lost that way. It errs toward caution, like the pairing of tide and squat that you accepted, so it
   isn't counted as a bug. But the README called the figure exact. Keep it, and add it to NOTES.md?
2. **A placeholder for "unknown" is believed,** unless it's `null` or a draft or air draft of 0. With
   the `open` table's squats all 0, `--draft 1500` is cleared, though it's 27 cm short with the real
   rows. With no bridge and the 10:00 tide given as 9999, a 09:30 departure is cleared, though it has
   5 cm under the keel with the real reading. Refuse a squat of 0 under way, or a tide that leaps?
3. **Hourly current readings miss the peak,** and the README warns only of tides. A tidal current that
   peaks at 2.06 knots at 14:30 reads as 1.99, and is cleared against the Narrows' limit of 2.00 (with a
   tug planned there). Six-minute readings refuse it. Warn of it, or allow less than an hour by default?
4. **A stretch's own margins replace the port's, even if they're smaller.** Give High Bridge a height of
   5177 and margins of its own with `overhead_cm` 0. The ship is cleared with 0 cm below the bridge,
   though the port asks for 200. Should the greater of the two apply?

**Already documented, and tried again:**

5. **Speed carried into a stretch isn't counted.** With the Narrows 1147 cm deep, the ship is cleared
   with 135 cm under the keel. At the 11 knots that it arrives with, it has 64, which is 71 short.
6. **Hourly tide readings flatter a bridge.** On an 8 m tide with a high water of 457 cm at 14:30, they
   clear the mast with 6 cm to spare. Six-minute readings show it 6 cm short.
7. **The tightest point leaves out a keel that's short "even without squat".** Outbound with the Narrows
   900 cm deep, the ship is refused for -37 cm under the keel. The tightest point "that could be
   measured" is then High Bridge, with 41 cm to spare.
8. **The last `--cut` wins.** `--cut 200 --cut 10` is cleared, and `--cut 200` is 40 cm short. The first
   line does name the cut that was used.
9. **`judgment_text` believes the judgment that it's given.** A caller who judges the plain passage, and
   words it with the one from `with_cut(200)`, gets "CLEARED … allowing for a tide cut of 200 cm" for
   that same ship. The command doesn't mix them.

## 2027-01-09, second review, at 21c3c11

**No bug found.** This one looked where the first didn't. Gaps 1 to 9 still stand, and 10 to 16 are new.

### What was tried

- The time of day given for a clearance: 2,828 of them, in 1,200 random harbors with two gauges, mixed
  offsets and many ties. At each, the exact tide was at its worst, to the centimeter.
- 400 of those harbors gave the same report when mirrored and sailed the other way, when moved by years,
  and from `stet build` as from `stet release`. Each deepest draft was cleared by `--draft` at both ends
  of its first window.
- Without `--cut`, 600 random reports were the same, byte for byte, as before that option was added.
- Other spellings: `""`, `false` or `[]` for a limit, numbers that overflow or have huge exponents, a
  field repeated through an escape, leap seconds, a byte order mark, UTF-16, and odd values for `--cut`.
  Also swapped files, a link, a folder and a closed output.
- A caller's project: all 501 cuts on one passage, in turn and from eight tasks at once, and inputs
  written out as JSON and read back.
- Other shapes of large input, with `--deepest`: a year of one-minute readings took 1 s, a year with a
  1,500-row squat table 15 s, a year with 50 separate gauges 20 s and 1 GB, and 100,000 stretches 38 s.

### For the owner to decide

Each was seen on the example, changed as described. Those with `--draft` or `--deepest` have the
README's loading. In 10 to 13 the program does as the README says, and an easy slip in the input clears
an unsafe ship without warning.

10. **A table of only high and low waters is believed, once `max_gap_minutes` allows it.** Keep the
    09:00, 15:00 and 22:00 tides, with a gap of 420. `--draft 1215` at 09:50 is cleared with 3 cm to
    spare, and is 35 cm short on the hourly readings. The README gives the error for hourly readings
    only. Cap the gap for a tide that moves, or warn of it?
11. **A current table without signs is taken to flood all day.** Drop the minus signs from the Narrows
    table, as when rates are copied without their directions. `--draft 1470` at 16:00 is cleared with
    13 cm to spare, and is 23 cm short with the signs. Warn of a current that never turns?
12. **A percentage written as a fraction all but removes that margin.** With 0.15 for the Outer Bar's
    `under_keel_percent` of 15, `--draft 1500` is cleared, though it's 27 cm short. Refuse one that's
    between 0 and 1?
13. **Editing `draft_cm` leaves the mast where it was.** The README warns of this. With `draft_cm` 1200
    the ship is cleared, and with `--draft 1200` it's 122 cm short at High Bridge. A caller can make the
    same edit to a `Ship`. Take the height from keel to masthead as the input?
14. **`-h` exits with 0, the code for "cleared", even after the four files.** `--cut 200` is 40 cm
    short and exits with 1. Add `-h 48`, meaning `--hours 48`, and it prints the help and exits with 0.
    That's usual for help, but a script that reads only the code would clear the ship. Use 2 there?
15. **A search doesn't say that it ran out of data.** End the tide table at 14:00, and depart at 09:30
    with `--draft 1150 --deepest`. The report names a search up to 21:30, gives 1170 cm as the deepest
    draft, and mentions no missing table. With the whole table, it's 1487 cm. That errs toward caution,
    but could cost cargo. Say how much of the search the tables covered?
16. **Most errors inside a table don't name the table.** Repeat a time in the Narrows current table, in
    a forecast that's all on one line, as exports often are. The message is `"currents.*": needs each
    reading to be later than the one before`, with no table or reading. A file of several lines gets a
    line number, and a `null` gets the name. Name the table every time?
