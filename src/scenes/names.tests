// Which names are the same, which are refused, and how they are shown.
import server/scenarios
import ../helpers { header }
import ../main { expect_refused, prints, run_on, with_tool }

const filter_row = "TX 1,Change filter,1 month,2027-01-10,30,\n"

test "names that only look alike share one plan" with scenarios {
  rows = "TX 1,Change filter,1 month,2027-01-10,30,\n"
    + "TX  1,Check belt,3 months,2026-12-10,30,\n"
    + "tx\u{a0}1,Clean cavity,1 year,2026-06-10,240,\n"
    + "\u{feff}T\u{ad}X \u{200b} 1\u{200e},Replace tube,,,,emission below 80%\n"
  with_tool(() => { expect run_on(rows) == prints("look_alike_names.txt") })
}

test "an invisible character doesn't count as a space" with scenarios {
  rows = "TX 1,Change filter,1 month,2027-01-10,30,\n"
    + "TX1,Change filter,1 month,2027-01-12,30,\n"
    + "TX\u{200b}1,Check belt,3 months,2026-12-12,30,\n"
  with_tool(() => { expect run_on(rows) == prints("invisible_characters.txt") })
}

test "a task that looks like another, or a name that can't be seen, is refused" with scenarios {
  with_tool(() => {
    expect_refused("{header}{filter_row}TX 1,change\u{a0} filter,3 months,2026-12-10,30,\n", [
      "3: this transmitter already has a task of that name",
    ])
    expect_refused("{header}{filter_row}\u{200b} \u{2060},Check belt,3 months,2026-12-10,30,\n", [
      "3: the transmitter has no name",
    ])
  })
}

test "one letter or digit, in any script, is enough for a name or a condition" with scenarios {
  rows = "7,-48V,1m,2027-01-15,30,-\n東京,#2,3m,2026-12-20,60,\n東京,Replace tube,,,,<80%\n"
  with_tool(() => {
    expect run_on(rows, "--intervals 1m,3m,1y") == prints("short_names.txt")
  })
}

test "a properly quoted ditto mark isn't a transmitter" with scenarios {
  list = "{header}Ridge FM,Change filter,1m,2027-01-15,30,\n"
    + "\"\"\"\",Check belts,3m,2026-10-15,30,\n"
    + "Harbor TV,Check coolant,1m,2027-01-15,30,\n"
    + "\"\"\"\",Sweep feeder,1y,2026-10-15,30,\n"
  why = "the transmitter's name needs a letter or a digit"
  with_tool(() => expect_refused(list, ["3: {why}", "5: {why}"]))
}

test "names can't send codes to the terminal" with scenarios {
  with_tool(() => {
    printed = run_on("N\u{1b},Fan\u{1b},7d,,5,hot\u{1b}\n").stdout
    expect printed.contains("Fan") and not printed.contains("\u{1b}")
  })
}
