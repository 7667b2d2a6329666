// Which of the list's columns and rows are read, skipped or refused.
import server/scenarios
import ../helpers { header }
import ../main { expect_refused, prints, run_on, run_on_list, with_tool }

const filter_row = "TX 1,Change filter,1 month,2027-01-10,30,\n"

test "a spreadsheet's export is planned, with its own separator and order" with scenarios {
  list = "\u{feff}Task;Minutes;Transmitter;Last done;Interval;Condition\r\n"
    + "Check fans, belts;6;Summit FM;2027-01-22;30 days;\r\n"
    + "Inspect mast;600;Summit FM;2027-01-12;50 days;ice over 1,5 cm\r\n"
  with_tool(() => {
    expect run_on_list(list, "--visit-minutes 1440") == prints("spreadsheet_export.txt")
  })
}

test "columns that are ignored may share a heading" with scenarios {
  list = "Notes,{header.trim()},Notes,Checked by,checked_by\n"
    + "see manual,Ridge FM,Change filter,1m,2027-01-15,30,,spares on site,day shift,night shift\n"
  with_tool(() => {
    expect run_on_list(list, "--intervals 1m,3m,1y") == prints("ignored_columns.txt")
  })
}

test "one of the six columns that appears twice is named" with scenarios {
  list = "{header.trim()},Last Done\nRidge FM,Change filter,1m,2027-01-15,30,,2026-12-15\n"
  with_tool(() => expect_refused(list, ["1: the header repeats last_done"]))
}

test "a line that looks empty is skipped" with scenarios {
  rows = "{filter_row}   \n,,\nTX 1,Check belt,3 months,2026-12-10,30,\n, ,,,,,,,\n\t"
  with_tool(() => { expect run_on(rows) == prints("blank_rows.txt") })
}

test "a row with only a zero-width character isn't skipped" with scenarios {
  with_tool(() => {
    expect_refused("{header}{filter_row}\u{200b},,,,,\n", ["3: the transmitter has no name"])
  })
}

test "a row of the wrong length is refused, and later rows are still checked" with scenarios {
  wrong_length = "a row has a different number of cells than the header"
  rows = "TX 1,Change filter,1 month,2027-01-10,30\n"
    + "TX 1,Check belt,3 months,2026-12-10,30,worn,cracked\n"
    + "TX 1,Clean cavity,1 year,2026-13-10,240,\n"
  with_tool(() => {
    expect_refused("{header}{filter_row}   \nTX 1,Check belt,3 months,2026-12-10,30\n", [
      "4: {wrong_length}",
    ])
    expect_refused("{header}{rows}", [
      "2: {wrong_length}",
      "3: {wrong_length}",
      "4: last_done should be a date like 2027-01-31, or empty if it isn't known",
    ])
  })
}

test "a dash under condition doesn't let a forgotten interval through" with scenarios {
  list = "{header}Ridge FM,Change filter,1m,2027-01-15,30,-\n"
    + "Ridge FM,Check coolant,,2026-01-15,30,-\n"
  with_tool(() => expect_refused(list, ["3: the task needs an interval or a condition"]))
}

test "a task may have been done on the start date, but not after it" with scenarios {
  rows = "Ridge FM,Change air filters,1 month,2027-02-01,30,\n"
    + "Ridge FM,Clean PA cavity,1 year,2027-02-02,240,\n"
  with_tool(() => expect_refused("{header}{rows}", ["3: last_done is after the start date"]))
}
