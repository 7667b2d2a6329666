// Cells that run over several lines, and the stray quotes that look like them.
import server/scenarios
import ../helpers { header }
import ../main { expect_refused, prints, run_on, run_on_list, saved_plan, with_tool }

const stray_quote =
  "a quoted cell seems to hold other rows, so remove the stray quote or the cell's line breaks"

test "a wrapped cell is shown on one line, and saved as it was typed" with scenarios {
  list = "{header.trim()}\r\n"
    + "\"Ridge\nFM\",\"Inspect\nfeeder\",1 year,2026-06-10,120,\"VSWR over 1.3\r\nor arcing\"\r\n"
    + "Ridge FM,Change filter,5 months,2027-01-10,30,\"pressure drop\tover 120 Pa\"\r\n"
  with_tool(() => {
    expect run_on_list(list, "--out plan.csv") == prints("wrapped_cells.txt")
    expect saved_plan()
      .ends_with("\n\"Ridge\nFM\",2027-06-10,3,3,2,12,months,2027-06-10,\"Inspect\nfeeder\",120\n")
  })
}

test "a wrapped row with one full-width line, or none, is planned" with scenarios {
  rows = "Ridge FM,Change filter,1m,2027-01-15,30,\"Any of:\nVSWR, arc, heat, smoke, flow\"\n"
    + "Ridge FM,\"Inspect\n6\"\" duct\",3m,2026-12-15,45,\n"
  with_tool(() => {
    expect run_on(rows, "--intervals 1m,3m,1y") == prints("wrapped_rows.txt")
  })
}

test "ditto marks don't lose a transmitter" with scenarios {
  list = "{header.trim()},notes,crew\n"
    + "Ridge FM,Change intake filter,3m,2027-01-15,30,if clogged,see manual,north\n"
    + "Ridge FM,Change exhaust filter,3m,2027-01-15,30,\",\",\"\n"
    + "Harbor TV,Check coolant,1m,2026-11-01,20,,see manual,south\n"
    + "Harbor TV,Test interlocks,3m,2026-12-15,60,,\",east\n"
  with_tool(() => expect_refused(list, ["3: {stray_quote}"]))
}

test "a stray quote on a short row doesn't hide the rows below it" with scenarios {
  list = "{header}Ridge FM,\"Change air filter,1w,2027-01-15,30\n"
    + "Harbor TV,Check coolant,1m,2026-11-01,20,\n"
    + "Harbor TV,Test interlocks,3m,2026-12-15,60,\n"
    + "Ridge FM,Inspect duct 6\",1y,2027-01-15,30,\n"
  with_tool(() => expect_refused(list, ["2: {stray_quote}"]))
}

test "a stray quote in the header doesn't hide the only row" with scenarios {
  list = "{header.trim()},\"notes\nRidge FM,Inspect duct 6\",1y,2027-01-15,30,,\n"
  with_tool(() => expect_refused(list, ["1: {stray_quote}"]))
}
