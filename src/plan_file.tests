import ./helpers { date, span }
import ./plan { Terms }
import ./task { Task, Transmitter }

fn file_for(transmitters: [Transmitter]) -> Text {
  terms = Terms { start: date("2027-02-01"), max_levels: 4 }
  text(transmitters.map(each => conversion.convert(each, terms)))
}

fn never_done(name: Str, interval: Str) -> Task {
  Task { name, interval: span(interval), due: none, minutes: 1500 }
}

test "smaller services come first, and a transmitter with no plan has no rows" {
  tasks = [never_done("Mast", "2000d"), never_done("Fan", "1d"), never_done("Pump", "1d")]
  file = file_for([Transmitter { name: "Spare" }, Transmitter { name: "N", tasks }])
  expect file.lines()[1..] == [
    "N,2027-02-01,2000,2000,1,1,days,2027-02-01,Fan,1500",
    "N,2027-02-01,2000,2000,1,1,days,2027-02-01,Pump,1500",
    "N,2027-02-01,2000,2000,2,2000,days,2027-02-01,Mast,1500",
  ]
}

test "a name can't spill into another cell or row" {
  name = each("Fan, rear", "19\" rack", "two\r\nlines", "=1+1")
  [_, cells] = csv.rows(file_for([Transmitter { name, tasks: [never_done(name, "1y")] }]), ',')
    else panic("a header and one row")
  expect cells == [name, "2027-02-01", "1", "1", "1", "12", "months", "2027-02-01", name, "1500"]
}
