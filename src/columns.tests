// Which headers are accepted, and the separator that they settle.
import ./helpers { date, header }
import ./task_list { cells_of, parse, refusal }

test "each of the six columns is refused if it's repeated" {
  name = each(Column.all).name
  heading: Text = each("{name}", " {name.upper_ascii().replace("_", " ")} ")
  expect refusal(each("{heading},{header}", "{header.trim()},x,{heading},x,{heading}\n"))
    == "1: the header repeats {name}"
}

test "a misspelled column isn't taken for an empty one" {
  expect refusal("transmitter,task,interval,done,minutes,conditon\n")
    == "1: the header lacks last_done, condition"
  expect refusal(each("", "\n\n")).starts_with("1: the header lacks transmitter, task,")
}

test "every repeated or missing column is named, on the header's line" {
  expect refusal("\ntransmitter,task,Task,minutes,last_done,minutes,condition\nN,,,,,,\n")
    == "2: the header repeats task, minutes; 2: the header lacks interval"
}

test "a missing column is named, whatever the separator" {
  text = "transmitter,task,interval,last_done,minutes\n".replace(",", each(";", "\t", "|"))
  expect refusal(text) == "1: the header lacks condition"
}

table Ignored | heading: Str {
  notes       | "Notes"
  loud_notes  | " NOTES "
  spaced      | "Checked by"
  underscored | "checked_by"
  near_miss   | "tasks"
  untitled    | ""
}

test "ignored columns change nothing, whatever their headings and places" (
  extras: List<(Ignored, u8)>,
) {
  plain = "{header}N,Fan,7d,2027-01-01,5,noisy\n{each("S,Tube,,,,worn", "S,Pump,soon,,5,")}"
  var lines = plain.lines().map(line => cells_of(line))
  for (ignored, at) in extras {
    for i, edit cells in lines {
      cells.insert(Int(at) % (cells.size + 1), if i == 0 { ignored.heading } else { "1y" })
    }
  }

  text = lines.map(cells => cells.join(",")).join("\n")
  expect refusal(text) == refusal(plain)
  if refusal(plain) == "accepted" {
    expect parse(text, date("2027-02-01")) == parse(plain, date("2027-02-01"))
  }
}

test "each separator is recognized" {
  text = "{header}N,Fan,7d,2027-01-01,5,noisy\n"
  expect parse(text.replace(",", each(";", "\t", "|")), date("2027-02-01"))
    == parse(text, date("2027-02-01"))
}

test "commas in a heading or a cell aren't taken for the separator" {
  (heading, note) = each(
    ("Parts (fan, belt, filter, tube, fuse, pump, hose, other)", "fan, belt"),
    ("Notes", "\"1,5 bar\t19\"\"\n19\"\"\t1,5 bar\n19\"\"\thot\""),
  )
  text = "transmitter;task;interval;last_done;minutes;condition;{heading}\nN;Fan;7d;;5;;{note}\n"
  expect refusal(text) == "accepted"
}
