// Which wrapped rows and headers are read, and which are taken for stray quotes.
import ./helpers { date, header }
import ./row { BadRow }
import ./task { Condition }
import ./task_list { CellAt, cells_of, parse, refusal, rotated, rows }

test "a cell may have several lines, or many separators" {
  trigger = each("hot, noisy\nor slow, or worn", "a\r\n\r\nb", "a,b,c,d,e,f,g", "a,b,c,d,e,f,g\nh")
  expect rows("N,Fan,,,,\"{trigger}\"\n")[0].conditions
    == [Condition { task: "Fan", trigger, has_interval: false }]
}

test "a wrapped row is accepted if only its last line is full width" {
  expect refusal("{header.trim()},parts\nN,Fan,,,,\"hot\nor worn\",\"a,b,c,d,e,f,g\"\n")
    == "accepted"
}

test "a blank row is skipped even if two of its lines are full width" {
  expect refusal("{header},,\"\t\t\t\n\t\t\",,,\nN,Fan,7d,,5,\n".replace(",", "\t")) == "accepted"
}

test "two stray quotes don't hide the rows between them" {
  hidden = each(
    "N,Pump,7d,,5,\"\nN,Belt,7d,,5,\"\n",  // ditto marks
    "N,Pump,7d,,5,\"hot, noisy\nN,Mast,1y,,5,\nN,Belt,7d,,5,slack over 1\"\n",
    "N,Pump,7d,,5,\"noisy\r\nN,Belt,7d,,5,\r\n\"\r\n",
    "\",Pump,7d,,5,\n\",Belt,7d,,5,\n",
    "N,\"Pump,7d,,5,\nN,Rack 19\",1y,,5,\n",
  )
  expect refusal("{header}N,Fan,7d,,5,noisy\n{hidden}") == "3: {BadRow.stray_quote.message}"
}

test "wherever quotes stray in whole rows, a list is refused or has all its tasks" {
  (shift, separator) = (each(0..7), each(",", "\t"))
  lines = [
    "transmitter,task,interval,last_done,minutes,condition,notes",
    "N,Fan,7d,2027-01-01,5,noisy,",
    "N,Tube,,,,worn,spare",
    "S,Pump,1m,,5,,",
    "S,Mast,1y,2027-01-01,5,,tall",
  ].map(line => rotated(cells_of(line), shift))

  for opened in 0..35 {
    for closed in 0..35 {
      var damaged = copy lines
      damaged[opened / 7][opened % 7].insert(0, "\"")
      damaged[closed / 7][closed % 7].add("\"")
      text = damaged.map(cells => cells.join(separator)).join("\n")
      found = parse(text, date("2027-02-01")) catch _ { continue }
      expect found.sum(site => site.tasks.size) == 3
      expect found.sum(site => site.conditions.size) == 2
    }
  }
}

test "wherever ditto marks stand, a list is refused or has all its tasks" {
  shift = each(0..8)
  lines = [
    "transmitter,task,interval,last_done,minutes,condition,notes,crew",
    "N,Fan,7d,,5,noisy,spare,day",
    "N,Tube,1y,,5,,,night",
    "S,Pump,1m,,5,,spare,",
    "S,Mast,1y,,5,,,",
  ].map(line => cells_of(line))

  // Each bit of `marks` is one of the last three cells of a row.
  for marks in 0..4096 {
    var marked = copy lines
    for bit in 0..12 {
      if ((marks >> bit) & 1) == 1 { marked[1 + bit / 3][5 + bit % 3] = "\"" }
    }

    text = marked.map(cells => rotated(cells, shift).join(",")).join("\n")
    found = parse(text, date("2027-02-01")) catch _ { continue }
    expect found.map(site => site.tasks.size) == [2, 2]
  }
}

test "a heading may have several lines, unless it has taken in every row" {
  expect refusal("{header.trim()},\"part\nnumber\"\nN,Fan,7d,,5,,F1\n") == "accepted"
  expect refusal("{header.trim()},\"notes\nN,Rack 19\",7d,,5,,\n")
    == "1: {BadRow.stray_quote.message}"
}

test "a bad or broken row counts as a row under a wrapped heading, and a blank one doesn't" {
  wrapped = "{header.trim()},\"part\nnumber\"\n , ,\n"
  expect refusal(wrapped) == "1: {BadRow.stray_quote.message}"
  expect refusal("{wrapped}N,Fan\n") == "4: {BadRow.wrong_length.message}"
  expect refusal("{wrapped}N,\"Fan\n") == "4: a quote isn't closed"
}

test "a header that hides rows is named once, unless it lacks a column" {
  joined = "{header.trim()},\"notes\nN,Fan,7d,,5,,6\"\n"
  named = "1: {BadRow.stray_quote.message}"
  expect refusal(joined) == named
  expect refusal("{joined}N,,7d,,5,,\n") == "{named}; 3: {BadRow.no_task.message}"
  expect refusal("{joined}N,\"Pump\n") == "{named}; 3: a quote isn't closed"
  expect refusal(joined.replace("minutes", "hours")) == "1: the header lacks minutes"
}

type SeparatorCount = Int where 0 <= it <= 8

// Free text, by how many separators each of its lines has.
data Wrapped { lines: List<SeparatorCount> } where lines.size <= 3

fn Wrapped.text(self, separator: csv.Separator, ending: Str) -> Text {
  @lines.map(count => "6\"{Char(separator)}".repeat(count)).join(ending)
}

fn as_csv(cells: [Text], shift: CellAt, separator: csv.Separator) -> Text {
  var writer = csv.Writer.for_programs(separator)
  writer.write_row(rotated(cells, shift))
  writer.take_text()
}

// This goes by the file's own lines, as README.md does, and knows nothing of quotes or cells.
fn count_full_lines(written: Str, separator: csv.Separator, width: Int) -> Int {
  written.lines().count(line => line.count("{Char(separator)}") + 1 >= width)
}

test "a wrapped row is refused just when two of its lines are full width" (
  texts: [Wrapped; 4],
  shift: CellAt,
) {
  separator: csv.Separator = each(',', ';', '\t', '|')
  ending = each("\n", "\r\n")
  [site, task, trigger, note] =
    texts.map(wrapped => wrapped.text(separator, ending)) else panic("four texts")
  written = as_csv(["N{site}", "Fan{task}", "7d", "", "5", trigger, note], shift, separator)
  text = as_csv(cells_of("{header.trim()},notes"), shift, separator) + written
  is_joined = count_full_lines(written, separator, 7) >= 2
  expect refusal(text) == if is_joined { "2: {BadRow.stray_quote.message}" } else { "accepted" }
}

test "a wrapped header is refused just when two of its lines are full width" (
  texts: [Wrapped; 2],
  shift: CellAt,
) {
  separator: csv.Separator = each(',', ';', '\t', '|')
  [notes, crew] = texts.map(wrapped => wrapped.text(separator, "\n")) else panic("two texts")
  written = as_csv(["notes{notes}"] + cells_of(header.trim()) + ["crew{crew}"], shift, separator)
  text = written + as_csv(cells_of("spare,N,Fan,7d,,5,,day"), shift, separator)
  is_joined = count_full_lines(written, separator, 8) >= 2
  expect refusal(text) == if is_joined { "1: {BadRow.stray_quote.message}" } else { "accepted" }
}
