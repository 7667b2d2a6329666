// The tests here are of a list as a whole. Those of columns, quotes, row and fleet go through
// `parse` too, and share these helpers.
import ./helpers { date, header, spaces, span }
import ./task { Condition, Task }

pub fn rows(text: Str) -> List<Transmitter> { parse("{header}{text}", date("2027-02-01")) }

pub fn refusal(text: Str) -> Text {
  _ = parse(text, date("2027-02-01")) catch e {
    return e.problems.map(problem => "{problem.line}: {problem.message}").join("; ")
  }

  "accepted"
}

pub fn cells_of(line: Str) -> List<Text> { line.split(',').map(cell => copy cell) }

pub type CellAt = Int where 0 <= it < 7

// Moves the first `shift` columns to the end.
pub fn rotated(cells: [Text], shift: Size) -> List<Text> { cells[shift..] + cells[..shift] }

pub fn pick(chars: [Char], which: u8) -> Text { "{chars[Int(which) % chars.size]}" }

pub table Kind | cells: Str   | is_timed: Bool | has_condition: Bool {
  timed        | "7d,,5,"     | true           | false
  conditional  | ",,,worn"    | false          | true
  both         | "7d,,5,worn" | true           | true
}

test "a spreadsheet's export is read" {
  text = "\u{feff}Task;Site;Transmitter;Last done;Interval;Minutes;Condition\r\n;;;;;;\r\n"
    + "\"Fan; rear\";x;N;2027-01-01; 7 d ;5;\r\n"
  task = Task { name: "Fan; rear", interval: span("7d"), due: date("2027-01-08"), minutes: 5 }
  expect parse(text, date("2027-02-01")) == [Transmitter { name: "N", tasks: [task] }]
}

test "every bad row is named, up to the first broken one" {
  expect refusal("{header}N,,7d,,5,\nN,Fan,7d,,5,\nN,Pump,,,,\nN,\"Tube\n")
    == "2: the task has no name; 4: the task needs an interval or a condition; 5: a quote isn't closed"
}

table Piece | written: Str {
  word      | "hot"
  number    | "1,5"
  comma     | ", "
  semicolon | ";"
  tab       | "\t"
  bar       | "|"
  inches    | "19\""
}

fn prose(pieces: [Piece]) -> Text { "({pieces.map(piece => piece.written).join("")})" }

test "a good list is read the same, whatever its separator and its free text" (
  heading: List<Piece>,
  triggers: List<List<Piece>>,
  shift: CellAt,
) {
  var lines: List<List<Text>> = [
    ["Transmitter", "Task", "Interval", "Last done", "Minutes", "Condition", prose(heading)],
  ]
  var expected = List<Condition>()
  for i, trigger in triggers {
    lines.push(["N", "{i}", "7d", "", "5", prose(trigger), prose(trigger.reversed())])
    expected.push(Condition { task: "{i}", trigger: prose(trigger), has_interval: true })
  }

  var writer = csv.Writer.for_programs(each(',', ';', '\t', '|'))
  for cells in lines { writer.write_row(rotated(cells, shift)) }
  found = parse(writer.take_text(), date("2027-02-01"))
  expect found.flat_map(site => site.conditions) == expected
}

type Width = Int where 1 <= it <= 9

// Most of these look like white space, but none is.
table Mark    | written: Str | as_transmitter: BadRow {
  letter      | "x"          | :no_task
  null        | "\u{0}"      | :transmitter_mark
  non_joiner  | "\u{200c}"   | :transmitter_mark
  soft_hyphen | "\u{ad}"     | :no_transmitter
  zero_width  | "\u{200b}"   | :no_transmitter
  word_joiner | "\u{2060}"   | :no_transmitter
  byte_order  | "\u{feff}"   | :no_transmitter
}

type Shape =
  | good
  | wrapped
  | blank(Width, space: u8)
  | resized(Width)
  | one_mark(Width, at: u8, mark: Mark)
  | bad_minutes

fn Shape.cells(self, task: Str) -> List<Text> {
  match self {
    :good => ["N", task, "7d", "", "5", ""]
    :wrapped => ["N", task, "7d", "", "5", "hot\nor worn"]
    :bad_minutes => ["N", task, "7d", "", "0", ""]
    :blank(width, space) => List.filled_by(width, i => pick(spaces, space).repeat((i + space) % 3))
    :resized(width) => copy (Shape.good.cells(task) + ["", "", ""])[..width]
    :one_mark(width, at, mark) =>
      List.filled_by(width, i => if i == Int(at) % width { mark.written } else { " " })
  }
}

fn Shape.mistake(self) -> Text? {
  match self {
    :good | :wrapped | :blank(_, _) | :resized(6) => none
    :bad_minutes => BadRow.minutes.message
    :one_mark(6, at, mark) if at % 6 == 0 => mark.as_transmitter.message
    :one_mark(6, _, _) => BadRow.no_transmitter.message
    :resized(_) | :one_mark(_, _, _) => "a row has a different number of cells than the header"
  }
}

test "blank rows are skipped, and every other is read or named by its line" (shapes: List<Shape>) {
  separator: csv.Separator = each(',', ';', '\t', '|')
  ending = each(csv.LineEnding.all)
  var text = header.replace(",", "{Char(separator)}")
  var tasks = List<Text>(), mistakes = List<Text>()
  for i, shape in shapes {
    if shape.mistake() is some(message) {
      mistakes.push("{text.count("\n") + 1}: {message}")
    } else if shape is not :blank(_, _) {
      tasks.push("{i}")
    }

    var writer = csv.Writer.for_programs(separator, line_ending: ending)
    writer.write_row(shape.cells("{i}"))
    text.add(writer.take_text())
  }

  if mistakes.is_empty() {
    found = parse(text, date("2027-02-01"))
    expect found.flat_map(site => site.tasks).map(task => task.name) == tasks
  } else {
    expect refusal(text) == mistakes.join("; ")
  }
}
