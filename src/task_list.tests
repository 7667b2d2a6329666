import unicode
import ./columns { Column }
import ./helpers { date, header, invisibles, spaces, span }
import ./task { Condition, Task }

fn rows(text: Str) -> List<Transmitter> { parse("{header}{text}", date("2027-02-01")) }

fn refusal(text: Str) -> Text {
  _ = parse(text, date("2027-02-01")) catch e {
    return e.problems.map(problem => "{problem.line}: {problem.message}").join("; ")
  }

  "accepted"
}

test "a task has an interval, a condition or both" {
  [north] = rows("N,Filter,1 month,2026-12-31,20,clogged\nN,Tube,,,,low emission\nN,Fan,2w,,5,\n")
    else panic("one transmitter")
  expect north.tasks == [
    Task { name: "Filter", interval: span("1m"), due: date("2027-01-31"), minutes: 20 },
    Task { name: "Fan", interval: span("14d"), due: none, minutes: 5 },
  ]
  expect north.conditions == [
    Condition { task: "Filter", trigger: "clogged", has_interval: true },
    Condition { task: "Tube", trigger: "low emission", has_interval: false },
  ]
}

test "rows are grouped by transmitter, however its name is typed" {
  found = rows("Süd,Fan,7d,,5,\nEast,Fan,7d,,5,\n SÜD ,Pump,7d,2027-02-01,5,\n")
  expect found.map(each => "{each.name} {each.tasks.size}") == ["Süd 2", "East 1"]
}

test "a spreadsheet's export is read" {
  text = "\u{feff}Task;Site;Transmitter;Last done;Interval;Minutes;Condition\r\n;;;;;;\r\n"
    + "\"Fan; rear\";x;N;2027-01-01; 7 d ;5;\r\n"
  task = Task { name: "Fan; rear", interval: span("7d"), due: date("2027-01-08"), minutes: 5 }
  expect parse(text, date("2027-02-01")) == [Transmitter { name: "N", tasks: [task] }]
}

test "each separator is recognized" {
  text = "{header}N,Fan,7d,2027-01-01,5,noisy\n"
  expect parse(text.replace(",", each(";", "\t", "|")), date("2027-02-01"))
    == parse(text, date("2027-02-01"))
}

test "each of the six columns is refused if it's repeated" {
  name = each(Column.all).name
  heading: Text = each("{name}", " {name.upper_ascii().replace("_", " ")} ")
  expect refusal(each("{heading},{header}", "{header.trim()},x,{heading},x,{heading}\n"))
    == "1: the header repeats {name}"
}

test "every repeated or missing column is named, on the header's line" {
  expect refusal("\ntransmitter,task,Task,minutes,last_done,minutes,condition\nN,,,,,,\n")
    == "2: the header repeats task, minutes; 2: the header lacks interval"
}

table Ignored | heading: Str {
  notes       | "Notes"
  loud_notes  | " NOTES "
  spaced      | "Checked by"
  underscored | "checked_by"
  near_miss   | "tasks"
  untitled    | ""
}

test "ignored columns change nothing, whatever their headings and places" (
  extras: List<(Ignored, u8)>,
) {
  plain = "{header}N,Fan,7d,2027-01-01,5,noisy\n{each("S,Tube,,,,worn", "S,Pump,soon,,5,")}"
  var lines = plain.lines().map(line => cells_of(line))
  for (ignored, at) in extras {
    for i, edit cells in lines {
      cells.insert(Int(at) % (cells.size + 1), if i == 0 { ignored.heading } else { "1y" })
    }
  }

  text = lines.map(cells => cells.join(",")).join("\n")
  expect refusal(text) == refusal(plain)
  if refusal(plain) == "accepted" {
    expect parse(text, date("2027-02-01")) == parse(plain, date("2027-02-01"))
  }
}

table example_of(bad: BadRow) -> Str {
  :wrong_length     => "N,Pump,7d,,5"
  :stray_quote      => "N,Pump,7d,,5,\"\nN,Belt,7d,,5,\""
  :no_transmitter   => " ,Pump,7d,,5,"
  :no_task          => "N,,7d,,5,"
  :transmitter_mark => "'',Pump,7d,,5,"
  :task_mark        => "N,-,,,,noisy"
  :repeated         => "n,FAN,,,,noisy"
  :no_trigger       => "N,Pump,,2027-01-01,5,"
  :interval         => "N,Pump,2000 hours,,5,noisy"
  :minutes          => "N,Pump,7d,,0,"
  :last_done        => "N,Pump,7d,2026-02-30,5,"
  :done_after_start => "N,Pump,7d,2027-02-02,5,"
  :due_too_late     => "N,Pump,8000y,2027-01-01,5,"
}

test "each kind of bad row is refused, with its line" {
  bad = each(BadRow.all)
  expect refusal("{header}N,Fan,7d,,5,\n{example_of(bad)}\n") == "3: {bad.message}"
}

test "a row with several mistakes is refused for the first" {
  cases: List<(Str, BadRow)> = [
    (",,soon,never,0,\"\n,,,,,,\",", :wrong_length),
    (",,soon,never,0,\"\n,,,,,\"", :stray_quote),
    (",,soon,never,0,", :no_transmitter),
    ("-,,soon,never,0,", :transmitter_mark),
    ("N,,soon,never,0,", :no_task),
    ("N,-,,never,0,", :task_mark),
    ("N,Fan,,never,0,", :repeated),
    ("N,Fan,soon,never,0,", :repeated),
    ("N,Pump,,never,0,", :no_trigger),
    ("N,Pump,soon,never,0,", :interval),
    ("N,Pump,7d,never,0,", :minutes),
    ("N,Pump,8000y,2027-02-02,5,", :done_after_start),
  ]

  for (line, first) in cases {
    expect refusal("{header}N,Fan,7d,,5,\n{line}\n") == "3: {first.message}"
  }
}

test "every bad row is named, up to the first broken one" {
  expect refusal("{header}N,,7d,,5,\nN,Fan,7d,,5,\nN,Pump,,,,\nN,\"Tube\n")
    == "2: the task has no name; 4: the task needs an interval or a condition; 5: a quote isn't closed"
}

test "a misspelled column isn't taken for an empty one" {
  expect refusal("transmitter,task,interval,done,minutes,conditon\n")
    == "1: the header lacks last_done, condition"
  expect refusal(each("", "\n\n")).starts_with("1: the header lacks transmitter, task,")
}

type Site = north | south | east

table Kind    | cells: Str   | is_timed: Bool | has_condition: Bool {
  timed       | "7d,,5,"     | true           | false
  conditional | ",,,worn"    | false          | true
  both        | "7d,,5,worn" | true           | true
}

test "no row is lost or given to another transmitter" (samples: List<(Site, Kind)>) {
  var text = ""
  for i, (site, kind) in samples { text.add("{site.name},{i},{kind.cells}\n") }

  found = rows(text)
  for i, (site, kind) in samples {
    timed_at = found.filter(each => each.tasks.any(task => task.name == "{i}"))
    noted_at = found.filter(each => each.conditions.any(condition => condition.task == "{i}"))
    expect timed_at.map(each => each.name).join(",") == if kind.is_timed { site.name } else { "" }
    expect noted_at.map(each => each.name).join(",")
      == if kind.has_condition { site.name } else { "" }
  }
}

test "a task's name is repeated however its letters are typed" {
  expect refusal("{header}N,Lüfter,7d,,5,\nN,{each("LÜFTER", "Lu\u{308}fter")},7d,,5,\n")
    == "3: {BadRow.repeated.message}"
}

test "a refused row's name still counts against a later one" {
  expect refusal("{header}N,Fan,soon,,5,\nN,Fan,7d,,5,\n")
    == "2: {BadRow.interval.message}; 3: {BadRow.repeated.message}"
}

test "two stray quotes don't hide the rows between them" {
  hidden = each(
    "N,Pump,7d,,5,\"\nN,Belt,7d,,5,\"\n",  // ditto marks
    "N,Pump,7d,,5,\"hot, noisy\nN,Mast,1y,,5,\nN,Belt,7d,,5,slack over 1\"\n",
    "N,Pump,7d,,5,\"noisy\r\nN,Belt,7d,,5,\r\n\"\r\n",
    "\",Pump,7d,,5,\n\",Belt,7d,,5,\n",
    "N,\"Pump,7d,,5,\nN,Rack 19\",1y,,5,\n",
  )
  expect refusal("{header}N,Fan,7d,,5,noisy\n{hidden}") == "3: {BadRow.stray_quote.message}"
}

test "wherever quotes stray in whole rows, a list is refused or has all its tasks" {
  (shift, separator) = (each(0..7), each(",", "\t"))
  lines = [
    "transmitter,task,interval,last_done,minutes,condition,notes",
    "N,Fan,7d,2027-01-01,5,noisy,",
    "N,Tube,,,,worn,spare",
    "S,Pump,1m,,5,,",
    "S,Mast,1y,2027-01-01,5,,tall",
  ].map(line => rotated(cells_of(line), shift))

  for opened in 0..35 {
    for closed in 0..35 {
      var damaged = copy lines
      damaged[opened / 7][opened % 7].insert(0, "\"")
      damaged[closed / 7][closed % 7].add("\"")
      text = damaged.map(cells => cells.join(separator)).join("\n")
      found = parse(text, date("2027-02-01")) catch _ { continue }
      expect found.sum(site => site.tasks.size) == 3
      expect found.sum(site => site.conditions.size) == 2
    }
  }
}

test "wherever ditto marks stand, a list is refused or has all its tasks" {
  shift = each(0..8)
  lines = [
    "transmitter,task,interval,last_done,minutes,condition,notes,crew",
    "N,Fan,7d,,5,noisy,spare,day",
    "N,Tube,1y,,5,,,night",
    "S,Pump,1m,,5,,spare,",
    "S,Mast,1y,,5,,,",
  ].map(line => cells_of(line))

  // Each bit of `marks` is one of the last three cells of a row.
  for marks in 0..4096 {
    var marked = copy lines
    for bit in 0..12 {
      if ((marks >> bit) & 1) == 1 { marked[1 + bit / 3][5 + bit % 3] = "\"" }
    }

    text = marked.map(cells => rotated(cells, shift).join(",")).join("\n")
    found = parse(text, date("2027-02-01")) catch _ { continue }
    expect found.map(site => site.tasks.size) == [2, 2]
  }
}

fn cells_of(line: Str) -> List<Text> { line.split(',').map(cell => copy cell) }

// Moves the first `shift` columns to the end.
fn rotated(cells: [Text], shift: Size) -> List<Text> { cells[shift..] + cells[..shift] }

type SeparatorCount = Int where 0 <= it <= 8

// Free text, by how many separators each of its lines has.
data Wrapped { lines: List<SeparatorCount> } where lines.size <= 3

fn Wrapped.text(self, separator: csv.Separator, ending: Str) -> Text {
  @lines.map(count => "6\"{Char(separator)}".repeat(count)).join(ending)
}

fn as_csv(cells: [Text], shift: CellAt, separator: csv.Separator) -> Text {
  var writer = csv.Writer.for_programs(separator)
  writer.write_row(rotated(cells, shift))
  writer.take_text()
}

// This goes by the file's own lines, as README.md does, and knows nothing of quotes or cells.
fn count_full_lines(written: Str, separator: csv.Separator, width: Int) -> Int {
  written.lines().count(line => line.count("{Char(separator)}") + 1 >= width)
}

test "a wrapped row is refused just when two of its lines are full width" (
  texts: [Wrapped; 4],
  shift: CellAt,
) {
  separator: csv.Separator = each(',', ';', '\t', '|')
  ending = each("\n", "\r\n")
  [site, task, trigger, note] =
    texts.map(wrapped => wrapped.text(separator, ending)) else panic("four texts")
  written = as_csv(["N{site}", "Fan{task}", "7d", "", "5", trigger, note], shift, separator)
  text = as_csv(cells_of("{header.trim()},notes"), shift, separator) + written
  is_joined = count_full_lines(written, separator, 7) >= 2
  expect refusal(text) == if is_joined { "2: {BadRow.stray_quote.message}" } else { "accepted" }
}

test "a wrapped header is refused just when two of its lines are full width" (
  texts: [Wrapped; 2],
  shift: CellAt,
) {
  separator: csv.Separator = each(',', ';', '\t', '|')
  [notes, crew] = texts.map(wrapped => wrapped.text(separator, "\n")) else panic("two texts")
  written = as_csv(["notes{notes}"] + cells_of(header.trim()) + ["crew{crew}"], shift, separator)
  text = written + as_csv(cells_of("spare,N,Fan,7d,,5,,day"), shift, separator)
  is_joined = count_full_lines(written, separator, 8) >= 2
  expect refusal(text) == if is_joined { "1: {BadRow.stray_quote.message}" } else { "accepted" }
}

test "a blank row is skipped even if two of its lines are full width" {
  expect refusal("{header},,\"\t\t\t\n\t\t\",,,\nN,Fan,7d,,5,\n".replace(",", "\t")) == "accepted"
}

test "a cell may have several lines, or many separators" {
  trigger = each("hot, noisy\nor slow, or worn", "a\r\n\r\nb", "a,b,c,d,e,f,g", "a,b,c,d,e,f,g\nh")
  expect rows("N,Fan,,,,\"{trigger}\"\n")[0].conditions
    == [Condition { task: "Fan", trigger, has_interval: false }]
}

test "a wrapped row is accepted if only its last line is full width" {
  expect refusal("{header.trim()},parts\nN,Fan,,,,\"hot\nor worn\",\"a,b,c,d,e,f,g\"\n")
    == "accepted"
}

test "a heading may have several lines, unless it has taken in every row" {
  expect refusal("{header.trim()},\"part\nnumber\"\nN,Fan,7d,,5,,F1\n") == "accepted"
  expect refusal("{header.trim()},\"notes\nN,Rack 19\",7d,,5,,\n")
    == "1: {BadRow.stray_quote.message}"
}

test "a bad or broken row counts as a row under a wrapped heading, and a blank one doesn't" {
  wrapped = "{header.trim()},\"part\nnumber\"\n , ,\n"
  expect refusal(wrapped) == "1: {BadRow.stray_quote.message}"
  expect refusal("{wrapped}N,Fan\n") == "4: {BadRow.wrong_length.message}"
  expect refusal("{wrapped}N,\"Fan\n") == "4: a quote isn't closed"
}

test "a header that hides rows is named once, unless it lacks a column" {
  joined = "{header.trim()},\"notes\nN,Fan,7d,,5,,6\"\n"
  named = "1: {BadRow.stray_quote.message}"
  expect refusal(joined) == named
  expect refusal("{joined}N,,7d,,5,,\n") == "{named}; 3: {BadRow.no_task.message}"
  expect refusal("{joined}N,\"Pump\n") == "{named}; 3: a quote isn't closed"
  expect refusal(joined.replace("minutes", "hours")) == "1: the header lacks minutes"
}

test "commas in a heading or a cell aren't taken for the separator" {
  (heading, note) = each(
    ("Parts (fan, belt, filter, tube, fuse, pump, hose, other)", "fan, belt"),
    ("Notes", "\"1,5 bar\t19\"\"\n19\"\"\t1,5 bar\n19\"\"\thot\""),
  )
  text = "transmitter;task;interval;last_done;minutes;condition;{heading}\nN;Fan;7d;;5;;{note}\n"
  expect refusal(text) == "accepted"
}

type CellAt = Int where 0 <= it < 7

table Piece | written: Str {
  word      | "hot"
  number    | "1,5"
  comma     | ", "
  semicolon | ";"
  tab       | "\t"
  bar       | "|"
  inches    | "19\""
}

fn prose(pieces: [Piece]) -> Text { "({pieces.map(piece => piece.written).join("")})" }

test "a good list is read the same, whatever its separator and its free text" (
  heading: List<Piece>,
  triggers: List<List<Piece>>,
  shift: CellAt,
) {
  var lines: List<List<Text>> = [
    ["Transmitter", "Task", "Interval", "Last done", "Minutes", "Condition", prose(heading)],
  ]
  var expected = List<Condition>()
  for i, trigger in triggers {
    lines.push(["N", "{i}", "7d", "", "5", prose(trigger), prose(trigger.reversed())])
    expected.push(Condition { task: "{i}", trigger: prose(trigger), has_interval: true })
  }

  var writer = csv.Writer.for_programs(each(',', ';', '\t', '|'))
  for cells in lines { writer.write_row(rotated(cells, shift)) }
  found = parse(writer.take_text(), date("2027-02-01"))
  expect found.flat_map(site => site.conditions) == expected
}

test "a missing column is named, whatever the separator" {
  text = "transmitter,task,interval,last_done,minutes\n".replace(",", each(";", "\t", "|"))
  expect refusal(text) == "1: the header lacks condition"
}

// No two of these are the same name.
table Meant | written: Str {
  spaced    | "TX 1"
  joined    | "TX1"
  dashed    | "TX-1"
  shifted   | "T X1"
  accented  | "TU\u{308} 1"
  nothing   | ""
}

// The ways to type a name differently without changing it.
type Slip =
  | lower_case
  | composed
  | invisible(at: u8, which: u8)
  | other_space(which: u8)
  | longer_space(which: u8)
  | padded(which: u8)

data Typed { meant: Meant, slips: List<Slip> } where slips.size <= 6

fn pick(chars: [Char], which: u8) -> Text { "{chars[Int(which) % chars.size]}" }

fn Typed.spelling(self) -> Text {
  var name: Text = @meant.written
  for slip in @slips {
    name = match slip {
      :lower_case => unicode.lower(name)
      :composed => unicode.nfc(name)
      :invisible(at, which) => {
        var parts = name.char_list().map(c => "{c}")
        parts.insert(Int(at) % (parts.size + 1), pick(invisibles, which))
        parts.join("")
      }
      :other_space(which) => name.replace(" ", pick(spaces, which))
      :longer_space(which) => name.replace(" ", " {pick(spaces, which)}")
      :padded(which) => "{pick(spaces, which)}{name}{pick(spaces, which)}"
    }
  }

  name
}

test "rows share a transmitter just when they mean the same name" (names: List<Typed>) {
  named = names.filter(name => name.meant is not :nothing)
  var text = "", expected = Map<Meant, (Text, List<Text>)>()
  for i, name in named {
    text.add("\"{name.spelling()}\",{i},7d,,5,\n")
    expected.get_or_insert(name.meant, (unicode.trim(name.spelling()), [])).1.push("{i}")
  }

  expect rows(text).map(site => (site.name, site.tasks.map(task => task.name))) == expected.values()
}

test "how a name is typed never changes whether it's empty or a repeat" (site: Typed, task: Typed) {
  text = "{header}TX 1,TX 1,7d,,5,\n\"{site.spelling()}\",\"{task.spelling()}\",7d,,5,\n"
  expect refusal(text) == match (site.meant, task.meant) {
    (:nothing, _) => "3: {BadRow.no_transmitter.message}"
    (_, :nothing) => "3: {BadRow.no_task.message}"
    (:spaced, :spaced) => "3: {BadRow.repeated.message}"
    else => "accepted"
  }
}

test "a name needs a letter or a digit, whatever kind of task it's on" {
  kind = each(Kind.all)
  for name in ["\"\"\"\"", "''", "\u{3003}", "-", " - \u{200b}", "\u{345}"] {
    expect refusal("{header}{name},Fan,{kind.cells}\nN,{name},{kind.cells}\n")
      == "2: {BadRow.transmitter_mark.message}; 3: {BadRow.task_mark.message}"
  }

  for name in ["7", "東京", "-48V", "ditto", "n/a"] {
    expect refusal("{header}{name},{name},{kind.cells}\n") == "accepted"
  }
}

test "a row of one mark is refused for its transmitter, before its missing task" {
  expect refusal("{header}\u{200c},,,,,\n") == "2: {BadRow.transmitter_mark.message}"
}

test "a condition needs a letter or a digit only if its task has no interval" {
  trigger = each("-", "—", "''", "\u{3003}", "? ?", "\u{200b}")
  expect refusal("{header}N,Fan,,,,{trigger}\n") == "2: {BadRow.no_trigger.message}"
  expect rows("N,Fan,7d,,5,{trigger}\nN,Tube,,,,{trigger}熱\n")[0].conditions == [
    Condition { task: "Fan", trigger, has_interval: true },
    Condition { task: "Tube", trigger: "{trigger}熱", has_interval: false },
  ]
}

type Width = Int where 1 <= it <= 9

// Most of these look like white space, but none is.
table Mark    | written: Str | as_transmitter: BadRow {
  letter      | "x"          | :no_task
  null        | "\u{0}"      | :transmitter_mark
  non_joiner  | "\u{200c}"   | :transmitter_mark
  soft_hyphen | "\u{ad}"     | :no_transmitter
  zero_width  | "\u{200b}"   | :no_transmitter
  word_joiner | "\u{2060}"   | :no_transmitter
  byte_order  | "\u{feff}"   | :no_transmitter
}

type Shape =
  | good
  | wrapped
  | blank(Width, space: u8)
  | resized(Width)
  | one_mark(Width, at: u8, mark: Mark)
  | bad_minutes

fn Shape.cells(self, task: Str) -> List<Text> {
  match self {
    :good => ["N", task, "7d", "", "5", ""]
    :wrapped => ["N", task, "7d", "", "5", "hot\nor worn"]
    :bad_minutes => ["N", task, "7d", "", "0", ""]
    :blank(width, space) => List.filled_by(width, i => pick(spaces, space).repeat((i + space) % 3))
    :resized(width) => copy (Shape.good.cells(task) + ["", "", ""])[..width]
    :one_mark(width, at, mark) =>
      List.filled_by(width, i => if i == Int(at) % width { mark.written } else { " " })
  }
}

fn Shape.mistake(self) -> Text? {
  match self {
    :good | :wrapped | :blank(_, _) | :resized(6) => none
    :bad_minutes => BadRow.minutes.message
    :one_mark(6, at, mark) if at % 6 == 0 => mark.as_transmitter.message
    :one_mark(6, _, _) => BadRow.no_transmitter.message
    :resized(_) | :one_mark(_, _, _) => "a row has a different number of cells than the header"
  }
}

test "blank rows are skipped, and every other is read or named by its line" (shapes: List<Shape>) {
  separator: csv.Separator = each(',', ';', '\t', '|')
  ending = each(csv.LineEnding.all)
  var text = header.replace(",", "{Char(separator)}")
  var tasks = List<Text>(), mistakes = List<Text>()
  for i, shape in shapes {
    if shape.mistake() is some(message) {
      mistakes.push("{text.count("\n") + 1}: {message}")
    } else if shape is not :blank(_, _) {
      tasks.push("{i}")
    }

    var writer = csv.Writer.for_programs(separator, line_ending: ending)
    writer.write_row(shape.cells("{i}"))
    text.add(writer.take_text())
  }

  if mistakes.is_empty() {
    found = parse(text, date("2027-02-01"))
    expect found.flat_map(site => site.tasks).map(task => task.name) == tasks
  } else {
    expect refusal(text) == mistakes.join("; ")
  }
}
