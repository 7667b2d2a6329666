// Which rows are good, and what each bad one is refused for.
import ./helpers { date, header, span }
import ./task_list { Kind, refusal, rows }

test "a task has an interval, a condition or both" {
  [north] = rows("N,Filter,1 month,2026-12-31,20,clogged\nN,Tube,,,,low emission\nN,Fan,2w,,5,\n")
    else panic("one transmitter")
  expect north.tasks == [
    Task { name: "Filter", interval: span("1m"), due: date("2027-01-31"), minutes: 20 },
    Task { name: "Fan", interval: span("14d"), due: none, minutes: 5 },
  ]
  expect north.conditions == [
    Condition { task: "Filter", trigger: "clogged", has_interval: true },
    Condition { task: "Tube", trigger: "low emission", has_interval: false },
  ]
}

table example_of(bad: BadRow) -> Str {
  :wrong_length     => "N,Pump,7d,,5"
  :stray_quote      => "N,Pump,7d,,5,\"\nN,Belt,7d,,5,\""
  :no_transmitter   => " ,Pump,7d,,5,"
  :no_task          => "N,,7d,,5,"
  :transmitter_mark => "'',Pump,7d,,5,"
  :task_mark        => "N,-,,,,noisy"
  :repeated         => "n,FAN,,,,noisy"
  :no_trigger       => "N,Pump,,2027-01-01,5,"
  :interval         => "N,Pump,2000 hours,,5,noisy"
  :minutes          => "N,Pump,7d,,0,"
  :last_done        => "N,Pump,7d,2026-02-30,5,"
  :done_after_start => "N,Pump,7d,2027-02-02,5,"
  :due_too_late     => "N,Pump,8000y,2027-01-01,5,"
}

test "each kind of bad row is refused, with its line" {
  bad = each(BadRow.all)
  expect refusal("{header}N,Fan,7d,,5,\n{example_of(bad)}\n") == "3: {bad.message}"
}

test "a row with several mistakes is refused for the first" {
  cases: List<(Str, BadRow)> = [
    (",,soon,never,0,\"\n,,,,,,\",", :wrong_length),
    (",,soon,never,0,\"\n,,,,,\"", :stray_quote),
    (",,soon,never,0,", :no_transmitter),
    ("-,,soon,never,0,", :transmitter_mark),
    ("N,,soon,never,0,", :no_task),
    ("N,-,,never,0,", :task_mark),
    ("N,Fan,,never,0,", :repeated),
    ("N,Fan,soon,never,0,", :repeated),
    ("N,Pump,,never,0,", :no_trigger),
    ("N,Pump,soon,never,0,", :interval),
    ("N,Pump,7d,never,0,", :minutes),
    ("N,Pump,8000y,2027-02-02,5,", :done_after_start),
  ]

  for (line, first) in cases {
    expect refusal("{header}N,Fan,7d,,5,\n{line}\n") == "3: {first.message}"
  }
}

test "a name needs a letter or a digit, whatever kind of task it's on" {
  kind = each(Kind.all)
  for name in ["\"\"\"\"", "''", "\u{3003}", "-", " - \u{200b}", "\u{345}"] {
    expect refusal("{header}{name},Fan,{kind.cells}\nN,{name},{kind.cells}\n")
      == "2: {BadRow.transmitter_mark.message}; 3: {BadRow.task_mark.message}"
  }

  for name in ["7", "東京", "-48V", "ditto", "n/a"] {
    expect refusal("{header}{name},{name},{kind.cells}\n") == "accepted"
  }
}

test "a row of one mark is refused for its transmitter, before its missing task" {
  expect refusal("{header}\u{200c},,,,,\n") == "2: {BadRow.transmitter_mark.message}"
}

test "a task's name is repeated however its letters are typed" {
  expect refusal("{header}N,Lüfter,7d,,5,\nN,{each("LÜFTER", "Lu\u{308}fter")},7d,,5,\n")
    == "3: {BadRow.repeated.message}"
}

test "a refused row's name still counts against a later one" {
  expect refusal("{header}N,Fan,soon,,5,\nN,Fan,7d,,5,\n")
    == "2: {BadRow.interval.message}; 3: {BadRow.repeated.message}"
}

test "a condition needs a letter or a digit only if its task has no interval" {
  trigger = each("-", "—", "''", "\u{3003}", "? ?", "\u{200b}")
  expect refusal("{header}N,Fan,,,,{trigger}\n") == "2: {BadRow.no_trigger.message}"
  expect rows("N,Fan,7d,,5,{trigger}\nN,Tube,,,,{trigger}熱\n")[0].conditions == [
    Condition { task: "Fan", trigger, has_interval: true },
    Condition { task: "Tube", trigger: "{trigger}熱", has_interval: false },
  ]
}
