// Which rows share a transmitter, however their names are typed.
import unicode
import ./helpers { header, invisibles, spaces }
import ./row { BadRow }
import ./task_list { Kind, pick, refusal, rows }

test "rows are grouped by transmitter, however its name is typed" {
  found = rows("Süd,Fan,7d,,5,\nEast,Fan,7d,,5,\n SÜD ,Pump,7d,2027-02-01,5,\n")
  expect found.map(each => "{each.name} {each.tasks.size}") == ["Süd 2", "East 1"]
}

type Site = north | south | east

test "no row is lost or given to another transmitter" (samples: List<(Site, Kind)>) {
  var text = ""
  for i, (site, kind) in samples { text.add("{site.name},{i},{kind.cells}\n") }

  found = rows(text)
  for i, (site, kind) in samples {
    timed_at = found.filter(each => each.tasks.any(task => task.name == "{i}"))
    noted_at = found.filter(each => each.conditions.any(condition => condition.task == "{i}"))
    expect timed_at.map(each => each.name).join(",") == if kind.is_timed { site.name } else { "" }
    expect noted_at.map(each => each.name).join(",")
      == if kind.has_condition { site.name } else { "" }
  }
}

// No two of these are the same name.
table Meant | written: Str {
  spaced    | "TX 1"
  joined    | "TX1"
  dashed    | "TX-1"
  shifted   | "T X1"
  accented  | "TU\u{308} 1"
  nothing   | ""
}

// The ways to type a name differently without changing it.
type Slip =
  | lower_case
  | composed
  | invisible(at: u8, which: u8)
  | other_space(which: u8)
  | longer_space(which: u8)
  | padded(which: u8)

data Typed { meant: Meant, slips: List<Slip> } where slips.size <= 6

fn Typed.spelling(self) -> Text {
  var name: Text = @meant.written
  for slip in @slips {
    name = match slip {
      :lower_case => unicode.lower(name)
      :composed => unicode.nfc(name)
      :invisible(at, which) => {
        var parts = name.char_list().map(c => "{c}")
        parts.insert(Int(at) % (parts.size + 1), pick(invisibles, which))
        parts.join("")
      }
      :other_space(which) => name.replace(" ", pick(spaces, which))
      :longer_space(which) => name.replace(" ", " {pick(spaces, which)}")
      :padded(which) => "{pick(spaces, which)}{name}{pick(spaces, which)}"
    }
  }

  name
}

test "rows share a transmitter just when they mean the same name" (names: List<Typed>) {
  named = names.filter(name => name.meant is not :nothing)
  var text = "", expected = Map<Meant, (Text, List<Text>)>()
  for i, name in named {
    text.add("\"{name.spelling()}\",{i},7d,,5,\n")
    expected.get_or_insert(name.meant, (unicode.trim(name.spelling()), [])).1.push("{i}")
  }

  expect rows(text).map(site => (site.name, site.tasks.map(task => task.name))) == expected.values()
}

test "how a name is typed never changes whether it's empty or a repeat" (site: Typed, task: Typed) {
  text = "{header}TX 1,TX 1,7d,,5,\n\"{site.spelling()}\",\"{task.spelling()}\",7d,,5,\n"
  expect refusal(text) == match (site.meant, task.meant) {
    (:nothing, _) => "3: {BadRow.no_transmitter.message}"
    (_, :nothing) => "3: {BadRow.no_task.message}"
    (:spaced, :spaced) => "3: {BadRow.repeated.message}"
    else => "accepted"
  }
}
