// The report has no proof, so these compare it with the plans that it was made from.
import ./helpers { date, given_levels, span }
import ./interval { Interval }
import ./slots { VisitDay }
import ./task { Condition, Transmitter }

table Period | written: Str | days: F64 {
  week       | "1w"         | 7.0
  four_weeks | "28d"        | 28.0
  fifty_days | "50d"        | 50.0
  month      | "1m"         | 30.436875
  quarter    | "3m"         | 91.310625
  year       | "1y"         | 365.2425
}

table Due   | on: Str      | shown: Str             | is_late: Bool | days_left: Int {
  unknown   | ""           | "no record (overdue)"  | true          | 0
  yesterday | "2027-01-31" | "2027-01-31 (overdue)" | true          | 0
  today     | "2027-02-01" | "2027-02-01"           | false         | 0
  soon      | "2027-02-07" | "2027-02-07"           | false         | 6
  spring    | "2027-04-30" | "2027-04-30"           | false         | 88
}

type SmallMinutes = Int where 1 <= it <= 600
data Job { period: Period, due: Due, minutes: SmallMinutes }
data Site { jobs: List<Job>, conditions: List<Bool> } where jobs.size <= 5 and conditions.size <= 5
type Sites = List<Site> where it.size <= 4

fn Site.transmitter(self, name: Str) -> Transmitter {
  tasks = List.filled_by(@jobs.size, i => {
    job = @jobs[i]
    Task {
      name: "Task {i}",
      interval: span(job.period.written),
      due: Date.parse(job.due.on),
      minutes: job.minutes,
    }
  })

  conditions = List.filled_by(@conditions.size, i => Condition {
    task: "Part {i}",
    trigger: "worn {i}",
    has_interval: @conditions[i],
  })

  Transmitter { name, tasks, conditions }
}

fn converted(sites: [Site], terms: Terms) -> List<Conversion> {
  List.filled_by(sites.size, i => conversion.convert(sites[i].transmitter("Site {i}"), terms))
}

// Returns the lines under a title, with a bar between the cells of a table.
fn lines_under(title: Str, report: Str) -> List<Text> {
  var found = List<Text>(), is_inside = false
  for line in report.lines() {
    if line.is_empty() { continue }
    if not line.starts_with(" ") {
      is_inside = line.starts_with(title)
    } else if is_inside {
      found.push(
        line.split_text("  ").filter(cell => not cell.is_blank()).map(cell => cell.trim()).join("|")
      )
    }
  }

  found
}

test "each level, task and condition is shown under its own transmitter" (sites: Sites) {
  terms = Terms { start: date("2027-02-01"), max_levels: 3 }
  conversions = converted(sites, terms)
  report = text(conversions, terms)
  for number, site in sites {
    lines = lines_under("Site {number}", report)
    expect lines.count(line => line.starts_with("Part ")) == site.conditions.size
    for i, has_interval in site.conditions {
      expect lines.has(
        "Part {i}|worn {i}|{if has_interval { "by its interval only" } else { "no" }}"
      )
    }

    made = conversions[number].plan else continue
    (first, top) = (made.services[0], made.services.size)
    expect lines[0]
      == "Start on {first.first_date} with visit {first.first_visit} of {made.cycle_length} in the cycle."
    for level, service in made.services {
      expect lines.has("{level + 1}|{service.interval}|{service.first_date}|{service.first_visit}")
    }

    for i, job in site.jobs {
      level = made.placements[i].level
      (before, service) = (span(job.period.written), made.services[level])
      in_levels = if level + 1 == top { "{top}" } else { "{level + 1}-{top}" }
      own = lines.filter(line => line.starts_with("Task {i}|"))
      expect own[0] == "Task {i}|{in_levels}|{service.first_date}|{job.due.shown}"
      if service.interval == before {
        expect own.size == 1
      } else {
        expect own.size == 2 and own[1].starts_with("Task {i}|{before}|{service.interval}|")
      }
    }
  }
}

fn yearly_hours(minutes: Int, days_apart: F64) -> F64 {
  F64(minutes) / 60.0 * 365.2425 / days_apart
}

fn mean_days(interval: Interval) -> F64 {
  F64(interval.count) * if interval.unit is :months { 30.436875 } else { 1.0 }
}

// Returns the hours a year before and after, and the hours brought forward, as NOTES.md gives them.
fn model_hours(site: Site, made: Plan, terms: Terms) -> [F64; 3] {
  shortest = site.jobs.min_by(job => job.period.days) else panic("a plan has a task")
  var before = yearly_hours(terms.visit_minutes, shortest.period.days), early = 0.0
  var after = yearly_hours(terms.visit_minutes, mean_days(made.services[0].interval))
  for i, job in site.jobs {
    service = made.services[made.placements[i].level]
    days_early = job.due.days_left - time.days_between(terms.start, service.first_date)
    before += yearly_hours(job.minutes, job.period.days)
    after += yearly_hours(job.minutes, mean_days(service.interval))
    early += F64(job.minutes) / 60.0 * F64(days_early) / mean_days(service.interval)
  }

  soonest = site.jobs.map(job => job.due.days_left).min() else panic("a plan has a task")
  trip_early = soonest - time.days_between(terms.start, made.services[0].first_date)
  early += F64(terms.visit_minutes) / 60.0 * F64(trip_early) / mean_days(made.services[0].interval)
  [before, after, early]
}

// The figures are rounded to two places.
fn expect_hours(lines: [Text], hours: [F64; 3]) {
  [before, after, early] = hours
  labor = lines.filter(line => line.starts_with("Extra labor") or line.starts_with("Work brought"))
  shown = labor.join(" ").words().filter_map(word => word.trim_suffix(")").to_float())
  expect shown.size == 4
  for i, exact in [after - before, before, after, early] {
    expect (shown[i] - exact).abs() < 0.00501
  }
}

test "the labor and the totals agree with a plain model" (sites: Sites) {
  terms = Terms { start: date("2027-02-01"), max_levels: 3, visit_minutes: each(0, 90) }
  conversions = converted(sites, terms)
  report = text(conversions, terms)
  var total = [0.0; 3], shorter = 0
  for number, site in sites {
    made = conversions[number].plan else continue
    hours = model_hours(site, made, terms)
    expect_hours(lines_under("Site {number}", report), hours)
    for i in 0..3 { total[i] += hours[i] }
    shorter += made.placements.count(
      placed => made.services[placed.level].interval != placed.task.interval
    )
  }

  lines = lines_under("Total for {sites.size} transmitter", report)
  jobs = sites.flat_map(site => site.jobs)
  expect lines[0]
    == "Tasks planned: {jobs.size} ({jobs.count(job => job.due.is_late)} overdue, {shorter} shortened)"
  expect lines[1] == "Conditions that can't be expressed: {sites.sum(site => site.conditions.size)}"
  expect_hours(lines, total)
}

// Worked out by hand: the number of the largest level that fits each Period, or 0 if none does.
table Scheme | list: Str      | numbers: [Int; 6] {
  monthly    | "1m,3m,1y"     | [0, 0, 1, 1, 2, 3]
  quarterly  | "3m,6m,2y"     | [0, 0, 0, 0, 1, 2]
  weekly     | "1w,2w,4w,52w" | [1, 3, 3, 3, 3, 4]
  by_thirty  | "30d,90d,360d" | [0, 0, 1, 0, 1, 3]
}

fn Scheme.number_for(self, job: Job) -> Int { @numbers[Int(job.period)] }

fn Scheme.terms(self) -> Terms {
  Terms { start: date("2027-02-01"), max_levels: 4, visit_minutes: 90, given: given_levels(@list) }
}

test "on given levels, a task is shown in its level or as too frequent" (
  sites: Sites,
  scheme: Scheme,
) {
  report = text(converted(sites, scheme.terms()), scheme.terms())
  expect not report.contains("This counts days")
  for at, site in sites {
    lines = lines_under("Site {at}", report)
    numbers = site.jobs.map(job => scheme.number_for(job))
    for i, item in scheme.list.split(',').list() {
      shown = lines.filter(line => line.starts_with("{i + 1}|"))
      expect shown.size == if numbers.has(i + 1) { 1 } else { 0 }
      expect shown.all(line => line.starts_with("{i + 1}|{span(item)}|"))
    }

    top = numbers.max() else continue
    expect (lines[0] == "No plan, since no task fits a level.") == (top == 0)
    var left_out = List<Text>()
    for i, job in site.jobs {
      own = lines.filter(line => line.starts_with("Task {i}|"))
      if numbers[i] == 0 {
        expect own.size == 1
        expect own[0].starts_with("Task {i}|{span(job.period.written)}|{job.due.shown}|")
        shown = own[0].cut_last('|').1?.to_float() else panic("the hours are a number")
        expect (shown - yearly_hours(job.minutes, job.period.days)).abs() < 0.00501
        left_out.push(own[0])
      } else {
        in_levels = if numbers[i] == top { "{top}" } else { "{numbers[i]}-{top}" }
        expect own[0].starts_with("Task {i}|{in_levels}|")
      }
    }

    heading = lines.find_where(line => line.starts_with("Too frequent"))
    listed = lines[heading else lines.size..].filter(line => line.starts_with("Task "))
    expect listed == left_out and (heading is none) == left_out.is_empty()
  }
}

test "tasks that fit no level are counted apart, and cost nothing" (sites: Sites, scheme: Scheme) {
  terms = scheme.terms()
  report = text(converted(sites, terms), terms)
  kept =
    sites.map(site => Site { ..site, jobs: site.jobs.filter(job => scheme.number_for(job) > 0) })
  var total = [0.0; 3]
  for at, without in converted(kept, terms) {
    made = without.plan else continue
    hours = model_hours(kept[at], made, terms)
    expect_hours(lines_under("Site {at}", report), hours)
    for i in 0..3 { total[i] += hours[i] }
  }

  lines = lines_under("Total for", report)
  jobs = kept.flat_map(site => site.jobs)
  expect lines[0].starts_with(
    "Tasks planned: {jobs.size} ({jobs.count(job => job.due.is_late)} overdue"
  )
  expect lines[1] == "Too frequent for any level: {sites.sum(site => site.jobs.size) - jobs.size}"
  expect_hours(lines, total)
}

table Piece      | typed: Str | shown: Str {
  letter         | "a"        | "a"
  wide           | "塔"       | "塔"
  space          | " "        | " "
  no_break       | "\u{a0}"   | "\u{a0}"
  tab            | "\t"       | " "
  lf             | "\n"       | " "
  cr             | "\r"       | " "
  crlf           | "\r\n"     | " "
  escape         | "\u{1b}"   | "\u{fffd}"
  form_feed      | "\u{c}"    | "\u{fffd}"
  next_line      | "\u{85}"   | "\u{fffd}"
  line_separator | "\u{2028}" | "\u{fffd}"
}

// The words go in every place that a report has for a name or a condition.
fn report_with(words: Str) -> Text {
  tasks = ["30d", "50d"].map(interval => Task {
    name: "({words}) {interval}",
    interval: span(interval),
    due: none,
    minutes: 5,
  })

  conditions = [Condition { task: "({words})", trigger: "({words})", has_interval: false }]
  terms = Terms { start: date("2027-02-01"), max_levels: 1 }
  text([conversion.convert(Transmitter { name: "({words})", tasks, conditions }, terms)], terms)
}

test "tabs and line breaks show as spaces, with the columns in line" (pieces: List<Piece>) {
  var typed = "", shown = ""
  for piece in pieces {
    finishes_a_crlf = piece is :lf and typed.ends_with("\r")
    if not finishes_a_crlf { shown.add(piece.shown) }
    typed.add(piece.typed)
  }

  report = report_with(typed)
  expect report == report_with(shown)
  expect report.count("({shown})") == 6
}

test "a visit day keeps the yearly labor, and a plan that can't keep to it says why" (
  sites: Sites,
  day: VisitDay,
) {
  without = each(
    Terms { start: date("2027-02-01"), max_levels: 3, visit_minutes: 90 },
    Scheme.monthly.terms(),
  )
  terms = Terms { ..without, visit_day: day }
  conversions = converted(sites, terms)
  (report, usual) = (text(conversions, terms), text(converted(sites, without), without))
  for at, site in sites {
    made = conversions[at].plan else continue
    (lines, usual_lines) = (lines_under("Site {at}", report), lines_under("Site {at}", usual))
    expect lines.filter(line => line.starts_with("Extra labor"))
      == usual_lines.filter(line => line.starts_with("Extra labor"))

    planned = site.jobs.filter(job => terms.given is none or Scheme.monthly.number_for(job) > 0)
    expect_hours(lines, model_hours(Site { ..site, jobs: planned }, made, terms))

    // The start is on the 1st, so the first visit day is `day - 1` days away.
    is_missed =
      made.services[0].interval.unit is :months and planned.any(job => job.due.days_left < day - 1)
    expect lines.any(line => line.starts_with("These visits aren't on day {day} ")) == is_missed
  }
}
