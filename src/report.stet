// Writes the plans, and what they cost, for an engineer to read.
import printf
import time { Date }
import unicode
import ./conversion { Conversion }
import ./labor { Labor, hours_a_year, plan_labor, task_labor }
import ./plan { Placement, Plan, Terms }
import ./task { Task }

pub fn text(conversions: [Conversion], terms: Terms) -> Text {
  sections = conversions.map(converted => transmitter_section(converted, terms))
  (sections + [summary(conversions, terms)]).join("\n")
}

fn transmitter_section(converted: Conversion, terms: Terms) -> Text {
  var parts = if converted.plan is some(made) {
    plan_parts(made, terms)
  } else if converted.too_frequent.is_empty() {
    ["No plan, since no task has an interval."]
  } else {
    ["No plan, since no task fits a level."]
  }

  if not converted.too_frequent.is_empty() {
    parts.push(too_frequent_table(converted.too_frequent, terms.start))
  }

  if not converted.conditions.is_empty() { parts.push(condition_table(converted)) }
  section(converted.name, parts)
}

fn plan_parts(made: Plan, terms: Terms) -> List<Text> {
  (first, start) = (made.services[0], terms.start)
  var parts: List<Text> = [
    "Start on {first.first_date} with visit {first.first_visit} of {made.cycle_length} in the cycle.",
    level_table(made),
    task_table(made, start),
  ]

  if days_note(made, terms) is some(note) { parts.push(note) }
  if visit_day_note(made, terms) is some(note) { parts.push(note) }
  if not shortened(made).is_empty() { parts.push(shortened_table(made, start)) }
  parts + [labor_lines(plan_labor(made, terms))]
}

// `plan.unit_for` gives days for four reasons: given levels, --days-only, a task in days, or work
// that's due before months could start. A plan in days that has none of the first three has the
// last, which is the only one that the user can't see.
fn days_note(made: Plan, terms: Terms) -> Text? {
  expects_months = terms.given is none
    and terms.has_months
    and made.placements.all(placed => placed.task.interval.unit is :months)
  if not expects_months or made.services[0].interval.unit is :months { return none }
  "This counts days, since work is due after the 28th. To keep months, start by the 28th."
}

// By `promises.keeps_to_the_visit_day`, a plan in months is off that day only if a task can't wait
// for it. All its visits are on the same day of the month, so the first speaks for them.
fn visit_day_note(made: Plan, terms: Terms) -> Text? {
  day = try terms.visit_day
  first = made.services[0]
  if first.interval.unit is :days or first.first_date.day == day { return none }
  "These visits aren't on day {day} of the month, since work is overdue or due before the first such day."
}

fn level_table(made: Plan) -> Text {
  var rows: List<List<Text>> = [["Level", "Every", "First on", "At visit"]]
  for service in made.services {
    rows.push([
      "{service.number}",
      "{service.interval}",
      "{service.first_date}",
      "{service.first_visit}",
    ])
  }

  in_columns(rows)
}

fn task_table(made: Plan, start: Date) -> Text {
  var rows: List<List<Text>> = [["Task", "In levels", "First on", "Was due"]]
  top = made.services[made.services.size - 1].number
  for placed in made.placements.sorted_by(placed => placed.level) {
    lowest = made.services[placed.level].number
    rows.push([
      placed.task.name,
      if lowest == top { "{lowest}" } else { "{lowest}-{top}" },
      "{made.services[placed.level].first_date}",
      due_text(placed.task, start),
    ])
  }

  in_columns(rows)
}

fn due_text(task: Task, start: Date) -> Text {
  due = if task.due is some(date) { "{date}" } else { "no record" }
  if task.is_overdue(start) { "{due} (overdue)" } else { due }
}

// No interval gets longer, so any that has changed is shorter, in some months or years at least.
fn shortened(made: Plan) -> List<Placement> {
  made.placements.filter(placed => made.services[placed.level].interval != placed.task.interval)
}

fn shortened_table(made: Plan, start: Date) -> Text {
  var rows: List<List<Text>> = [["Shortened", "From", "To", "Extra hours a year"]]
  for placed in shortened(made) {
    service = made.services[placed.level]
    extra = task_labor(placed.task, service, start).extra
    rows.push([placed.task.name, "{placed.task.interval}", "{service.interval}", hours(extra)])
  }

  in_columns(rows, [:left, :left, :left, :right])
}

fn too_frequent_table(tasks: [Task], start: Date) -> Text {
  var rows: List<List<Text>> = [["Too frequent for any level", "Every", "Next due", "Hours a year"]]
  for task in tasks {
    yearly = hours_a_year(task.minutes, task.interval)
    rows.push([task.name, "{task.interval}", due_text(task, start), hours(yearly)])
  }

  in_columns(rows, [:left, :left, :left, :right])
}

fn condition_table(converted: Conversion) -> Text {
  // No two of a transmitter's tasks have the same name.
  left_out = Set.of(converted.too_frequent.map(task => task.name))
  var rows: List<List<Text>> = [["Can't be expressed", "Condition", "In the plan"]]
  for condition in converted.conditions {
    is_planned = condition.has_interval and not left_out.has(condition.task)
    planned = if is_planned { "by its interval only" } else { "no" }
    rows.push([condition.task, condition.trigger, planned])
  }

  in_columns(rows)
}

fn labor_lines(labor: Labor) -> Text {
  after = labor.before + labor.extra
  """
    Extra labor: {hours(labor.extra)} hours a year (from {hours(labor.before)} to {hours(after)})
    Work brought forward: {hours(labor.early)} hours, once
    """
}

fn summary(conversions: [Conversion], terms: Terms) -> Text {
  var fleet_labor = Labor {}, planned = 0, overdue = 0, shorter = 0
  for converted in conversions {
    made = converted.plan else continue
    fleet_labor.add(plan_labor(made, terms))
    planned += made.placements.size
    overdue += made.placements.count(placed => placed.task.is_overdue(terms.start))
    shorter += shortened(made).size
  }

  var totals = "Tasks planned: {planned} ({overdue} overdue, {shorter} shortened)\n"
  if terms.given is not none {
    too_frequent = conversions.sum(converted => converted.too_frequent.size)
    totals.add("Too frequent for any level: {too_frequent}\n")
  }

  conditions = conversions.sum(converted => converted.conditions.size)
  totals.add("Conditions that can't be expressed: {conditions}\n{labor_lines(fleet_labor)}")
  section("Total for {conversions.size.with_noun("transmitter", "transmitters")}", [totals])
}

fn hours(amount: F64) -> Text { amount.to_fixed(2) }

// Indents the parts under the title, with blank lines between them.
fn section(title: Str, parts: [Text]) -> Text {
  indented = parts.map(part => part.lines().map(line => "  {line}\n").join(""))
  "{printf.replace_control_chars(on_one_line(title))}\n{indented.join("\n")}"
}

fn in_columns(take rows: List<List<Text>>, alignments: [unicode.Align] = []) -> Text {
  for edit row in rows {
    for edit cell in row { cell = on_one_line(cell) }
  }

  unicode.format_table(rows, alignments)
}

const breaks = ascii_set("\t\r\n")

// Each tab or line break becomes a space. Like other control characters, it would show as U+FFFD.
pub fn on_one_line(take typed: Text) -> Text {
  if typed.find_in(breaks) is none { return typed }
  typed.replace("\r\n", " ").split_in(breaks).list().join(" ")
}
