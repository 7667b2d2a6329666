// What becomes of a transmitter's tasks.
import ./plan { Plan, Terms }
import ./promises
import ./task { Condition, Task, Transmitter }

// There's no plan if none of the transmitter's tasks has an interval that a level fits.
pub data Conversion {
  name: Text,
  plan: Plan?,
  too_frequent: List<Task>,
  conditions: List<Condition>,
}

// The given levels are months, and a task can't wait for the first day that they allow.
pub data StartsTooLate { transmitter: Text }

pub fn StartsTooLate.reason(self) -> Text {
  "a plan in months has no visit after the 28th, but {@transmitter} has work that's overdue or due "
    + "by that month's end, so start by the 28th or give days or weeks"
}

// Each task is in the plan if a level fits it, and is listed as too frequent if none does. The plan
// keeps its promises.
pub spec fn Conversion.is_right_for(self, transmitter: Transmitter, terms: Terms) -> Bool {
  opaque
  planned = transmitter.tasks.filter(task => promises.fits_a_level(task, terms))
  @name == transmitter.name
    and @too_frequent == transmitter.tasks.filter(task => not promises.fits_a_level(task, terms))
    and @conditions == transmitter.conditions
    and if @plan is some(made) {
      promises.are_all_kept(made, planned, terms)
    } else {
      planned.is_empty()
    }
}

pub fn convert(transmitter: Transmitter, terms: Terms) -> Conversion {
  claim never panics
  claim terminates
  claim if succeeds { result.is_right_for(transmitter, terms) }
  claim fails == any task in transmitter.tasks {
    promises.fits_a_level(task, terms) and promises.is_due_before_any_visit(task, terms)
  }

  planned = transmitter.tasks.filter(task => terms.has_level_for(task))
  if not planned.all(task => terms.starts_in_time_for(task)) {
    fail StartsTooLate { transmitter: transmitter.name }
  }

  Conversion {
    name: transmitter.name,
    plan: if planned.is_empty() { none } else { plan.make(planned, terms) },
    too_frequent: transmitter.tasks.filter(task => not terms.has_level_for(task)),
    conditions: transmitter.conditions,
  }
}
