// The state of the interface, and what the user can do to it.
import zone { Zone }
import ./marks
import ./meal { Time }
import ./plan { Plan }

pub data App {
  plan: Plan,
  local: Zone,
  now: Time,
  selected: Size = 0,  // A position in the plan's bookings, unless it has none.
  zoom: Size = 0,
}

pub fn App.new(take plan: Plan, take local: Zone) -> App {
  App { now: plan.made_at, selected: plan.running_order.first() else 0, plan, local }
}

pub fn App.tick(edit self, clock: Time) {
  now = marks.present(@plan.meal, clock)
  if now == @now { return }
  @now = now
  @plan.catch_up(now)
}
