// Finds cooks and an oven for a step that's starting, beside the steps that already have some.
import ./loads
import ./meal { Booking, Heat, Kitchen, Meal, Positive, Time }
import ./rules

// What the kitchen lacks for a start. How that's put depends on the time zone and on the room that
// the screen has, so it's left to `wording`.
pub type Shortage =
  | cooks
  | cooks_throughout  // Too few were free for all of the time that was given.
  | any_oven(degrees: Positive)
  | racks(oven: Size, count: Positive)  // The oven has only this many.
  | was_taken(oven: Size, until: Time)
  | is_taken(oven: Size, until: Time)
  | is_overrun(oven: Size, step_label: Text)  // It's taken by a step whose time has run out.

// Enough cooks who have none of the jobs that are `busy`, with the preferred ones first.
pub fn find_cooks(
  kitchen: Kitchen,
  busy: [Booking],
  hands: Size,
  preferred: [Size],
) -> List<Size>? {
  claim if result is some(cooks) {
    cooks.size == hands
      and loads.are_different_cooks(cooks, kitchen.cooks.size)
      and every cook in cooks {
        every other in busy { not other.slot.cooks.has(cook) }
      }
  }

  var cooks = preferring(preferred, kitchen.cooks.size)
  cooks.retain(cook => not busy.any(other => other.slot.cooks.has(cook)))
  if cooks.size < hands { return none }
  cooks.truncate(hands)
  cooks
}

// The oven for a step that's starting: its planned one if that has room beside all that's `busy`,
// or else the first that does. The NOW cards and `s` both choose by this, and the `S` box is told.
pub fn find_oven(kitchen: Kitchen, busy: [Booking], heat: Heat, planned: Size?) -> Size? {
  preferred: List<Size> = if planned is some(oven) { [oven] } else { [] }
  preferring(preferred, kitchen.ovens.size).first_where(oven => has_room(kitchen, busy, heat, oven))
}

// Whether the oven can take this beside all that's `busy` in it at once.
pub fn has_room(kitchen: Kitchen, busy: [Booking], heat: Heat, oven: Size) -> Bool {
  claim if result {
    oven < kitchen.ovens.size
      and rules.racks_in(busy, oven) + heat.racks <= kitchen.ovens[oven]
      and every other in busy {
        if other.slot.oven == oven { other.task.step.heat?.degrees == heat.degrees }
      }
  }

  var racks: Int = heat.racks
  for other in busy {
    if other.slot.oven != oven { continue }
    if other.task.step.heat?.degrees != heat.degrees { return false }
    racks += other.task.step.heat?.racks else 0
  }

  racks <= kitchen.ovens[oven]
}

// Whether the oven could have taken this at every instant from then on, beside the others. It's at
// its fullest just as something goes in, so those are the only times to test.
pub fn has_had_room(
  kitchen: Kitchen,
  others: [Booking],
  heat: Heat,
  oven: Size,
  from: Time,
) -> Bool {
  inside = others.filter(other => other.slot.oven == oven)
  (inside.map(other => max(other.slot.start, from)) + [from]).all(time => {
    has_room(kitchen, inside.filter(other => other.slot.start <= time < other.slot.end), heat, oven)
  })
}

// Why an oven hasn't had room for a step, given the `others` that were going at the time.
pub fn why_not(meal: Meal, others: [Booking], heat: Heat, oven: Size, now: Time) -> Shortage {
  racks = meal.kitchen.ovens[oven]
  if racks < heat.racks { return :racks(oven, racks) }

  inside = others.filter(other => other.slot.oven == oven).sorted_by(other => other.slot.end)
  last = inside.first_where(other => has_had_room(meal.kitchen, inside, heat, oven, other.slot.end))
    else panic("it has room once it's empty")
  :underway(due) = last.task.step.progress else return :was_taken(oven, last.slot.end)
  if due.end > now { :is_taken(oven, due.end) } else { :is_overrun(oven, meal.label(last.task)) }
}

// The numbers below `count`, with the preferred ones first.
fn preferring(preferred: [Size], count: Size) -> List<Size> {
  claim loads.are_different_cooks(result, count)

  var all = List<Size>()
  for each in preferred {
    if each < count { all.push_unique(each) }
  }

  for each in 0..count { all.push_unique(each) }
  all
}
