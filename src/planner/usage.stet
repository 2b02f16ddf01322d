// Words and lemmas for proving that a layout's timelines hold just what its places say.
import ../loads { all_cooks, amount, capacity, degrees }
import ../meal { Kitchen, Step, Task, Time }
import ./layout { Layout, Place }
import ./timeline { Timeline }

// The place of a step that takes up nothing.
pub const nowhere = Place { start: 0, end: 0 }

pub spec fn share(step: Step, place: Place, resource: Int, time: Int) -> Int {
  if place.start <= time < place.end { amount(step, place.oven, resource) } else { 0 }
}

pub spec fn load(tasks: [Task], places: [Place], resource: Int, time: Int) -> Int {
  require places.size == tasks.size

  range_list(0, tasks.size).sum(at => share(tasks[at].step, places[at], resource, time))
}

// Nothing is ever needed by more steps than it can take, or at two temperatures.
pub spec fn is_workable(kitchen: Kitchen, tasks: [Task], places: [Place]) -> Bool {
  opaque

  places.size == tasks.size and every resource in all_cooks..kitchen.ovens.size {
    every time: Int { is_workable_at(kitchen, tasks, places, resource, time) }
  }
}

pub spec fn is_workable_at(
  kitchen: Kitchen,
  tasks: [Task],
  places: [Place],
  resource: Int,
  time: Int,
) -> Bool {
  places.size == tasks.size
    and load(tasks, places, resource, time) <= capacity(kitchen, resource)
    and every i in 0..tasks.size {
      every j in 0..tasks.size {
        if share(tasks[i].step, places[i], resource, time) > 0
            and share(tasks[j].step, places[j], resource, time) > 0 {
          degrees(tasks[i].step, resource) == degrees(tasks[j].step, resource)
        }
      }
    }
}

pub spec fn timeline_of(layout: Layout, resource: Int) -> Timeline {
  if 0 <= resource < layout.ovens.size { layout.ovens[resource] } else { layout.cooks }
}

// The layout's timelines hold the tasks at these places, and nothing else.
pub spec fn adds_up(kitchen: Kitchen, tasks: [Task], places: [Place], layout: Layout) -> Bool {
  opaque

  places.size == tasks.size
    and layout.ovens.size == kitchen.ovens.size
    and every resource in all_cooks..kitchen.ovens.size {
      every time: Int {
        adds_up_at(kitchen, tasks, places, timeline_of(layout, resource), resource, time)
      }
    }
}

pub spec fn adds_up_at(
  kitchen: Kitchen,
  tasks: [Task],
  places: [Place],
  timeline: Timeline,
  resource: Int,
  time: Int,
) -> Bool {
  places.size == tasks.size
    and timeline.capacity == capacity(kitchen, resource)
    and timeline.used_at(time) == load(tasks, places, resource, time)
    and timeline.used_at(time) <= timeline.capacity
    and every at in 0..tasks.size {
      if share(tasks[at].step, places[at], resource, time) > 0 {
        timeline.degrees_at(time) == degrees(tasks[at].step, resource)
      }
    }
}

// The step's cooks, and this oven if it's given one, are free at this instant.
pub spec fn has_room_at(layout: Layout, step: Step, oven: Size?, time: Int) -> Bool {
  layout.cooks.can_take(time, step.hands, 0)
    and if oven is some(given) and step.heat is some(heat) {
      given < layout.ovens.size and layout.ovens[given].can_take(time, heat.racks, heat.degrees)
    }
}

pub spec fn has_room(layout: Layout, step: Step, oven: Size?, start: Int, end: Int) -> Bool {
  every time: Int {
    if start <= time < end { has_room_at(layout, step, oven, time) }
  }
}

pub spec fn books(before: Layout, after: Layout, step: Step, place: Place) -> Bool {
  opaque

  after.ovens.size == before.ovens.size and every resource in all_cooks..before.ovens.size {
    (was, now) = (timeline_of(before, resource), timeline_of(after, resource))
    now.capacity == was.capacity and every time: Int {
      added = share(step, place, resource, time)
      now.used_at(time) == was.used_at(time) + added
        and now.degrees_at(time)
          == if added > 0 { degrees(step, resource) } else { was.degrees_at(time) }
    }
  }
}

pub spec fn releases(before: Layout, after: Layout, step: Step, place: Place) -> Bool {
  opaque

  after.ovens.size == before.ovens.size and every resource in all_cooks..before.ovens.size {
    (was, now) = (timeline_of(before, resource), timeline_of(after, resource))
    now.capacity == was.capacity and every time: Int {
      now.used_at(time) == was.used_at(time) - share(step, place, resource, time)
        and now.degrees_at(time) == was.degrees_at(time)
    }
  }
}

pub proof fn load_after_move(
  tasks: [Task],
  places: [Place],
  at: Int,
  place: Place,
  resource: Int,
  time: Int,
) {
  require places.size == tasks.size, 0 <= at < tasks.size
  claim load(tasks, places.with_item_at(at, place), resource, time)
    == load(tasks, places, resource, time)
      - share(tasks[at].step, places[at], resource, time)
      + share(tasks[at].step, place, resource, time)

  moved = places.with_item_at(at, place)
  sum_differs_at(
    range_list(0, tasks.size),
    at,
    i => share(tasks[i].step, places[i], resource, time),
    i => share(tasks[i].step, moved[i], resource, time),
  )
}

pub proof fn load_has_a_source(tasks: [Task], places: [Place], resource: Int, time: Int) {
  require places.size == tasks.size
  claim every at in 0..tasks.size {
    share(tasks[at].step, places[at], resource, time) <= load(tasks, places, resource, time)
  }

  claim load(tasks, places, resource, time) == 0
    or any at in 0..tasks.size { share(tasks[at].step, places[at], resource, time) > 0 }
}

pub proof fn booking_adds_up(
  kitchen: Kitchen,
  tasks: [Task],
  places: [Place],
  before: Layout,
  after: Layout,
  at: Int,
  place: Place,
) {
  require adds_up(kitchen, tasks, places, before), places.size == tasks.size, 0 <= at < tasks.size
  require places[at].start == places[at].end
  require has_room(before, tasks[at].step, place.oven, place.start, place.end)
  require books(before, after, tasks[at].step, place)
  claim adds_up(kitchen, tasks, places.with_item_at(at, place), after)

  unfold adds_up(kitchen, tasks, places, before)
  moved = places.with_item_at(at, place)
  prove every resource in all_cooks..kitchen.ovens.size {
    every time: Int {
      adds_up_at(kitchen, tasks, moved, timeline_of(after, resource), resource, time)
    }
  } by {
    load_after_move(tasks, places, at, place, resource, time)
  }
}

pub proof fn release_adds_up(
  kitchen: Kitchen,
  tasks: [Task],
  places: [Place],
  before: Layout,
  after: Layout,
  at: Int,
) {
  require adds_up(kitchen, tasks, places, before), places.size == tasks.size, 0 <= at < tasks.size
  require releases(before, after, tasks[at].step, places[at])
  claim adds_up(kitchen, tasks, places.with_item_at(at, nowhere), after)

  rest = places.with_item_at(at, nowhere)
  prove every resource in all_cooks..kitchen.ovens.size {
    every time: Int {
      adds_up_at(kitchen, tasks, rest, timeline_of(after, resource), resource, time)
    }
  } by {
    load_after_move(tasks, places, at, nowhere, resource, time)
  }
}

pub proof fn what_adds_up_is_workable(
  kitchen: Kitchen,
  tasks: [Task],
  places: [Place],
  layout: Layout,
) {
  require adds_up(kitchen, tasks, places, layout)
  claim is_workable(kitchen, tasks, places)

  prove every resource in all_cooks..kitchen.ovens.size {
    every time: Int { is_workable_at(kitchen, tasks, places, resource, time) }
  }
}

// A resource can take a step if whatever is using it was beside that step in a workable plan.
pub proof fn can_take_as_planned(
  kitchen: Kitchen,
  tasks: [Task],
  places: [Place],
  layout: Layout,
  planned: [Place],
  at: Int,
  resource: Int,
  time: Time,
  planned_time: Time,
) {
  require adds_up(kitchen, tasks, places, layout), is_workable(kitchen, tasks, planned)
  require places.size == tasks.size, planned.size == tasks.size, 0 <= at < tasks.size
  require all_cooks <= resource < kitchen.ovens.size
  require planned[at].start <= planned_time < planned[at].end
  require resource == all_cooks or amount(tasks[at].step, planned[at].oven, resource) > 0
  require every other in 0..tasks.size {
    used = share(tasks[other].step, places[other], resource, time)
    used == 0
      or (other != at and used == share(tasks[other].step, planned[other], resource, planned_time))
  }

  claim timeline_of(layout, resource).can_take(
    time,
    amount(tasks[at].step, planned[at].oven, resource),
    degrees(tasks[at].step, resource),
  )

  prove adds_up_at(kitchen, tasks, places, timeline_of(layout, resource), resource, time)

  prove is_workable_at(kitchen, tasks, planned, resource, planned_time)

  others = planned.with_item_at(at, nowhere)
  load_after_move(tasks, planned, at, nowhere, resource, planned_time)
  sum_le(
    range_list(0, tasks.size),
    i => share(tasks[i].step, places[i], resource, time),
    i => share(tasks[i].step, others[i], resource, planned_time),
  )
  load_has_a_source(tasks, places, resource, time)
}

// So a step fits `delay` seconds after its planned place, if nothing is in its way that wasn't.
pub proof fn fits_as_planned(
  kitchen: Kitchen,
  tasks: [Task],
  places: [Place],
  layout: Layout,
  planned: [Place],
  at: Int,
  delay: Int,
) {
  require adds_up(kitchen, tasks, places, layout), is_workable(kitchen, tasks, planned)
  require places.size == tasks.size, planned.size == tasks.size, 0 <= at < tasks.size
  require delay >= 0
  require if planned[at].oven is some(oven) { oven < kitchen.ovens.size }
  require every other in 0..tasks.size {
    (now, was) = (places[other], planned[other])
    now.start >= now.end
      or now.end <= planned[at].start + delay
      or (other != at
        and now.oven == was.oven
        and now.end <= was.end + delay
        and was.start + delay <= max(now.start, planned[at].start + delay))
  }

  claim has_room(
    layout,
    tasks[at].step,
    planned[at].oven,
    planned[at].start + delay,
    planned[at].end + delay,
  )

  prove every time: Int {
    if planned[at].start + delay <= time < planned[at].end + delay {
      has_room_at(layout, tasks[at].step, planned[at].oven, time)
    }
  } by {
    can_take_as_planned(kitchen, tasks, places, layout, planned, at, all_cooks, time, time - delay)
    if planned[at].oven is some(oven) and tasks[at].step.heat is not none {
      can_take_as_planned(kitchen, tasks, places, layout, planned, at, oven, time, time - delay)
    }
  }
}

pub proof fn nothing_is_owed(
  kitchen: Kitchen,
  tasks: [Task],
  places: [Place],
  layout: Layout,
  time: Time,
) {
  require adds_up(kitchen, tasks, places, layout)
  claim every resource in all_cooks..layout.ovens.size {
    timeline_of(layout, resource).used_at(time) >= 0
  } by {
    unfold adds_up(kitchen, tasks, places, layout)
  }
}
