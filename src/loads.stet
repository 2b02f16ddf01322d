// Words for claims about how much of the kitchen is in use. The rules speak of named cooks, while
// the planner only counts them, and the lemmas here lead from one to the other.
import ./meal { Booking, Kitchen, Step, Time }
import ./rules { has_what_it_needs, is_during, no_cook_is_double_booked }

// A resource is the position of an oven, or this for all of the cooks together.
pub const all_cooks = -1

pub spec fn capacity(kitchen: Kitchen, resource: Int) -> Int {
  if 0 <= resource < kitchen.ovens.size { kitchen.ovens[resource] } else { kitchen.cooks.size }
}

// How much of a resource a step takes, if it's given this oven.
pub spec fn amount(step: Step, oven: Size?, resource: Int) -> Int {
  if resource == all_cooks { return step.hands }
  if oven is some(given) and given == resource and step.heat is some(heat) { heat.racks } else { 0 }
}

pub spec fn degrees(step: Step, resource: Int) -> Int {
  if resource != all_cooks and step.heat is some(heat) { heat.degrees } else { 0 }
}

pub spec fn booked_share(booking: Booking, resource: Int, time: Int) -> Int {
  if is_during(booking.slot, time) {
    amount(booking.task.step, booking.slot.oven, resource)
  } else {
    0
  }
}

pub spec fn booked_load(bookings: [Booking], resource: Int, time: Int) -> Int {
  bookings.sum(booking => booked_share(booking, resource, time))
}

pub spec fn is_busy(bookings: [Booking], cook: Int, time: Int) -> Bool {
  any booking in bookings {
    is_during(booking.slot, time) and is_among(cook, booking.slot.cooks)
  }
}

pub spec fn is_among(cook: Int, cooks: [Size]) -> Bool {
  any each in cooks { each == cook }
}

pub spec fn are_different_cooks(cooks: [Size], count: Int) -> Bool {
  every i in 0..cooks.size {
    cooks[i] < count and every j in 0..i { cooks[i] != cooks[j] }
  }
}

pub spec fn busy_count(bookings: [Booking], count: Int, time: Int) -> Int {
  range_list(0, count).count(cook => is_busy(bookings, cook, time))
}

pub spec fn jobs_at(bookings: [Booking], time: Int) -> Int {
  bookings.sum(booking => if is_during(booking.slot, time) { booking.slot.cooks.size } else { 0 })
}

// Giving jobs to some idle cooks makes that many more of them busy.
pub proof fn idle_cooks_add_up(bookings: [Booking], cooks: [Size], count: Int, time: Int) {
  require count >= 0, are_different_cooks(cooks, count)
  require every cook in cooks { not is_busy(bookings, cook, time) }
  claim range_list(0, count).count(cook => is_busy(bookings, cook, time) or is_among(cook, cooks))
    == busy_count(bookings, count, time) + cooks.size

  if cooks.last() is some(last) {
    others = cooks[..cooks.size - 1]
    idle_cooks_add_up(bookings, others, count, time)
    count_differs_at(
      range_list(0, count),
      last,
      cook => is_busy(bookings, cook, time) or is_among(cook, cooks),
      cook => is_busy(bookings, cook, time) or is_among(cook, others),
    )
  }
}

// If nobody is double-booked, as many cooks are busy as there are jobs.
pub proof fn each_job_takes_a_cook(bookings: [Booking], count: Int, time: Time) {
  require count >= 0, no_cook_is_double_booked(bookings)
  require every booking in bookings { are_different_cooks(booking.slot.cooks, count) }
  claim busy_count(bookings, count, time) == jobs_at(bookings, time)

  if bookings.last() is some(last) {
    others = bookings[..bookings.size - 1]
    each_job_takes_a_cook(others, count, time)
    if is_during(last.slot, time) {
      idle_cooks_add_up(others, last.slot.cooks, count, time)
      count_same(
        range_list(0, count),
        cook => is_busy(bookings, cook, time),
        cook => is_busy(others, cook, time) or is_among(cook, last.slot.cooks),
      )
    } else {
      count_same(
        range_list(0, count),
        cook => is_busy(bookings, cook, time),
        cook => is_busy(others, cook, time),
      )
    }
  }
}

// Bookings that keep the rules never need more of anything than there is.
pub proof fn safe_bookings_fit(kitchen: Kitchen, bookings: [Booking], resource: Int, time: Time) {
  require all_cooks <= resource < kitchen.ovens.size
  require no_cook_is_double_booked(bookings), rules.no_oven_is_overfilled(kitchen, bookings)
  require every booking in bookings { has_what_it_needs(kitchen, booking) }
  claim booked_load(bookings, resource, time) <= capacity(kitchen, resource)

  if resource == all_cooks {
    each_job_takes_a_cook(bookings, kitchen.cooks.size, time)
  } else {
    prove booked_load(bookings, resource, time) == rules.load(bookings, resource, time)
  }
}
