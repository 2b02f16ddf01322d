// Why carrying on with a plan costs dinner no more than the delay.
import ../loads { all_cooks }
import ../meal { Booking, Kitchen, Task, Time }
import ../rules { minutes_too_long }
import ./layout { Layout, Problem, Strategy }
import ./search { total_overwait }
import ./soundness { can_follow, is_by_start, is_finished, keeps_up, places_of }
import ./usage

// The strategy is that of these bookings, which could all still be kept `delay` seconds late.
pub spec fn can_slip(problem: Problem, strategy: Strategy, planned: [Booking], delay: Int) -> Bool {
  can_follow(problem, places_of(planned), delay)
    and is_by_start(strategy.order, places_of(planned))
    and strategy.ovens == planned.map(booking => booking.slot.oven)
}

pub spec fn is_ready_by(problem: Problem, planned: [Booking], planned_for: Time) -> Bool {
  planned_for >= problem.meal.serve_at
    and every booking in planned { booking.slot.end <= planned_for }
}

// Each unstarted task that has a place starts at least `slip` seconds after it was planned to.
pub spec fn has_slipped(problem: Problem, layout: Layout, planned: [Booking], slip: Int) -> Bool {
  layout.places.size == problem.tasks.size
    and every at in 0..min(problem.tasks.size, planned.size) {
      place = layout.places[at]
      if not problem.tasks[at].step.has_started() and place.start != place.end {
        place.start >= planned[at].slot.start + slip
      }
    }
}

// Dinner is at most `delay` seconds later, and no unstarted step ends any longer before it.
pub spec fn carries_on(
  problem: Problem,
  layout: Layout,
  planned: [Booking],
  planned_for: Time,
  delay: Int,
) -> Bool {
  planned.size == problem.tasks.size
    and layout.places.size == problem.tasks.size
    and layout.serve_at <= planned_for + delay
    and every at, task in problem.tasks {
      task.step.has_started()
        or layout.serve_at - layout.places[at].end <= planned_for - planned[at].slot.end
    }
}

pub proof fn slipping_carries_on(
  problem: Problem,
  strategy: Strategy,
  layout: Layout,
  planned: [Booking],
  planned_for: Time,
  slip: Int,
  delay: Int,
) {
  require is_finished(problem, layout), can_slip(problem, strategy, planned, delay)
  require has_slipped(problem, layout, planned, slip),
    layout.serve_at <= planned_for + slip,
    slip <= delay
  claim carries_on(problem, layout, planned, planned_for, delay)
}

pub proof fn keeping_up_serves_in_time(
  problem: Problem,
  layout: Layout,
  planned: [Booking],
  planned_for: Time,
  delay: Int,
) {
  require is_finished(problem, layout), is_ready_by(problem, planned, planned_for), delay >= 0
  require keeps_up(problem.tasks, layout.places, places_of(planned), delay)
  claim layout.serve_at <= planned_for + delay
}

// How much too long the food would wait if dinner and every unstarted step slipped by the delay.
pub spec fn slipped_overwait(
  problem: Problem,
  planned: [Booking],
  planned_for: Time,
  delay: Int,
) -> Int {
  range_list(0, min(problem.tasks.size, planned.size)).sum(at => {
    task = problem.tasks[at]
    ready_at = if task.step.has_started() {
      soundness.marked_place(task.step, problem.now).end
    } else {
      planned[at].slot.end + delay
    }

    minutes_too_long(problem.meal, task, ready_at, planned_for + delay)
  })
}

pub proof fn carrying_on_waits_no_longer(
  problem: Problem,
  layout: Layout,
  planned: [Booking],
  planned_for: Time,
  delay: Int,
) {
  require is_finished(problem, layout), carries_on(problem, layout, planned, planned_for, delay)
  claim total_overwait(problem, layout, problem.tasks.size)
    <= slipped_overwait(problem, planned, planned_for, delay)

  prove every at, task in problem.tasks {
    ready_at = if task.step.has_started() {
      soundness.marked_place(task.step, problem.now).end
    } else {
      planned[at].slot.end + delay
    }

    minutes_too_long(problem.meal, task, layout.places[at].end, layout.serve_at)
      <= minutes_too_long(problem.meal, task, ready_at, planned_for + delay)
  }
}

// The layout is no worse than slipping by the delay, first in waiting and then in serving time.
pub spec fn beats_slipping(
  problem: Problem,
  layout: Layout,
  planned: [Booking],
  planned_for: Time,
  delay: Int,
) -> Bool {
  layout.places.size == problem.tasks.size
    and (total_overwait(problem, layout, problem.tasks.size), layout.serve_at)
      <= (slipped_overwait(problem, planned, planned_for, delay), planned_for + delay)
}

// The load of some places is that of the bookings that they came from.
pub proof fn loads_agree(tasks: [Task], bookings: [Booking], resource: Int, time: Int, count: Int) {
  require tasks.size == bookings.size, 0 <= count <= tasks.size
  require every at, task in tasks {
    (task.step.hands, task.step.heat) == (bookings[at].task.step.hands, bookings[at].task.step.heat)
  }

  claim range_list(0, count)
      .sum(at => usage.share(tasks[at].step, places_of(bookings)[at], resource, time))
    == loads.booked_load(bookings[..count], resource, time)

  if count > 0 { loads_agree(tasks, bookings, resource, time, count - 1) }
}

pub proof fn safe_bookings_are_workable(kitchen: Kitchen, tasks: [Task], bookings: [Booking]) {
  require tasks.size == bookings.size
  require every at, task in tasks {
    (task.step.hands, task.step.heat) == (bookings[at].task.step.hands, bookings[at].task.step.heat)
  }

  require rules.no_cook_is_double_booked(bookings),
    rules.no_oven_is_overfilled(kitchen, bookings),
    rules.no_oven_has_two_temperatures(bookings)
  require every booking in bookings { rules.has_what_it_needs(kitchen, booking) }
  claim usage.is_workable(kitchen, tasks, places_of(bookings))

  prove every resource in all_cooks..kitchen.ovens.size {
    every time: Int {
      usage.is_workable_at(kitchen, tasks, places_of(bookings), resource, time)
    }
  } by {
    loads.safe_bookings_fit(kitchen, bookings, resource, time)
  }
}
