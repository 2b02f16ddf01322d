// Why carrying on with a plan costs no course more than the delay.
import ../loads { all_cooks }
import ../meal { Booking, Kitchen, Task, Time }
import ../rules { course_of, keeps_the_gaps, minutes_too_long, time_for }
import ./layout { Layout, Problem, Strategy }
import ./search { total_overwait }
import ./soundness { can_follow, is_by_start, is_finished, keeps_up, places_of }
import ./usage

// The strategy is that of these bookings, which could all still be kept `delay` seconds late.
pub spec fn can_slip(problem: Problem, strategy: Strategy, planned: [Booking], delay: Int) -> Bool {
  can_follow(problem, places_of(planned), delay)
    and is_by_start(strategy.order, places_of(planned))
    and strategy.ovens == planned.map(booking => booking.slot.oven)
}

// The bookings were in time for these courses, and no step that's done ran past its booking.
pub spec fn is_ready_by(problem: Problem, planned: [Booking], planned_for: [Time]) -> Bool {
  keeps_the_gaps(problem.meal, planned_for)
    and planned.size == problem.tasks.size
    and every at, task in problem.tasks {
      planned[at].slot.end <= time_for(problem.meal, planned_for, task)
        and if task.step.progress is :done(slot) { slot.end <= planned[at].slot.end }
    }
}

pub spec fn are_within(slips: [Int], delay: Int) -> Bool {
  every slip in slips { slip <= delay }
}

// Each unstarted task that has a place starts at least its dish's slip after it was planned to.
pub spec fn has_slipped(
  problem: Problem,
  layout: Layout,
  planned: [Booking],
  slips: [Int],
) -> Bool {
  layout.places.size == problem.tasks.size
    and every at in 0..min(problem.tasks.size, planned.size) {
      (task, place) = (problem.tasks[at], layout.places[at])
      if not task.step.has_started() and place.start != place.end {
        place.start >= planned[at].slot.start + (slips.get(task.dish) else 0)
      }
    }
}

// No course is later than if it had slipped by the delay.
pub spec fn is_in_time(problem: Problem, times: [Time], planned_for: [Time], delay: Int) -> Bool {
  times.size == planned_for.size and every course in 0..times.size {
    times[course] <= rules.slipped_time(problem.meal, problem.tasks, planned_for, delay, course)
  }
}

// The courses are in time, and no unstarted step ends any longer before its own.
pub spec fn carries_on(
  problem: Problem,
  layout: Layout,
  planned: [Booking],
  planned_for: [Time],
  delay: Int,
) -> Bool {
  planned.size == problem.tasks.size
    and layout.places.size == problem.tasks.size
    and is_in_time(problem, layout.serve_times, planned_for, delay)
    and every at, task in problem.tasks {
      task.step.has_started()
        or time_for(problem.meal, layout.serve_times, task) - layout.places[at].end
          <= time_for(problem.meal, planned_for, task) - planned[at].slot.end
    }
}

// If no course has moved, a nudge is all that it takes.
pub proof fn staying_beats_slipping(
  problem: Problem,
  strategy: Strategy,
  layout: Layout,
  planned: [Booking],
  planned_for: [Time],
  delay: Int,
) {
  require is_finished(problem, layout), can_slip(problem, strategy, planned, delay)
  require has_slipped(problem, layout, planned, []),
    rules.are_no_later(layout.serve_times, planned_for)
  claim beats_slipping(problem, layout, planned, planned_for, delay)

  carrying_on_waits_no_longer(problem, layout, planned, planned_for, delay)
}

pub proof fn keeping_up_serves_in_time(
  problem: Problem,
  layout: Layout,
  planned: [Booking],
  planned_for: [Time],
  delay: Int,
) {
  require is_finished(problem, layout), is_ready_by(problem, planned, planned_for), delay >= 0
  require keeps_up(problem.tasks, layout.places, places_of(planned), delay)
  claim is_in_time(problem, layout.serve_times, planned_for, delay)

  first_courses_are_in_time(problem, layout, planned, planned_for, delay, planned_for.size)
}

proof fn first_courses_are_in_time(
  problem: Problem,
  layout: Layout,
  planned: [Booking],
  planned_for: [Time],
  delay: Int,
  count: Int,
) {
  require is_finished(problem, layout), is_ready_by(problem, planned, planned_for), delay >= 0
  require keeps_up(problem.tasks, layout.places, places_of(planned), delay)
  require 0 <= count <= planned_for.size
  claim every course in 0..count {
    layout.serve_times[course]
      <= rules.slipped_time(problem.meal, problem.tasks, planned_for, delay, course)
  }

  if count > 0 {
    first_courses_are_in_time(problem, layout, planned, planned_for, delay, count - 1)
  }
}

// How much too long a task's dish would wait if the courses and every unstarted step slipped.
pub spec fn slipped_minutes(
  problem: Problem,
  planned: [Booking],
  planned_for: [Time],
  delay: Int,
  at: Int,
) -> Int {
  require 0 <= at < problem.tasks.size, at < planned.size

  (meal, task) = (problem.meal, problem.tasks[at])
  ready_at = if task.step.has_started() {
    soundness.marked_place(task.step, problem.now).end
  } else {
    planned[at].slot.end + delay
  }

  serve_at = rules.slipped_time(meal, problem.tasks, planned_for, delay, course_of(meal, task))
  minutes_too_long(meal, task, ready_at, serve_at)
}

pub spec fn slipped_overwait(
  problem: Problem,
  planned: [Booking],
  planned_for: [Time],
  delay: Int,
) -> Int {
  range_list(0, min(problem.tasks.size, planned.size))
    .sum(at => slipped_minutes(problem, planned, planned_for, delay, at))
}

pub proof fn carrying_on_waits_no_longer(
  problem: Problem,
  layout: Layout,
  planned: [Booking],
  planned_for: [Time],
  delay: Int,
) {
  require is_finished(problem, layout), carries_on(problem, layout, planned, planned_for, delay)
  claim total_overwait(problem, layout, problem.tasks.size)
    <= slipped_overwait(problem, planned, planned_for, delay)

  prove every at in 0..problem.tasks.size {
    soundness.too_long_at(problem, layout, at)
      <= slipped_minutes(problem, planned, planned_for, delay, at)
  }
}

// Food waits too long by less than if everything slipped, or by the same with each course in time.
pub spec fn beats_slipping(
  problem: Problem,
  layout: Layout,
  planned: [Booking],
  planned_for: [Time],
  delay: Int,
) -> Bool {
  if layout.places.size != problem.tasks.size { return false }
  overwait = total_overwait(problem, layout, problem.tasks.size)
  slipped = slipped_overwait(problem, planned, planned_for, delay)
  overwait < slipped
    or (overwait == slipped and is_in_time(problem, layout.serve_times, planned_for, delay))
}

// The load of some places is that of the bookings that they came from.
pub proof fn loads_agree(tasks: [Task], bookings: [Booking], resource: Int, time: Int, count: Int) {
  require tasks.size == bookings.size, 0 <= count <= tasks.size
  require every at, task in tasks {
    (task.step.hands, task.step.heat) == (bookings[at].task.step.hands, bookings[at].task.step.heat)
  }

  claim range_list(0, count)
      .sum(at => usage.share(tasks[at].step, places_of(bookings)[at], resource, time))
    == loads.booked_load(bookings[..count], resource, time)

  if count > 0 { loads_agree(tasks, bookings, resource, time, count - 1) }
}

pub proof fn safe_bookings_are_workable(kitchen: Kitchen, tasks: [Task], bookings: [Booking]) {
  require tasks.size == bookings.size
  require every at, task in tasks {
    (task.step.hands, task.step.heat) == (bookings[at].task.step.hands, bookings[at].task.step.heat)
  }

  require rules.no_cook_is_double_booked(bookings),
    rules.no_oven_is_overfilled(kitchen, bookings),
    rules.no_oven_has_two_temperatures(bookings)
  require every booking in bookings { rules.has_what_it_needs(kitchen, booking) }
  claim usage.is_workable(kitchen, tasks, places_of(bookings))

  prove every resource in all_cooks..kitchen.ovens.size {
    every time: Int {
      usage.is_workable_at(kitchen, tasks, places_of(bookings), resource, time)
    }
  } by {
    loads.safe_bookings_fit(kitchen, bookings, resource, time)
  }
}
