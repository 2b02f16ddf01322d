// The rules that no plan may break. Those on its schedule are stated for every instant as spec
// functions, and `is_safe` and `is_faithful` are the quick tests that are proved to match them.
// Nothing here knows how plans are made.
import ./meal {
  Booking, Kitchen, Meal, Slot, Step, Task, Time, differs_only_in_marks, is_in_courses,
  is_listed_before, is_on_menu, is_task, lists_agree, lists_the_steps,
}
import ./planner/holdup { Holdup }

pub spec fn is_during(slot: Slot, time: Int) -> Bool { slot.start <= time < slot.end }

pub spec fn no_cook_is_double_booked(bookings: [Booking]) -> Bool {
  every i in 0..bookings.size {
    every j in 0..bookings.size {
      every time: Int {
        if i != j and is_during(bookings[i].slot, time) and is_during(bookings[j].slot, time) {
          every cook in bookings[i].slot.cooks { not bookings[j].slot.cooks.has(cook) }
        }
      }
    }
  }
}

pub spec fn no_oven_has_two_temperatures(bookings: [Booking]) -> Bool {
  every a in bookings {
    every b in bookings {
      every time: Int {
        if is_during(a.slot, time) and is_during(b.slot, time) {
          if a.slot.oven is not none and a.slot.oven == b.slot.oven {
            a.task.step.heat?.degrees == b.task.step.heat?.degrees
          }
        }
      }
    }
  }
}

spec fn racks_taken(booking: Booking, oven: Int, time: Int) -> Int {
  heat = booking.task.step.heat else return 0
  booked = booking.slot.oven else return 0
  if booked == oven and is_during(booking.slot, time) { heat.racks } else { 0 }
}

pub spec fn load(bookings: [Booking], oven: Int, time: Int) -> Int {
  bookings.sum(booking => racks_taken(booking, oven, time))
}

pub spec fn no_oven_is_overfilled(kitchen: Kitchen, bookings: [Booking]) -> Bool {
  every oven in 0..kitchen.ovens.size {
    every time: Int { load(bookings, oven, time) <= kitchen.ovens[oven] }
  }
}

// The step has as many different cooks as it needs, and an oven if it needs heat, and they all
// exist. Without this, a plan could keep the other rules by booking nothing.
pub spec fn has_what_it_needs(kitchen: Kitchen, booking: Booking) -> Bool {
  is_enough(kitchen, booking.task.step, booking.slot)
}

pub spec fn is_enough(kitchen: Kitchen, step: Step, slot: Slot) -> Bool {
  cooks = slot.cooks
  cooks.size == step.hands
    and (every i in 0..cooks.size { cooks[i] < kitchen.cooks.size })
    and (every i in 0..cooks.size {
      every j in 0..i { cooks[i] != cooks[j] }
    })
    and (slot.oven is none) == (step.heat is none)
    and if slot.oven is some(oven) { oven < kitchen.ovens.size }
}

pub spec fn steps_are_in_order(bookings: [Booking]) -> Bool {
  every a in bookings {
    every b in bookings {
      if a.task.dish == b.task.dish and a.task.position < b.task.position {
        a.slot.end <= b.slot.start
      }
    }
  }
}

pub spec fn keeps_the_kitchen_safe(kitchen: Kitchen, bookings: [Booking]) -> Bool {
  no_cook_is_double_booked(bookings)
    and no_oven_has_two_temperatures(bookings)
    and no_oven_is_overfilled(kitchen, bookings)
    and steps_are_in_order(bookings)
    and every booking in bookings { has_what_it_needs(kitchen, booking) }
}

pub fn is_safe(kitchen: Kitchen, bookings: [Booking]) -> Bool {
  claim if result { keeps_the_kitchen_safe(kitchen, bookings) }
  claim if keeps_the_kitchen_safe(kitchen, bookings) { result }

  bookings.all(booking => is_equipped(kitchen, booking))
    and are_compatible(bookings)
    and ovens_have_room(kitchen, bookings)
}

fn is_equipped(kitchen: Kitchen, booking: Booking) -> Bool {
  claim result == has_what_it_needs(kitchen, booking)

  cooks = booking.slot.cooks
  for i, cook in cooks {
    if cook >= kitchen.cooks.size or cooks[..i].has(cook) { return false }
  }

  has_oven = match booking.slot.oven {
    some(oven) => oven < kitchen.ovens.size and booking.task.step.heat is not none
    none => booking.task.step.heat is none
  }

  has_oven and cooks.size == booking.task.step.hands
}

fn are_compatible(bookings: [Booking]) -> Bool {
  claim if result { no_cook_is_double_booked(bookings) }
  claim if result { no_oven_has_two_temperatures(bookings) }
  claim if result { steps_are_in_order(bookings) }
  claim if no_cook_is_double_booked(bookings)
      and no_oven_has_two_temperatures(bookings)
      and steps_are_in_order(bookings) {
    result
  }

  prove every a in bookings {
    every b in bookings {
      later_start = max(a.slot.start, b.slot.start)
      later_start >= min(a.slot.end, b.slot.end)
        or (is_during(a.slot, later_start) and is_during(b.slot, later_start))
    }
  }

  every i in 0..bookings.size {
    every j in 0..bookings.size { i == j or not clashes(bookings[i], bookings[j]) }
  }
}

fn clashes(a: Booking, b: Booking) -> Bool {
  comes_first = a.task.dish == b.task.dish and a.task.position < b.task.position
  if comes_first and a.slot.end > b.slot.start { return true }
  if max(a.slot.start, b.slot.start) >= min(a.slot.end, b.slot.end) { return false }

  shares_oven = a.slot.oven is not none and a.slot.oven == b.slot.oven
  (shares_oven and a.task.step.heat?.degrees != b.task.step.heat?.degrees)
    or a.slot.cooks.any(cook => b.slot.cooks.has(cook))
}

// An oven only gets fuller when a step starts, so those are the only instants to test.
fn ovens_have_room(kitchen: Kitchen, bookings: [Booking]) -> Bool {
  claim if result { no_oven_is_overfilled(kitchen, bookings) }
  claim if no_oven_is_overfilled(kitchen, bookings)
      and (every booking in bookings { has_what_it_needs(kitchen, booking) }) {
    result
  }

  for booking in bookings {
    oven = booking.slot.oven else continue
    racks = kitchen.ovens.get(oven) else return false
    if racks_in_use(bookings, oven, booking.slot.start) > racks { return false }
  }

  prove every oven in 0..kitchen.ovens.size {
    every time: Int { load(bookings, oven, time) <= kitchen.ovens[oven] }
  } by {
    fullest_at_a_start(kitchen, bookings, oven, time)
  }

  true
}

pub fn racks_in_use(bookings: [Booking], oven: Size, time: Time) -> Int {
  claim result == load(bookings, oven, time)

  var racks = 0
  for booking in bookings {
    heat = booking.task.step.heat else continue
    if booking.slot.oven == oven and booking.slot.start <= time < booking.slot.end {
      racks += heat.racks
    }
  }

  racks
}

spec fn fits_at_start(kitchen: Kitchen, bookings: [Booking], booking: Booking) -> Bool {
  oven = booking.slot.oven else return true
  oven < kitchen.ovens.size and load(bookings, oven, booking.slot.start) <= kitchen.ovens[oven]
}

// The position of the booking that went into this oven last, of those that are in it at this time,
// or -1 if it's empty.
spec fn last_in(bookings: [Booking], oven: Int, time: Int) -> Int {
  claim -1 <= result < bookings.size
  claim if result >= 0 { racks_taken(bookings[result], oven, time) > 0 }
  claim every booking in bookings {
    if racks_taken(booking, oven, time) > 0 {
      result >= 0 and booking.slot.start <= bookings[result].slot.start
    }
  }

  newest = bookings.last() else return -1
  before = last_in(bookings[..bookings.size - 1], oven, time)
  is_later = before < 0 or bookings[before].slot.start <= newest.slot.start
  if racks_taken(newest, oven, time) > 0 and is_later { bookings.size - 1 } else { before }
}

// Whatever is in an oven now was already in it when the last of them went in.
proof fn fullest_at_a_start(kitchen: Kitchen, bookings: [Booking], oven: Int, time: Int) {
  require 0 <= oven < kitchen.ovens.size
  require every booking in bookings { fits_at_start(kitchen, bookings, booking) }
  claim load(bookings, oven, time) <= kitchen.ovens[oven]

  last = last_in(bookings, oven, time)
  if last >= 0 {
    prove load(bookings, oven, time) <= load(bookings, oven, bookings[last].slot.start)
  }
}

// The jobs could all begin at once, while the steps that are `busy` carry on.
pub spec fn can_all_begin(kitchen: Kitchen, busy: [Booking], jobs: [Booking]) -> Bool {
  every at, job in jobs {
    has_what_it_needs(kitchen, job)
      and (every other in busy { get_along(job, other) })
      and (every before in 0..at { get_along(job, jobs[before]) })
      and if job.slot.oven is some(oven) {
        racks_in(busy, oven) + racks_in(jobs, oven) <= kitchen.ovens[oven]
      }
  }
}

// They have no cook in common, and are at one temperature if they're in one oven.
spec fn get_along(a: Booking, b: Booking) -> Bool {
  (every cook in a.slot.cooks { not b.slot.cooks.has(cook) })
    and if a.slot.oven is not none and a.slot.oven == b.slot.oven {
      a.task.step.heat?.degrees == b.task.step.heat?.degrees
    }
}

pub spec fn racks_in(bookings: [Booking], oven: Size) -> Int {
  bookings.sum(each => if each.slot.oven == oven { each.task.step.heat?.racks else 0 } else { 0 })
}

pub proof fn one_more_can_begin(kitchen: Kitchen, busy: [Booking], jobs: [Booking], job: Booking) {
  require can_all_begin(kitchen, busy, jobs), can_all_begin(kitchen, busy + jobs, [job])
  claim can_all_begin(kitchen, busy, jobs + [job])
}

pub spec fn has_every_step(meal: Meal, bookings: [Booking]) -> Bool {
  every dish_at, dish in meal.dishes {
    every position, step in dish.steps {
      any booking in bookings { is_task(booking.task, dish_at, position, step) }
    }
  }
}

pub spec fn has_nothing_else(meal: Meal, bookings: [Booking]) -> Bool {
  every booking in bookings { is_on_menu(meal, booking.task) }
}

// The bookings are in the menu's order, so no two are for the same step.
pub spec fn has_each_step_once(bookings: [Booking]) -> Bool {
  every j in 0..bookings.size {
    every i in 0..j { is_listed_before(bookings[i].task, bookings[j].task) }
  }
}

// A step that's done or underway is where it was marked, though an overrun makes it longer. Any
// other is still to come.
pub spec fn stays_where_it_was_marked(booking: Booking, now: Time) -> Bool {
  slot = booking.slot
  match booking.task.step.progress {
    :done(marked) => slot == marked
    :underway(marked) => slot.start == marked.start
      and slot.cooks == marked.cooks
      and slot.oven == marked.oven
      and slot.end == max(marked.end, now)
    :put_off(until) => slot.start >= now and slot.start >= until
    :waiting => slot.start >= now
  }
}

// Only a cook can end a step early, by saying that it's done.
pub spec fn has_its_full_time(booking: Booking) -> Bool {
  booking.task.step.progress is :done(_)
    or booking.slot.end - booking.slot.start >= booking.task.step.minutes * 60
}

pub spec fn course_of(meal: Meal, task: Task) -> Int { meal.dishes.get(task.dish)?.course else 0 }

// Here and below, `times` has the time that's planned for each course.
pub spec fn time_for(meal: Meal, times: [Time], task: Task) -> Int {
  times.get(course_of(meal, task)) else 0
}

// A course's turn comes at the serving time if it's first, or else its gap after the one before.
pub spec fn turn_of(meal: Meal, times: [Time], course: Int) -> Int {
  (some(before), some(own)) =
    (times.get(course - 1), meal.courses.get(course)) else return meal.serve_at
  before + own.gap_minutes * 60
}

pub spec fn own_delay(meal: Meal, times: [Time], course: Int) -> Int {
  (times.get(course) else 0) - turn_of(meal, times, course)
}

// Each course has a time, and none is before its turn.
pub spec fn keeps_the_gaps(meal: Meal, times: [Time]) -> Bool {
  times.size == meal.courses.size
    and every course in 0..times.size { times[course] >= turn_of(meal, times, course) }
}

pub spec fn is_late(meal: Meal, times: [Time]) -> Bool {
  any course in 0..times.size { own_delay(meal, times, course) > 0 }
}

pub spec fn are_no_later(times: [Time], others: [Time]) -> Bool {
  times.size == others.size and every course in 0..times.size { times[course] <= others[course] }
}

// Each course is served at its turn, or else just as its last step ends.
pub spec fn is_served_when_ready(meal: Meal, bookings: [Booking], times: [Time]) -> Bool {
  keeps_the_gaps(meal, times)
    and (every booking in bookings { booking.slot.end <= time_for(meal, times, booking.task) })
    and every course in 0..times.size {
      times[course] == turn_of(meal, times, course) or any booking in bookings {
        course_of(meal, booking.task) == course and booking.slot.end == times[course]
      }
    }
}

fn are_served_when_ready(meal: Meal, bookings: [Booking], times: [Time]) -> Bool {
  proved require is_in_courses(meal) and has_nothing_else(meal, bookings)
  claim result == is_served_when_ready(meal, bookings, times)

  if times.size != meal.courses.size { return false }
  for course, time in times {
    turn = if course == 0 {
      meal.serve_at
    } else {
      times[course - 1] + meal.courses[course].gap_minutes * 60
    }

    if time < turn { return false }
    if time > turn
        and not bookings.any(
          each => meal.course_of(each.task) == course and each.slot.end == time
        ) {
      return false
    }
  }

  bookings.all(booking => booking.slot.end <= times[meal.course_of(booking.task)])
}

// The bookings are for this meal, as it stands now.
pub spec fn follows_the_meal(meal: Meal, bookings: [Booking], now: Time, times: [Time]) -> Bool {
  has_every_step(meal, bookings)
    and has_each_step_once(bookings)
    and has_nothing_else(meal, bookings)
    and (every booking in bookings {
      stays_where_it_was_marked(booking, now) and has_its_full_time(booking)
    })
    and is_served_when_ready(meal, bookings, times)
}

pub fn is_faithful(meal: Meal, bookings: [Booking], now: Time, times: [Time]) -> Bool {
  proved require is_in_courses(meal)
  claim if result { follows_the_meal(meal, bookings, now, times) }
  claim if follows_the_meal(meal, bookings, now, times) { result }

  tasks = meal.tasks()
  spec booked = bookings.map(booking => booking.task)
  prove if follows_the_meal(meal, bookings, now, times) { tasks == booked } by {
    lists_agree(meal, tasks, meal, booked, tasks.size + 1)
  }

  tasks.size == bookings.size
    and (every at in 0..tasks.size { bookings[at].task == tasks[at] })
    and bookings.all(booking => is_timed_right(booking, now))
    and are_served_when_ready(meal, bookings, times)
}

fn is_timed_right(booking: Booking, now: Time) -> Bool {
  claim result == (stays_where_it_was_marked(booking, now) and has_its_full_time(booking))

  slot = booking.slot
  is_whole = slot.end - slot.start >= booking.task.step.seconds()
  match booking.task.step.progress {
    :done(marked) => slot == marked
    :underway(marked) => is_whole and slot == Slot { ..marked, end: max(marked.end, now) }
    :put_off(until) => is_whole and slot.start >= max(now, until)
    :waiting => is_whole and slot.start >= now
  }
}

// Every step is still on the menu, and takes as long as it did. One that's done hasn't changed, and
// one that was underway has the same start, cooks and oven.
pub spec fn keeps_what_has_started(before: Meal, after: Meal) -> Bool {
  after.dishes.size == before.dishes.size and every at, dish in before.dishes {
    after.dishes[at].steps.size == dish.steps.size
      and every position, step in dish.steps { is_kept(step, after.dishes[at].steps[position]) }
  }
}

spec fn is_kept(before: Step, after: Step) -> Bool {
  after.minutes == before.minutes and match before.progress {
    :done(_) => after.progress == before.progress
    :underway(was) => match after.progress {
      :underway(slot) | :done(slot) =>
        slot.start == was.start and slot.cooks == was.cooks and slot.oven == was.oven
      :waiting | :put_off(_) => false
    }
    :waiting | :put_off(_) => true
  }
}

// What an edit has to keep. Each step that has started is just as it was and where it was, in a
// kitchen that has only grown, and no other has started.
pub spec fn leaves_started_steps_alone(before: Meal, after: Meal) -> Bool {
  has_started_steps_of(before, after)
    and has_started_steps_of(after, before)
    and if before.has_started() {
      before.kitchen.cooks.is_prefix_of(after.kitchen.cooks)
        and before.kitchen.ovens.is_prefix_of(after.kitchen.ovens)
    }
}

spec fn has_started_steps_of(meal: Meal, other: Meal) -> Bool {
  every at, dish in other.dishes {
    every position, step in dish.steps {
      if step.has_started() {
        at < meal.dishes.size
          and position < meal.dishes[at].steps.size
          and meal.dishes[at].steps[position] == step
      }
    }
  }
}

// The two edits that may lose a mark are to remove a whole dish, and to clear every mark.
pub spec fn drops_dish(before: Meal, after: Meal, dish: Int) -> Bool {
  0 <= dish < before.dishes.size
    and after.dishes == before.dishes.without(dish)
    and (after.serve_at, after.kitchen, after.courses)
      == (before.serve_at, before.kitchen, before.courses)
}

pub spec fn clears_marks(before: Meal, after: Meal) -> Bool {
  differs_only_in_marks(before, after) and every dish in after.dishes {
    every step in dish.steps { step.progress is :waiting }
  }
}

// The courses may be numbered differently, but each dish is in one of the same name.
pub spec fn keeps_dishes_in_their_courses(before: Meal, after: Meal) -> Bool {
  after.dishes.size == before.dishes.size and every at, dish in before.dishes {
    if before.courses.get(dish.course) is some(was) {
      after.courses.get(after.dishes[at].course) is some(course) and course.name == was.name
    }
  }
}

// Times are shown and entered in whole minutes, though a file may give them seconds.
pub spec fn is_asked_earlier(before: Meal, after: Meal, dish: Int) -> Bool {
  (some(was), some(is_now)) = (before.dishes.get(dish), after.dishes.get(dish)) else return false
  after.asked_at(is_now.course).floor_div(60) < before.asked_at(was.course).floor_div(60)
}

pub spec fn leaves_no_stale_put_off(before: Meal, after: Meal) -> Bool {
  every at, dish in after.dishes {
    if is_asked_earlier(before, after, at) {
      every step in dish.steps { step.progress is not :put_off(_) }
    }
  }
}

// A dish that's asked for earlier loses its put-offs. No other step changes.
pub spec fn only_cancels_put_offs(before: Meal, after: Meal) -> Bool {
  after.kitchen == before.kitchen
    and after.dishes.size == before.dishes.size
    and every at, dish in before.dishes {
      after.dishes[at].steps.size == dish.steps.size and every position, step in dish.steps {
        is_cancelled = is_asked_earlier(before, after, at) and step.progress is :put_off(_)
        after.dishes[at].steps[position]
          == if is_cancelled { Step { ..step, progress: :waiting } } else { step }
      }
    }
}

// If this step finishes its dish, the whole minutes by which that then waits longer than it can.
pub spec fn minutes_too_long(meal: Meal, task: Task, ready_at: Int, serve_at: Int) -> Int {
  dish = meal.dishes.get(task.dish) else return 0
  seconds_over = serve_at - (ready_at + dish.wait_minutes * 60)
  if task.position + 1 == dish.steps.size and seconds_over > 0 { seconds_over / 60 } else { 0 }
}

pub spec fn total_too_long(meal: Meal, bookings: [Booking], times: [Time]) -> Int {
  bookings.sum(booking => {
    minutes_too_long(meal, booking.task, booking.slot.end, time_for(meal, times, booking.task))
  })
}

pub spec fn has_work_left(meal: Meal, tasks: [Task], course: Int) -> Bool {
  any task in tasks {
    course_of(meal, task) == course and task.step.progress is not :done(_)
  }
}

// When a course is served if the meal slips by a delay. One that's done, along with all those
// before it, stays where it is.
pub spec fn slipped_time(meal: Meal, tasks: [Task], times: [Time], delay: Int, course: Int) -> Int {
  is_over = every task in tasks {
    course_of(meal, task) > course or task.step.progress is :done(_)
  }

  (times.get(course) else 0) + if is_over { 0 } else { delay }
}

// Of the courses that have work left, this adds the most delay of its own, and is the earliest to.
// If none of them adds any, it's the last course that did.
pub spec fn is_most_delayed(meal: Meal, tasks: [Task], times: [Time], course: Int) -> Bool {
  delay = own_delay(meal, times, course)
  0 <= course < times.size and delay > 0 and every other in 0..times.size {
    if other != course and own_delay(meal, times, other) > 0 {
      if has_work_left(meal, tasks, other) {
        has_work_left(meal, tasks, course)
          and (own_delay(meal, times, other), course) < (delay, other)
      } else {
        has_work_left(meal, tasks, course) or other < course
      }
    }
  }
}

// Each holdup is true of these bookings, and they lead from one to the next and on to the time
// of the last one's course with no time to spare.
pub spec fn explains_lateness(
  meal: Meal,
  bookings: [Booking],
  holdups: [Holdup],
  now: Time,
  times: [Time],
) -> Bool {
  (every holdup in holdups { can_be_seen(meal, bookings, holdup, now, times) })
    and (every at in 0..holdups.size { is_passed_on(bookings, holdups, at) })
    and if holdups.last() is some(last) {
      any at in 0..bookings.size {
        bookings[at].slot.end == time_for(meal, times, bookings[at].task)
          and has_no_pause(bookings, last.task, at)
      }
    }
}

pub spec fn can_be_seen(
  meal: Meal,
  bookings: [Booking],
  holdup: Holdup,
  now: Time,
  times: [Time],
) -> Bool {
  Booking { task, slot } = bookings.get(holdup.task) else return false
  is_to_come = task.step.progress is :waiting | :put_off(_)
  match holdup.cause {
    :finished => task.step.progress is :done(_)
    :underway => task.step.progress is :underway(_)
    :put_off => task.step.progress == :put_off(slot.start)
    :starts_now => is_to_come and slot.start == now

    // It finishes a dish that will already have waited as long as it can.
    :held_back => is_to_come
      and slot.start > now
      and meal.dishes.get(task.dish) is some(dish)
      and task.position + 1 == dish.steps.size
      and time_for(meal, times, task) - slot.end >= dish.wait_minutes * 60
    :needs_oven(other) => bookings.get(other) is some(holder)
      and holder.slot.end == slot.start
      and slot.oven is not none
      and holder.slot.oven == slot.oven
    :needs_cook(other) => bookings.get(other) is some(holder)
      and holder.slot.end == slot.start
      and holder.slot.cooks.size > 0
      and any before in bookings {
        before.slot.end == slot.start and any cook in before.slot.cooks { slot.cooks.has(cook) }
      }
  }
}

// The first holdup waits for nothing. Each later one waits for the dish of the one before it.
spec fn is_passed_on(bookings: [Booking], holdups: [Holdup], at: Int) -> Bool {
  require 0 <= at < holdups.size

  match holdups[at].cause {
    :needs_cook(other) | :needs_oven(other) =>
      at > 0 and has_no_pause(bookings, holdups[at - 1].task, other)
    :finished | :underway | :put_off | :starts_now | :held_back => at == 0
  }
}

// One dish goes from the first of these bookings to the second without a pause.
pub spec fn has_no_pause(bookings: [Booking], from: Int, to: Int) -> Bool {
  0 <= from <= to < bookings.size
    and bookings[from].task.dish == bookings[to].task.dish
    and every at in from..to { bookings[at].slot.end == bookings[at + 1].slot.start }
}

pub fn shows_holdups(
  meal: Meal,
  bookings: [Booking],
  holdups: [Holdup],
  now: Time,
  times: [Time],
) -> Bool {
  claim result == explains_lateness(meal, bookings, holdups, now, times)

  var previous: Size? = none
  for at, holdup in holdups {
    invariant previous == holdups[..at].last()?.task
    invariant every i in 0..at {
      can_be_seen(meal, bookings, holdups[i], now, times) and is_passed_on(bookings, holdups, i)
    }

    if not is_true(meal, bookings, holdup, now, times) { return false }
    is_linked = match holdup.cause {
      :needs_cook(other) | :needs_oven(other) =>
        previous is some(from) and runs_on(bookings, from, other)
      :finished | :underway | :put_off | :starts_now | :held_back => previous is none
    }

    if not is_linked { return false }
    previous = holdup.task
  }

  last = previous else return true
  any at in last..bookings.size {
    runs_on(bookings, last, at)
      and bookings[at].slot.end == times[meal.course_of(bookings[at].task)]
  }
}

fn is_true(meal: Meal, bookings: [Booking], holdup: Holdup, now: Time, times: [Time]) -> Bool {
  claim result == can_be_seen(meal, bookings, holdup, now, times)

  Booking { task, slot } = bookings[holdup.task]
  match holdup.cause {
    :finished => task.step.progress is :done(_)
    :underway => task.step.progress is :underway(_)
    :put_off => task.step.progress == :put_off(slot.start)
    :starts_now => not task.step.has_started() and slot.start == now
    :held_back => not task.step.has_started()
      and slot.start > now
      and task.position + 1 == meal.dishes[task.dish].steps.size
      and times[meal.course_of(task)] - slot.end >= meal.dishes[task.dish].wait_minutes * 60
    :needs_oven(other) => slot.oven is not none
      and bookings[other].slot.oven == slot.oven
      and bookings[other].slot.end == slot.start
    :needs_cook(other) => not bookings[other].slot.cooks.is_empty()
      and bookings[other].slot.end == slot.start
      and bookings.any(before => {
        before.slot.end == slot.start and before.slot.cooks.any(cook => slot.cooks.has(cook))
      })
  }
}

fn runs_on(bookings: [Booking], from: Size, to: Size) -> Bool {
  claim result == has_no_pause(bookings, from, to)

  from <= to
    and bookings[from].task.dish == bookings[to].task.dish
    and every at in from..to { bookings[at].slot.end == bookings[at + 1].slot.start }
}
