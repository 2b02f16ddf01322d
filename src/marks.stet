// Marking a step as started, done or running late. Marks are facts about the kitchen, which the
// planner reads and never writes.
part proofs/marks

import ./loads { all_cooks }
import ./meal {
  Booking, Dish, Kitchen, Meal, Progress, Refusal, Slot, Step, Task, Time, differs_only_in_marks,
  is_on_calendar, is_task, lists_the_steps,
}
import ./room { Shortage }
import ./rules

// How much later one press of the key makes a step.
pub const delay_minutes = 5

pub const max_minutes_ago = 999
pub type MinutesAgo = Int where 0 <= it <= max_minutes_ago

pub data Start {
  ago: MinutesAgo = 0,           // How long before it's marked the step really started.
  done_ago: MinutesAgo? = none,  // How long ago it was done, if it has been.
  oven: Size? = none,            // An oven step is refused without one.
}

pub type Mark = started(Start) | done(ago: MinutesAgo) | late

// Which mark a key asks for.
pub type Kind = started | done | late

// Records a mark on the step of a planned booking.
pub fn apply(edit meal: Meal, planned: Booking, mark: Mark, now: Time) {
  require planned.task.dish < meal.dishes.size
  require planned.task.position < meal.dishes[planned.task.dish].steps.size

  claim if fails { meal == old meal }
  claim differs_only_in_marks(old meal, meal) and rules.keeps_what_has_started(old meal, meal)
  claim if were_made_by(old meal, now) { were_made_by(meal, now) }

  claim if succeeds {
    Task { dish, position, .. } = planned.task
    is_recorded(
      (old meal).dishes[dish].steps[position],
      meal.dishes[dish].steps[position],
      planned.slot.start,
      mark,
      now,
    )
  }

  // No other step is touched.
  claim every dish_at, dish in (old meal).dishes {
    every position, step in dish.steps {
      (dish_at == planned.task.dish and position == planned.task.position)
        or meal.dishes[dish_at].steps[position] == step
    }
  }

  task = planned.task
  step = meal.dishes[task.dish].steps[task.position]
  progress = match mark {
    :started(start) => {
      slot = slot_to_start(meal, planned, start, now)
      if start.done_ago is none { Progress.underway(slot) } else { Progress.done(slot) }
    }
    :done(ago) => finished(step, now, ago)
    :late => delayed(step, planned.slot.start, now)
  }

  meal.dishes[task.dish].steps[task.position].progress = progress
}

// A start or a finish is just that many minutes ago. A start is in the oven that was given, and is
// for the step's full time unless it was given an end. A delay is five minutes.
pub spec fn is_recorded(
  before: Step,
  after: Step,
  planned_start: Time,
  mark: Mark,
  now: Time,
) -> Bool {
  match (mark, before.progress) {
    (:started(start), :waiting | :put_off(_)) => after.progress is :underway(slot) | :done(slot)
      and slot.start == now - start.ago * 60
      and (before.heat is none or slot.oven == start.oven)
      and match start.done_ago {
        some(minutes) => after.progress is :done(_) and slot.end == now - minutes * 60
        none => after.progress is :underway(_) and slot.end == slot.start + before.minutes * 60
      }
    (:late, :waiting | :put_off(_)) =>
      after.progress is :put_off(until) and until == max(planned_start, now) + 300
    (:late, :underway(was)) => after.progress is :underway(slot)
      and slot.end == max(was.end, now) + 300
      and slot.oven == was.oven
    (:done(ago), :underway(was)) =>
      after.progress is :done(slot) and slot.end == now - ago * 60 and slot.oven == was.oven
    else => false
  }
}

// Fails unless the step is underway.
pub fn slot_to_finish(step: Step) -> Slot {
  match step.progress {
    :underway(slot) => slot
    :done(_) => fail Refusal { message: "{step.name} is already done." }
    :waiting | :put_off(_) => fail Refusal { message: "{step.name} hasn't been started." }
  }
}

fn finished(step: Step, now: Time, ago: MinutesAgo) -> Progress {
  (slot, end) = (slot_to_finish(step), now - ago * 60)
  if end < slot.start {
    fail Refusal { message: "{step.name} was started {how_recently(slot.start, now)}." }
  }

  :done(Slot { ..slot, end })
}

// This rounds down, so that it gives the most minutes that don't go back past that time.
fn how_recently(time: Time, now: Time) -> Text {
  minutes = (now - time) / 60
  if minutes == 0 { "under a minute ago" } else { "only {minutes} min ago" }
}

fn delayed(step: Step, planned_start: Time, now: Time) -> Progress {
  match step.progress {
    :underway(slot) => :underway(Slot { ..slot, end: max(slot.end, now) + delay_minutes * 60 })
    :done(_) => fail Refusal { message: "{step.name} is already done." }
    :waiting | :put_off(_) => :put_off(max(planned_start, now) + delay_minutes * 60)
  }
}

// Fails if the step has started, or one ahead of it in its dish isn't done.
pub fn check_turn(meal: Meal, task: Task) {
  steps = meal.dishes[task.dish].steps
  if steps[task.position].has_started() {
    fail Refusal { message: "{steps[task.position].name} has already been started." }
  }

  if steps[..task.position].first_where(each => each.progress is not :done(_)) is some(unfinished) {
    fail Refusal { message: "{unfinished.name} has to be done first." }
  }
}

// The slot that a start would record. It gets the cooks that it wants if they're free from then on,
// or until it was done, and otherwise any that are. It only ever takes the oven that it's given.
pub fn slot_to_start(meal: Meal, wanted: Booking, given: Start, now: Time) -> Slot {
  task = wanted.task
  step = meal.dishes[task.dish].steps[task.position]
  (start, end) = (now - given.ago * 60, given.done_ago.map(minutes => now - minutes * 60))
  check_turn(meal, task)
  check_times(meal, task, start, end, now)

  others = going_between(meal, start, end, now)
  cooks = room.find_cooks(meal.kitchen, others, step.hands, wanted.slot.cooks) else {
    fail if given.ago == 0 { Shortage.cooks } else { Shortage.cooks_throughout }
  }

  slot = Slot { start, end: end else (start + step.seconds()), cooks }
  heat = step.heat else return slot
  oven = given.oven else fail Shortage.any_oven(heat.degrees)
  if not room.has_had_room(meal.kitchen, others, heat, oven, start) {
    fail room.why_not(meal, others, heat, oven, now)
  }

  Slot { ..slot, oven }
}

// Fails if a step would have started before the one ahead of it ended, or ended before it started.
fn check_times(meal: Meal, task: Task, start: Time, end: Time?, now: Time) {
  steps = meal.dishes[task.dish].steps
  if steps[..task.position].last() is some(ahead)
      and ahead.progress is :done(done)
      and start < done.end {
    fail Refusal { message: "{ahead.name} was done {how_recently(done.end, now)}." }
  }

  if end is some(time) and time < start {
    fail Refusal {
      message: "{steps[task.position].name} can't have been done before it was started.",
    }
  }
}

// The steps that were going at any time from this start to this end, or else up to now. One that's
// underway keeps what it has until it's marked done, so it will still be going in a second.
fn going_between(meal: Meal, start: Time, end: Time?, now: Time) -> List<Booking> {
  until = end else (now + 1)
  recorded(meal.tasks(), now + 1)
    .filter(other => max(other.slot.start, start) < min(other.slot.end, until))
}

// Where a step that has started stands at this time. One that overruns is still going.
pub fn recorded_slot(step: Step, now: Time) -> Slot? {
  match step.progress {
    :underway(slot) => Slot { ..slot, end: max(slot.end, now) }
    :done(slot) => slot
    :waiting | :put_off(_) => none
  }
}

fn recorded(tasks: [Task], now: Time) -> List<Booking> {
  claim records(tasks, result, now)

  var bookings = List<Booking>()
  for task in tasks {
    if recorded_slot(task.step, now) is some(slot) { bookings.push(Booking { task, slot }) }
  }

  bookings
}

// The clock's time, unless it has been set back to before a step was started or finished.
pub fn present(meal: Meal, clock: Time) -> Time {
  claim result >= clock and were_made_by(meal, result)
  claim if were_made_by(meal, clock) { result == clock }

  var latest = clock
  tasks = meal.tasks()
  for task in tasks {
    match task.step.progress {
      :underway(slot) => latest = max(latest, slot.start)
      :done(slot) => latest = max(latest, slot.end)
      :waiting | :put_off(_) => {}
    }
  }

  latest
}

// When a step was last started or finished.
pub spec fn marked_at(step: Step) -> Time? {
  match step.progress {
    :underway(slot) => slot.start
    :done(slot) => slot.end
    :waiting | :put_off(_) => none
  }
}

pub spec fn were_made_by(meal: Meal, now: Time) -> Bool {
  every dish in meal.dishes {
    every step in dish.steps {
      if marked_at(step) is some(time) { time <= now }
    }
  }
}

// A step has only started if the ones before it in its dish were done by then.
pub spec fn are_in_turn(meal: Meal) -> Bool {
  every dish in meal.dishes {
    every position, step in dish.steps {
      every earlier in 0..position { follows(dish.steps[earlier], step) }
    }
  }
}

pub spec fn follows(earlier: Step, later: Step) -> Bool {
  if later.progress is :underway(slot) | :done(slot) {
    earlier.progress is :done(done) and done.end <= slot.start
  }
}

// The slot that a step holds at this time, if nothing more is ever marked done.
pub spec fn held_slot(step: Step, time: Int) -> Slot? {
  match step.progress {
    :underway(slot) => if slot.start <= time { slot } else { none }
    :done(slot) => if slot.start <= time < slot.end { slot } else { none }
    :waiting | :put_off(_) => none
  }
}

pub spec fn held_share(step: Step, resource: Int, time: Int) -> Int {
  if held_slot(step, time) is some(slot) { loads.amount(step, slot.oven, resource) } else { 0 }
}

// The steps that have started keep the rules, however long those that are underway go on.
pub spec fn fit_the_kitchen(kitchen: Kitchen, steps: [Step]) -> Bool {
  opaque

  (every step in steps { is_well_marked(kitchen, step) })
    and (every i in 0..steps.size {
      every j in 0..steps.size {
        every time: Int { i == j or can_overlap(steps[i], steps[j], time) }
      }
    })
    and every resource in all_cooks..kitchen.ovens.size {
      every time: Int {
        steps.sum(step => held_share(step, resource, time)) <= loads.capacity(kitchen, resource)
      }
    }
}

pub spec fn is_well_marked(kitchen: Kitchen, step: Step) -> Bool {
  match step.progress {
    :underway(slot) =>
      rules.is_enough(kitchen, step, slot) and slot.end - slot.start >= step.minutes * 60
    :done(slot) => rules.is_enough(kitchen, step, slot) and slot.end >= slot.start
    :waiting | :put_off(_) => true
  }
}

pub spec fn can_overlap(a: Step, b: Step, time: Int) -> Bool {
  (some(of_a), some(of_b)) = (held_slot(a, time), held_slot(b, time)) else return true
  (every cook in of_a.cooks { not of_b.cooks.has(cook) })
    and if of_a.oven is not none and of_a.oven == of_b.oven { a.heat?.degrees == b.heat?.degrees }
}

pub spec fn are_consistent(meal: Meal) -> Bool {
  are_in_turn(meal) and fit_the_kitchen(meal.kitchen, meal.steps())
}

// Fails unless these marks could have been made by `apply`. A meal that has been edited, or read
// from a file, has to pass this before it's planned.
pub fn check_consistent(meal: Meal) {
  claim if succeeds { are_consistent(meal) }

  for dish in meal.dishes { check_dish(dish) }

  // A second after the last mark, everything that's underway is going at once.
  tasks = meal.tasks()
  last_mark = present(meal, 0)
  bookings = recorded(tasks, last_mark + 1)
  if not rules.is_safe(meal.kitchen, bookings) {
    fail Refusal { message: "The steps that have started don't fit the kitchen." }
  }

  proof safe_marks_are_consistent(meal, tasks, bookings, last_mark + 1)
}

spec fn could_be_marked(dish: Dish) -> Bool {
  every position, step in dish.steps {
    has_possible_times(step)
      and if step.has_started() {
        every earlier in 0..position { dish.steps[earlier].progress is :done(_) }
      }
  }
}

fn check_dish(dish: Dish) {
  claim if succeeds { could_be_marked(dish) }

  for position, step in dish.steps {
    if position > 0 and step.has_started() and dish.steps[position - 1].progress is not :done(_) {
      fail Refusal { message: "{dish.label(step)} has started, so nothing can go before it." }
    }

    if not has_possible_times(step) {
      fail Refusal { message: "{dish.label(step)} has impossible times." }
    }
  }
}

fn has_possible_times(step: Step) -> Bool {
  match step.progress {
    :waiting => true
    :put_off(until) => is_on_calendar(until)
    :underway(slot) => is_possible(slot) and slot.end - slot.start >= step.seconds()
    :done(slot) => is_possible(slot)
  }
}

fn is_possible(slot: Slot) -> Bool {
  is_on_calendar(slot.start) and is_on_calendar(slot.end) and slot.start <= slot.end
}
