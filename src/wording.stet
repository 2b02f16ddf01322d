// Puts times, lengths of time and the state of a plan into words.
import zone { Zone }
import extra/tui
import ./calendar
import ./marks { Mark, Start }
import ./meal { Booking, Meal, Refusal, Slot, Time }
import ./plan { Plan }
import ./planner/holdup { Holdup }
import ./room { Shortage }
import ./rules

// The room for a message on the narrowest screen.
const notice_columns = 78

pub fn clock(local: Zone, time: Time) -> Text { local.format("%H:%M", Moment.from_seconds(time)) }

// The format of a time with its seconds, unless they're zero.
fn exact_pattern(time: Time) -> Str {
  if time % 60 == 0 { "%H:%M" } else { "%H:%M:%S" }
}

fn exact_clock(local: Zone, time: Time) -> Text {
  local.format(exact_pattern(time), Moment.from_seconds(time))
}

// This rounds up to a minute, so that a delay is never made to look shorter than it is.
pub fn span(seconds: Int) -> Text {
  if seconds < 60 { return "{seconds} s" }
  minutes = seconds.ceil_div(60)
  if minutes < 60 { return "{minutes} min" }
  if minutes % 60 == 0 { "{minutes / 60} h" } else { "{minutes / 60} h {minutes % 60} min" }
}

// Who does a step, and in which oven. To keep the oven and its heat within this many columns, the
// wording is shortened first, and then the names are cut.
pub fn resources(meal: Meal, booking: Booking, columns: Size) -> Text {
  names = booking.slot.cooks.map(cook => meal.kitchen.cooks[cook]).join(", ")
  has_cooks = not booking.slot.cooks.is_empty()
  (some(oven), some(heat)) = (booking.slot.oven, booking.task.step.heat)
    else return if has_cooks { names } else { "unattended" }

  (long, short) = ("Oven {oven + 1} at {heat.degrees}°", "Oven {oven + 1} {heat.degrees}°")
  if not has_cooks { return first_that_fits([long], columns) else short }

  room_for_names = max(columns - tui.display_width(short) - 1, 0)
  first_that_fits(["{names}, {long}", "{names}, {short}"], columns)
    else "{tui.truncate(names, room_for_names)} {short}"
}

// What a step is waiting for, if it's due but its card doesn't say NOW. If it may be started all
// the same, this names its planned oven.
pub fn wait(plan: Plan, at: Size, local: Zone, now: Time, columns: Size) -> Text {
  booking = plan.bookings[at]
  _ = marks.slot_to_start(plan.meal, booking, Start { oven: plan.oven_to_start(at) }, now) catch e {
    return match e {
      Refusal(refusal) => refusal.message
      Shortage(lacking) => shortage(lacking, local, columns)
    }
  }

  oven = booking.slot.oven else return "Waiting for cooks."
  if not plan.calls.leave_too_few_cooks(plan.meal.kitchen, plan.bookings, at) {
    return "Oven {oven + 1} isn't free."
  }

  first_that_fits(["Oven {oven + 1}, waiting for cooks."], columns)
    else "Oven {oven + 1}, needs cooks"
}

// Why a step can't start. The one reason that gives a heat is shortened, so that it isn't cut.
pub fn shortage(lacking: Shortage, local: Zone, columns: Size = notice_columns) -> Text {
  match lacking {
    :cooks => "Too few cooks are free."
    :cooks_throughout => "Too few cooks have been free for all of that time."
    :any_oven(degrees) =>
      first_that_fits(["No oven has room at {degrees}°."], columns) else "No room at {degrees}°."
    :racks(oven, count) => "Oven {oven + 1} has only {count.with_noun("rack", "racks")}."
    :was_taken(oven, until) => "Oven {oven + 1} was taken until {exact_clock(local, until)}."
    :is_taken(oven, until) => "Oven {oven + 1} is taken until {exact_clock(local, until)}."
    :is_overrun(oven, label) => "Oven {oven + 1} is taken until {label} is done."
  }
}

pub fn first_that_fits(wordings: [Text], columns: Size) -> Text? {
  wordings.first_where(text => tui.display_width(text) <= columns)
}

// Offers another oven than the one that was named. `started` is the plan that taking it would give.
pub fn other_oven(named: Size, other: Size, plan: Plan, started: Plan) -> Text {
  var effect = "has room"
  if started.first_later_than(plan) is some(course) {
    effect = "makes {name_in_sentence(plan, course)} {span(started.late_seconds(course))} late"
  }

  "Oven {named + 1} is busy. Oven {other + 1} {effect}. Press s again to use it."
}

// What a mark did, given the slot that its step then has. One that's made afterwards gives the
// times that it recorded.
pub fn marked(label: Str, mark: Mark, slot: Slot, local: Zone) -> Text {
  match mark {
    :started(start) => marked_started(label, start, slot, local)
    :done(0) => "{label} is done."
    :done(_) => "{label} was done at {exact_clock(local, slot.end)}."
    :late => "{label} is running late."
  }
}

// A start gives its oven, and the step's name is cut to leave room for that.
fn marked_started(label: Str, given: Start, slot: Slot, local: Zone) -> Text {
  (start, end) = (exact_clock(local, slot.start), exact_clock(local, slot.end))
  has_end = given.done_ago is not none
  event: Text = if given.ago == 0 { "is started" } else { "was started at {start}" }
  oven = slot.oven
    else return if has_end { "{label} {event} and done at {end}." } else { "{label} {event}." }
  ending = if has_end {
    " was in Oven {oven + 1} from {start} to {end}."
  } else {
    " {event} in Oven {oven + 1}."
  }

  "{tui.truncate(label, notice_columns - ending.size)}{ending}"
}

// What an edit did, and then how many put-offs that cancelled.
pub fn edited(summary: Str, before: Meal, after: Meal) -> Text {
  cancelled = before.count_put_offs() - after.count_put_offs()
  match cancelled {
    0 => summary
    1 => "{summary} The put-off is cancelled."
    else => "{summary} {cancelled} put-offs are cancelled."
  }
}

// Cuts a course's name, so that there's room on its row for what's said of it.
pub fn short_name(name: Str) -> Text { tui.truncate(name, 24) }

// The screen's time, `now`, stands still for as long as the computer's clock is behind it.
pub fn stopped_timers(local: Zone, now: Time, clock_time: Time) -> Text? {
  if clock_time >= now { return none }

  time = exact_pattern(now)
  is_today = calendar.date_of(local, now) == calendar.date_of(local, clock_time)
  until =
    local.format(if is_today { time } else { "{time} on %-d %b %Y" }, Moment.from_seconds(now))
  "The clock was set back. The timers are stopped until {until}."
}

// When a course is planned for. This rounds as `span` does, so that the time and the delay agree.
pub fn serving_time(plan: Plan, course: Size) -> Time {
  late = plan.late_seconds(course)
  plan.serve_times[course] + if late < 60 { 0 } else { late.round_up(60) - late }
}

pub fn serving_clock(plan: Plan, local: Zone, course: Size) -> Text {
  clock(local, serving_time(plan, course))
}

// A time has its date too, if that isn't the serving time's.
pub fn asked_and_planned(plan: Plan, local: Zone, course: Size) -> Text {
  day = calendar.date_of(local, plan.meal.serve_at)
  times = [plan.serve_times[course] - plan.late_seconds(course), serving_time(plan, course)].map(
    time => {
      pattern = if calendar.date_of(local, time) == day { "%H:%M" } else { "%-d %b %H:%M" }
      local.format(pattern, Moment.from_seconds(time))
    }
  )

  "asked {times[0]}, planned {times[1]}"
}

fn course_name(plan: Plan, course: Size) -> Text { short_name(plan.meal.courses[course].name) }

// Dinner is what the program calls a meal's first course, and is an ordinary word in the middle of
// a sentence, as in "makes dinner late". Any other name is the caterer's, and stays as it was
// typed.
fn name_in_sentence(plan: Plan, course: Size) -> Text {
  name = course_name(plan, course)
  if name == "Dinner" { "dinner" } else { name }
}

// A lone course is headed with the time that was asked for, and one of several with its planned
// time.
pub fn heading_time(plan: Plan, local: Zone, now: Time) -> Text {
  is_lone = plan.meal.courses.size == 1
  time = if is_lone { plan.meal.serve_at } else { serving_time(plan, plan.next_course(now)) }
  has_date = is_lone or calendar.date_of(local, time) != calendar.date_of(local, now)
  local.format(if has_date { "%a %-d %b %H:%M" } else { "%H:%M" }, Moment.from_seconds(time))
}

// How the last course stands, for when there's no other to speak of.
pub fn verdict(plan: Plan, local: Zone) -> Text {
  last = plan.serve_times.size - 1
  is_ready = plan.bookings.all(booking => booking.task.step.progress is :done(_))
  serving = serving_clock(plan, local, last)
  if plan.bookings.is_empty() { return "There's nothing to cook yet. Press 3 for the menu." }
  if plan.late_seconds(last) == 0 {
    return if is_ready { "Everything is ready for {serving}." } else { "On time for {serving}." }
  }

  tense = if is_ready { "was" } else { "will be" }
  "{course_name(plan, last)} {tense} {span(plan.late_seconds(last))} late, at {serving}."
}

pub data Forecast { text: Text, is_late: Bool }

// How late each course will be from `next` on, in two rows at most. If they don't all fit, it gives
// the first that's late, or else the next, and the last.
pub fn forecasts(plan: Plan, local: Zone, next: Size, columns: Size) -> List<List<Forecast>> {
  last = plan.serve_times.size - 1
  var rows = List<List<Forecast>>(), room = 0
  for course in next..=last {
    each = forecast(plan, local, course)
    width = tui.display_width(each.text)
    if width > room {
      if rows.size == 2 { break }
      rows.push([])
      room = columns
    }

    rows[rows.size - 1].push(each)
    room -= width + 1
    if course == last { return rows }
  }

  first = List
      .filled_by(last - next, offset => Size(next + offset))
      .first_where(course => plan.late_seconds(course) > 0)
    else next
  more = Forecast { text: "…", is_late: plan.late_seconds(first) > 0 }
  [[forecast(plan, local, first), more], [forecast(plan, local, last)]]
}

fn forecast(plan: Plan, local: Zone, course: Size) -> Forecast {
  late = plan.late_seconds(course)
  state: Text = if late == 0 { "on time for" } else { "{span(late)} late, at" }
  text = "{course_name(plan, course)} {state} {serving_clock(plan, local, course)}."
  Forecast { text, is_late: late > 0 }
}

// What holds up the courses from `next` on: the holdups of one of them, or else the late course
// that they follow.
pub fn explanation(plan: Plan, local: Zone, next: Size) -> Text {
  held_up = plan.held_up_course() else return ""
  if held_up < next {
    late = span(plan.late_seconds(next - 1))
    origin: Text = if held_up < next - 1 { " because of {course_name(plan, held_up)}" } else { "" }
    return "{course_name(plan, next)} follows {course_name(plan, next - 1)}, which was {late} late{origin}."
  }

  // A course that's held back is named as its holdup is explained.
  if plan.meal.courses.size == 1 or plan.holdups[0].cause is :held_back {
    return holdups(plan, local, held_up)
  }

  "{course_name(plan, held_up)} is held up. {holdups(plan, local, held_up)}"
}

// The root of the delay, and then one sentence for each kind of wait that passes it on. That's
// about a step of the course itself, if one waits in that way.
fn holdups(plan: Plan, local: Zone, course: Size) -> Text {
  var sentences = List<Text>()
  for kind in plan.holdups.group_by(holdup => kind_of(holdup)).values() {
    own = kind.first_where(holdup => plan.meal.course_of(plan.bookings[holdup.task].task) == course)
    more = if kind.size > 1 { " (and {kind.size - 1} more)" } else { "" }
    sentences.push("{explain(plan, local, course, own else kind[0])}{more}.")
  }

  sentences.join(" ")
}

fn kind_of(holdup: Holdup) -> Int {
  match holdup.cause {
    :finished | :underway | :put_off | :starts_now | :held_back => 0
    :needs_oven(_) => 1
    :needs_cook(_) => 2
  }
}

fn explain(plan: Plan, local: Zone, course: Size, holdup: Holdup) -> Text {
  Booking { task, slot } = plan.bookings[holdup.task]
  dish = plan.meal.dishes[task.dish]
  overrun = slot.end - slot.start - task.step.seconds()
  reason: Text = match holdup.cause {
    :finished => "was done at {clock(local, slot.end)}"
    :underway if overrun > 0 => "is running {span(overrun)} over"
    :underway => "is underway until {clock(local, slot.end)}"
    :put_off => "is put off until {clock(local, slot.start)}"
    :starts_now => {
      left = dish.steps[task.position..].sum(step => step.seconds())
      "has yet to start, with {span(left)} to go on that dish"
    }
    :held_back =>
      return "{course_name(plan, course)} is held back to keep {dish.name} from waiting too long"
    :needs_cook(_) => "waits for a cook"
    :needs_oven(other) => "waits for the oven that {dish_name(plan, other)} is in"
  }

  "{dish.label(task.step)} {reason}"
}

fn dish_name(plan: Plan, at: Size) -> Str { plan.meal.dishes[plan.bookings[at].task.dish].name }

// Names the dishes that will wait longer than they can, if there are any.
pub fn overwaits(plan: Plan) -> Text? {
  claim (result is none) == (rules.total_too_long(plan.meal, plan.bookings, plan.serve_times) == 0)

  parts = plan.overwaits()
    .map(((dish, minutes)) => "{plan.meal.dishes[dish].name} by {span(minutes * 60)}")
  if parts.is_empty() { none } else { "Waiting too long: {parts.join(", ")}." }
}
