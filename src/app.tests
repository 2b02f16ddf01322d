import random
import ./helpers {
  at_time, costs_no_more_than, could_serve_sooner, in_courses, long_sample, random_dinner, seven,
}
import ./plan { due_at }
import ./rules
import ./sample
import ./view_tests/scenes { in_service }

type Action = mark(Kind) | wait | remove_dish | undo | restart

test "whatever is done to a large dinner, it's late only for a reason that can be seen" {
  set_time_limit(120s)
  var rng = random.new(each(0..4)), clock = at_time(17, 0)
  var app = App.new(Plan.new(random_dinner(edit rng, 20), clock), Zone.new_utc())
  expect not could_serve_sooner(app.plan)

  actions: List<Action> = [
    :mark(:started),
    :wait,
    :mark(:done),
    :mark(:late),
    :remove_dish,
    :wait,
    :undo,
    :restart,
  ]
  for action in actions {
    match action {
      :mark(kind) => app.mark(kind)
      :wait => clock += rng.below(600)
      :remove_dish => app.remove(:dish(rng.below(20)))
      :undo => app.undo()
      :restart => app = App.new(Plan.new(app.plan.meal, clock), app.local)
    }

    app.tick(clock)
    expect not could_serve_sooner(app.plan)
    plan = app.plan
    expect rules.shows_holdups(plan.meal, plan.bookings, plan.holdups, clock, plan.serve_times)
  }
}

// Lets this many seconds go by with no key pressed.
fn App.wait(edit self, seconds: Int) {
  before = @plan
  @tick(@now + seconds)
  expect costs_no_more_than(seconds, before, @plan)
}

// Marks a step, unless that's refused. A start that strays from the plan may cost any time.
fn App.press(edit self, at: Size, kind: Kind) {
  before = @plan
  @selected = at
  @mark(kind)
  if @offered_oven() is not none { @mark(kind) }
  (planned, slot) = (before.bookings[at].slot, @plan.bookings[at].slot)
  if kind is :started and (slot.start, slot.oven) != (planned.start, planned.oven) { return }
  expect costs_no_more_than(if kind is :late { 5 * 60 } else { 0 }, before, @plan)
}

// It takes a large menu to show a bad replan, since on a small one the search mends it.
test "whatever happens during service, a delay costs dinner no more than its length" {
  set_time_limit(120s)
  dish_count = each(2, 4, 8, 14, 17, 20, 26)
  var rng = random.new(dish_count)
  meal = each(random_dinner(edit rng, dish_count), long_sample(dish_count, [3, 2]))
  serve_at_random(meal, 20, edit rng)
}

test "whatever happens during service, a delay costs no course more than its length" {
  set_time_limit(120s)
  (dish_count, course_count, turns) =
    each((3, 2, 60), (4, 3, 60), (6, 5, 60), (9, 3, 30), (16, 3, 15))
  var rng = random.new(dish_count)
  meal = each(random_dinner(edit rng, dish_count), long_sample(dish_count, [3, 2]))
  serve_at_random(in_courses(meal, course_count, edit rng), turns, edit rng)
}

fn serve_at_random(meal: Meal, turns: Size, edit rng: random.Rng) {
  var app = App.new(Plan.new(meal, seven - rng.below(150) * 60), Zone.new_utc())
  var changed_at = List<Time>()
  for _ in 0..turns {
    agenda = app.plan.agenda()
    next = agenda.first() else break
    booking = app.plan.bookings[next]
    match rng.below(8) {
      0 | 1 => app.wait(rng.between(1, 2))
      2 => app.wait(rng.below(1800))
      3 | 4 => {
        app.wait(max((due_at(booking) else app.now) - app.now, 0))
        app.press(next, if booking.task.step.has_started() { :done } else { :started })
      }
      5 | 6 => app.press(agenda[rng.below(agenda.size)], Kind.all[rng.below(Kind.all.size)])
      else => if changed_at.pop() is some(then) {
        before = app.changes[changed_at.size].plan
        app.undo()
        expect costs_no_more_than(app.now - then, before, app.plan)
      }
    }

    changed_at.grow_to(app.changes.size, app.now)
    expect not could_serve_sooner(app.plan)
  }
}

fn App.fill_in(edit self, label: Label, value: Str) {
  edit form = @form else panic("a form is open")
  edit field = form.fields.first_where(each => each.label == label) else panic("it has that field")
  field.value = value
}

fn App.answer(edit self, item: Item, label: Label, value: Str) {
  @open_form(item)
  @fill_in(label, value)
  expect @accept_form() is none and @form is none
}

test "renaming a dish during service doesn't make dinner late" {
  var app = in_service(long_sample(9, [3, 2]), at_time(16, 45), 3)
  expect app.plan.late_seconds(0) == 0
  app.answer(:dish(0), :name, "Sirloin")
  expect app.plan.late_seconds(0) == 0 and app.plan.overwaits().is_empty()
}

// The sample, opened at 16:40 with only two cooks, after this many marks that were just on time.
// The search can't always find so tight a plan again, so an edit has to carry on with this one.
fn tight_service(presses: Int) -> App {
  var meal = sample.dinner(seven)
  meal.kitchen.cooks = ["Ana", "Ben"]
  app = in_service(meal, at_time(16, 40), presses)
  expect shortfall(app.plan) == (0, 0)
  app
}

test "removing any dish leaves a tight dinner on time" {
  set_time_limit(120s)
  before = tight_service(each(3, 6))
  for at, food in before.plan.meal.dishes {
    var app = copy before
    app.remove(:dish(at))
    expect not app.plan.meal.dishes.has(food) and shortfall(app.plan) == (0, 0)
  }
}

test "removing a step leaves a tight dinner on time" {
  set_time_limit(120s)
  before = tight_service(6)
  for (dish, position) in [(0, 2), (2, 0), (6, 1)] {
    var app = copy before
    app.remove(:step(dish, position))
    expect app.plan.bookings.size == before.plan.bookings.size - 1 and shortfall(app.plan) == (0, 0)
  }
}

fn App.add_rinse(edit self, after: Item) {
  @add_step(after)
  @fill_in(:name, "Rinse")
  @fill_in(:minutes, "1")
  @fill_in(:cooks, "0")
  expect @accept_form() is none and @form is none
}

test "adding a step where there's time for it leaves a tight dinner on time" {
  set_time_limit(120s)
  before = tight_service(6)
  for dish in [2, 3, 7] {
    var app = copy before
    app.add_rinse(:step(dish, 0))
    expect app.plan.bookings.size == before.plan.bookings.size + 1 and shortfall(app.plan) == (0, 0)
  }
}

test "an edit that asks no more of the kitchen never costs dinner anything" {
  set_time_limit(120s)
  (cooks, minutes_left, presses) =
    each((2, 130, 2), (2, 145, 12), (2, 300, 20), (3, 100, 5), (3, 138, 18))
  var meal = long_sample(9, [3, 2]), rng = random.new(presses)
  meal.kitchen.cooks.truncate(cooks)
  before = in_service(meal, seven - minutes_left * 60, presses)

  // Removing a dish's last step could leave it ready too soon.
  removable = before.plan.meal.tasks().filter(task => {
    not task.step.has_started() and task.position + 1 < meal.dishes[task.dish].steps.size
  })

  for kind in 0..6 {
    var app = copy before
    task = removable[rng.below(removable.size)]
    match kind {
      0 => app.answer(:step(task.dish, task.position), :name, "Stir")
      1 => app.answer(:dish(task.dish), :can_wait, "{meal.dishes[task.dish].wait_minutes + 1}")
      2 => app.answer(:kitchen, :cooks, "{meal.kitchen.cooks.join(", ")}, Dev")
      3 => app.answer(:kitchen, :racks, "3, 2, 1")
      4 => app.remove(:step(task.dish, task.position))
      else => app.remove(:dish(task.dish))
    }

    expect app.plan.meal != before.plan.meal and shortfall(app.plan) <= shortfall(before.plan)
  }

  var postponed = copy before
  postponed.answer(:serving, :time, "19:02")
  delay = max(postponed.plan.meal.serve_at - before.plan.serve_times[0], 0)
  expect costs_no_more_than(delay, before.plan, postponed.plan)
}

fn shortfall(plan: Plan) -> (Int, Int) {
  (plan.overwaits().sum(warning => warning.1), plan.late_seconds(0))
}

test "a step that's added where there's time for it doesn't make dinner late" {
  var app = in_service(long_sample(9, [3, 2]), at_time(16, 45), 3)
  app.add_rinse(:step(5, 0))
  expect app.plan.meal.dishes[5].steps.size == 3
  expect shortfall(app.plan) == (0, 0)
}

test "a late dinner can lose an oven that its plan was using" {
  var app = App.new(Plan.new(long_sample(9, [3, 2]), at_time(17, 20)), Zone.new_utc())
  app.answer(:kitchen, :racks, each("3", "1, 2", "3, 1"))
  expect app.plan.meal.kitchen.ovens != [3, 2] and not could_serve_sooner(app.plan)
}

test "whatever is marked, moving dinner changes only the put-offs, and only if it's earlier" (
  presses: List<(u8, Kind)>,
  seconds_past_seven: u8,
) {
  (time, date, minutes_later) = each(
    ("19:00", "2027-01-05", -1440),
    ("18:59", "2027-01-06", -1),
    ("19:00", "2027-01-06", 0),
    ("19:01", "2027-01-06", 1),
    ("18:00", "2027-01-07", 1380),
  )

  meal = Meal { ..long_sample(2, [3]), serve_at: seven + seconds_past_seven % 60 }
  var app = App.new(Plan.new(meal, at_time(14, 0)), Zone.new_utc())
  for (at, pressed) in presses.first_items(8) { app.press(at % app.plan.bookings.size, pressed) }

  before = app.plan.meal
  var expected = Meal { ..before, serve_at: seven + minutes_later * 60 }
  for task in before.tasks() {
    if minutes_later < 0 and task.step.progress is :put_off(_) {
      expected.dishes[task.dish].steps[task.position].progress = :waiting
    }
  }

  app.open_form(:serving)
  app.fill_in(:time, time)
  app.fill_in(:date, date)
  expect app.accept_form() is none and app.plan.meal == expected
  expect app.notice?.text.contains("cancelled") == (expected.dishes != before.dishes)
  app.undo()
  expect app.plan.meal == before
}

// When a dish is asked for, in minutes after the serving time.
fn minutes_to(meal: Meal, dish: Size) -> Int {
  meal.courses[1..meal.dishes[dish].course + 1].sum(course => Int(course.gap_minutes))
}

test "whatever is marked, editing the courses changes only the put-offs of dishes that come earlier" (
  presses: List<(u8, Kind)>,
  changes: List<(u8, u8, u8)>,
) {
  var meal = helpers.three_bakes()
  meal.kitchen.ovens = [1, 1]
  var app = App.new(Plan.new(meal, at_time(18, 30)), Zone.new_utc())
  for (at, pressed) in presses.first_items(6) { app.press(at % 3, pressed) }

  for (kind, at, minutes) in changes.first_items(6) {
    (before, course) = (app.plan.meal, at % app.plan.meal.courses.size)
    match kind % 4 {
      0 => app.move_item(:dish(at % 3), if minutes % 2 == 0 { -1 } else { 1 })
      1 => app.remove(:course(course))
      2 => if course > 0 { app.answer(:course(course), :gap, "{1 + minutes % 60}") }
      else => {
        app.add_course(if minutes % 2 == 0 { :serving } else { :course(course) })
        app.fill_in(:name, "Cheese")
        expect app.accept_form() is none
      }
    }

    after = app.plan.meal
    for task in before.tasks() {
      is_earlier = minutes_to(after, task.dish) < minutes_to(before, task.dish)
      expect after.dishes[task.dish].steps[0].progress
        == if is_earlier and task.step.progress is :put_off(_) {
          :waiting
        } else {
          task.step.progress
        }
    }

    if after == before { continue }
    expect app.notice?.text.contains("cancelled")
      == (after.count_put_offs() < before.count_put_offs())
  }
}

test "during a tight service, renaming a course or adding one at the end makes none later" {
  set_time_limit(120s)
  var rng = random.new(each(0..3))
  meal = in_courses(long_sample(9, [3]), 3, edit rng)
  var app = in_service(meal, at_time(17, 20), 4)

  before = app.plan
  app.answer(:course(1), :name, "Fish")
  expect costs_no_more_than(0, before, app.plan)
  app.add_course(:course(2))
  app.fill_in(:name, "Speeches")
  expect app.accept_form() is none and costs_no_more_than(0, before, app.plan)
}
