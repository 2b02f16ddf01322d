// The forms for entering a meal: what each one asks, and how its answers are read.
import time { Date }
import unicode
import zone { Zone }
import ./calendar
import ./edits { Item }
import ./marks { Kind, Mark, MinutesAgo, Start }
import ./meal {
  Booking, Count, Course, Dish, Heat, Kitchen, Meal, Positive, Refusal, Step, Time, max_number,
}
import ./rules
import ./wording

pub data Field { label: Text, value: Text = "", hint: Text = "" }

// A new step or course is inserted at its position when the form is accepted. A new dish goes last,
// and joins `course`.
pub data Form {
  item: Item,
  is_new: Bool,
  title: Text,
  fields: List<Field>,
  course: Size = 0,
  problem: Text = "",
}

pub data InvalidField { at: Size, message: Text }

// Asks how long ago a step was started or done. For a start, it also asks whether the step has been
// done since, and in which oven if it needs one. `at` is a position in the plan's bookings.
pub data Question {
  at: Size,
  kind: Kind,
  minutes: Field = Field { label: "Minutes ago", hint: "1 to {marks.max_minutes_ago}" },
  done: Field? = none,
  oven: Field? = none,
  problem: Text = "",
}

pub fn Question.new(kitchen: Kitchen, at: Size, planned: Booking, kind: Kind) -> Question {
  if kind is not :started { return Question { at, kind } }
  oven = planned.slot.oven.map(oven => {
    Field { label: "Oven", value: "{oven + 1}", hint: "of {kitchen.ovens.size}" }
  })

  Question { at, kind, done: Field { label: "Done", hint: "min ago, or blank" }, oven }
}

fn Field.is_blank(self) -> Bool { unicode.trim(@value).is_empty() }

fn Field.number(self) -> Int? { unicode.trim(@value).to_int() }

// The mark is just what was typed, and the ovens are numbered from one.
pub spec fn Question.is_answered_by(self, mark: Mark) -> Bool {
  match mark {
    :started(start) => @kind is :started and @gives_start(start)
    :done(ago) => @kind is not :started and @minutes.number() == ago and 1 <= ago <= 999
    :late => false
  }
}

spec fn Question.gives_start(self, start: Start) -> Bool {
  has_end = if @done is some(field) and not field.is_blank() {
    start.done_ago is some(minutes) and field.number() == minutes and 1 <= minutes <= 999
  } else {
    start.done_ago is none
  }

  has_oven = match @oven {
    some(field) => start.oven is some(oven) and field.number() == oven + 1
    none => start.oven is none
  }

  @minutes.number() == start.ago and 1 <= start.ago <= 999 and has_end and has_oven
}

pub fn Question.answer(self, kitchen: Kitchen) -> Mark {
  claim if succeeds { @is_answered_by(result) }

  allowed = "a whole number from 1 to {marks.max_minutes_ago}"
  ago = minutes_ago(@minutes) else fail Refusal { message: "Minutes ago has to be {allowed}." }
  if @kind is not :started { return :done(ago) }

  var start = Start { ago }
  if @done is some(field) and not field.is_blank() {
    minutes = minutes_ago(field)
      else fail Refusal { message: "Done has to be blank, or {allowed}." }
    start.done_ago = minutes
  }

  field = @oven else return :started(start)
  if field.number() is some(number) and 1 <= number <= kitchen.ovens.size {
    return :started(Start { ..start, oven: Size(number - 1) })
  }

  fail Refusal { message: "Oven has to be a number from 1 to {kitchen.ovens.size}." }
}

fn minutes_ago(field: Field) -> MinutesAgo? {
  spec typed = unicode.trim(field.value).to_int()
  claim if typed is some(number) and 1 <= number <= 999 { result == number } else { result is none }

  number = try field.number()
  if number > 0 { MinutesAgo.of(number) } else { none }
}

pub fn for_item(meal: Meal, item: Item, local: Zone, now: Time) -> Form {
  (title, fields) = match item {
    :serving => ("Serving time", serving_fields(meal, local, now))
    :kitchen => ("Kitchen", kitchen_fields(meal.kitchen))
    :course(at) => ("Course", course_fields(meal.courses[at], at))
    :dish(dish) => ("Dish", dish_fields(meal.dishes[dish]))
    :step(dish, position) => {
      step = meal.dishes[dish].steps[position]
      edits.check_not_started(step)
      ("Step", step_fields(step))
    }
  }

  Form { item, is_new: false, title, fields }
}

pub fn for_new_course(meal: Meal, at: Size) -> Form {
  title: Text = if at == 0 {
    "New first course"
  } else {
    "New course after {meal.courses[at - 1].name}"
  }

  Form { item: :course(at), is_new: true, title, fields: course_fields(Course { name: "" }, at) }
}

pub fn for_new_dish(meal: Meal, course: Size) -> Form {
  fields = dish_fields(Dish { name: "", wait_minutes: 10 })
  title: Text = if meal.courses.size == 1 {
    "New dish"
  } else {
    "New dish for {meal.courses[course].name}"
  }

  Form { item: :dish(meal.dishes.size), is_new: true, title, fields, course }
}

pub fn for_new_step(meal: Meal, dish: Size, position: Size) -> Form {
  var fields = step_fields(Step { name: "", minutes: 1, hands: min(meal.kitchen.cooks.size, 1) })
  fields[1].value.clear()
  title = "New step for {meal.dishes[dish].name}"
  Form { item: :step(dish, position), is_new: true, title, fields }
}

// A date that has gone by is offered as today's, unless that dinner is still being cooked.
fn serving_fields(meal: Meal, local: Zone, now: Time) -> List<Field> {
  day = if meal.has_started() { meal.serve_at } else { max(meal.serve_at, now) }
  [
    Field { label: "Time", value: wording.clock(local, meal.serve_at), hint: "19:00 or 7pm" },
    Field { label: "Date", value: "{calendar.date_of(local, day)}", hint: "year-month-day" },
  ]
}

fn kitchen_fields(kitchen: Kitchen) -> List<Field> {
  racks = kitchen.ovens.map(count => "{count}").join(", ")
  [
    Field { label: "Cooks", value: kitchen.cooks.join(", "), hint: "names, with commas" },
    Field { label: "Racks", value: racks, hint: "3, 2 is two ovens" },
  ]
}

// The first course takes the serving time, so it isn't asked for a gap.
fn course_fields(course: Course, at: Size) -> List<Field> {
  name = Field { label: "Name", value: course.name }
  gap = Field { label: "Gap", value: "{course.gap_minutes}", hint: "minutes" }
  if at == 0 { [name] } else { [name, gap] }
}

fn dish_fields(dish: Dish) -> List<Field> {
  [
    Field { label: "Name", value: dish.name },
    Field { label: "Can wait", value: "{dish.wait_minutes}", hint: "minutes, once ready" },
  ]
}

fn step_fields(step: Step) -> List<Field> {
  degrees: Text = if step.heat is some(heat) { "{heat.degrees}" } else { "" }
  [
    Field { label: "Name", value: step.name },
    Field { label: "Minutes", value: "{step.minutes}" },
    Field { label: "Cooks", value: "{step.hands}", hint: "0 if unattended" },
    Field { label: "Degrees", value: degrees, hint: "blank for no oven" },
    Field { label: "Racks", value: "{step.heat?.racks else 1}", hint: "in one oven" },
  ]
}

pub fn Form.apply(self, edit meal: Meal, local: Zone) {
  // A new step that's put ahead of a started one is out of turn, so it can't be planned.
  claim if succeeds and marks.are_in_turn(meal) { rules.leaves_started_steps_alone(old meal, meal) }
  claim if succeeds { rules.leaves_no_stale_put_off(old meal, meal) }
  claim if succeeds {
    if @item is :serving | :course(_) {
      rules.only_cancels_put_offs(old meal, meal)
    } else {
      (meal.serve_at, meal.courses) == (old meal.serve_at, old meal.courses)
    }
  }

  match @item {
    :serving => {
      time = calendar.parse_time(@text(0)) else fail @invalid(0, "has to be like 19:00 or 7pm")
      date = Date.parse(@text(1)) else fail @invalid(1, "has to be like 2027-12-31")
      edits.move_dinner(edit meal, calendar.at(local, date, time))
    }
    :kitchen => meal.kitchen = @kitchen(meal)
    :course(at) => {
      var course = if @is_new { Course { name: "" } } else { meal.courses[at] }
      course.name = @name()
      if at > 0 { course.gap_minutes = @number(1, @text(1), 1) }
      if @is_new { return edits.add_course(edit meal, at, course) }
      edits.change_course(edit meal, at, course)
    }
    :dish(at) => {
      (name, wait_minutes) = (@name(), @number(1, @text(1), 0))
      if @is_new {
        return meal.dishes.push(Dish { name, wait_minutes, course: @course })
      }

      edit dish = meal.dishes[at]
      (dish.name, dish.wait_minutes) = (name, wait_minutes)
    }
    :step(dish, position) => {
      var step = @step()
      edit steps = meal.dishes[dish].steps
      if @is_new { return steps.insert(position, step) }
      edits.check_not_started(steps[position])
      step.progress = steps[position].progress
      steps[position] = step
    }
  }
}

fn Form.step(self) -> Step {
  var step = Step {
    name: @name(),
    minutes: @number(1, @text(1), 1),
    hands: @number(2, @text(2), 0),
  }

  if not @text(3).is_empty() {
    step.heat = Heat { degrees: @number(3, @text(3), 1), racks: @number(4, @text(4), 1) }
  }

  step
}

fn Form.kitchen(self, meal: Meal) -> Kitchen {
  claim if succeeds and meal.has_started() {
    meal.kitchen.cooks.is_prefix_of(result.cooks) and meal.kitchen.ovens.is_prefix_of(result.ovens)
  }

  cooks = @parts(0)
  if Set.of(cooks.map(name => unicode.lower(name))).size < cooks.size {
    fail @invalid(0, "need different names")
  }

  ovens = @parts(1).map(part => Positive(@number(1, part, 1)))

  // Marks name cooks and ovens by their positions, so those have to keep their meanings.
  if meal.has_started() {
    only_added = "can only be added at the end once a step has started"
    was = meal.kitchen
    if cooks.first_items(was.cooks.size) != was.cooks { fail @invalid(0, only_added) }
    if ovens.first_items(was.ovens.size) != was.ovens { fail @invalid(1, only_added) }
  }

  Kitchen { cooks, ovens }
}

fn Form.text(self, at: Size) -> Str { unicode.trim(@fields[at].value) }

fn Form.parts(self, at: Size) -> List<Text> {
  @text(at).split(',').map(part => "{unicode.trim(part)}").filter(part => not part.is_empty())
}

fn Form.name(self) -> Text {
  if @text(0).is_empty() { fail @invalid(0, "can't be blank") }
  @text(0)
}

fn Form.number(self, at: Size, text: Str, least: Count) -> Count {
  if text.to_int() is some(number) and least <= number <= max_number { return number }
  fail @invalid(at, "has to be a whole number from {least} to {max_number.with_commas()}")
}

fn Form.invalid(self, at: Size, complaint: Str) -> InvalidField {
  InvalidField { at, message: "{@fields[at].label} {complaint}." }
}
