// The forms for entering a meal and for recording a mark afterwards: what each one asks, and how
// its answers are read.
import time { Date }
import unicode
import zone { Zone }
import ./calendar
import ./edits { Item }
import ./fields { Field, InvalidField, Label }
import ./marks { Mark, MinutesAgo, Start }
import ./meal { Booking, Count, Course, Dish, Heat, Kitchen, Meal, Positive, Step, Time }
import ./rules
import ./wording

// A new step or course is inserted at its position when the form is accepted. A new dish goes last,
// and joins `course`.
pub data Entry { item: Item, is_new: Bool, course: Size = 0 }

pub type Event = started | done

// Asks how long ago a step was started or done. `at` is a position in the plan's bookings.
pub data Question { at: Size, event: Event }

pub type Purpose = entry(Entry) | question(Question)

// A box of fields. `problem` says why its answers were last refused.
pub data Form { purpose: Purpose, title: Text, fields: List<Field>, problem: Text = "" }

pub fn Form.find(self, label: Label) -> read Field? {
  @fields.first_where(field => field.label == label)
}

fn Form.field(self, label: Label) -> read Field {
  @find(label) else panic("a form is only read for the fields that it was given")
}

// A start is also asked whether the step has been done since, and in which oven if it needs one.
pub fn for_question(question: Question, kitchen: Kitchen, planned: Booking) -> Form {
  var asked: List<Field> = [Field { label: :minutes_ago, hint: "1 to {marks.max_minutes_ago}" }]
  if question.event is :started {
    asked.push(Field { label: :done, hint: "min ago, or blank" })
    if planned.slot.oven is some(oven) {
      asked.push(Field { label: :oven, value: "{oven + 1}", hint: "of {kitchen.ovens.size}" })
    }
  }

  Form { purpose: :question(question), title: "When was it {question.event.name}?", fields: asked }
}

// The mark is just what was typed, and the ovens are numbered from one.
pub spec fn Form.is_answered_by(self, event: Event, mark: Mark) -> Bool {
  match (event, mark) {
    (:started, :started(start)) => {
      has_end = if @find(:done) is some(field) and not unicode.trim(field.value).is_empty() {
        start.done_ago is some(minutes) and @says_minutes(:done, minutes)
      } else {
        start.done_ago is none
      }

      has_oven = match @find(:oven) {
        some(field) => start.oven is some(oven) and unicode.trim(field.value).to_int() == oven + 1
        none => start.oven is none
      }

      @says_minutes(:minutes_ago, start.ago) and has_end and has_oven
    }
    (:done, :done(ago)) => @says_minutes(:minutes_ago, ago)
    else => false
  }
}

spec fn Form.says_minutes(self, label: Label, minutes: Int) -> Bool {
  @find(label) is some(field)
    and unicode.trim(field.value).to_int() == minutes
    and 1 <= minutes <= 999
}

pub fn Form.answer(self, event: Event, kitchen: Kitchen) -> Mark {
  claim if succeeds { @is_answered_by(event, result) }

  allowed = fields.whole_number(1, marks.max_minutes_ago)
  ago = minutes_ago(@field(:minutes_ago)) else fail @invalid(:minutes_ago, "has to be {allowed}")
  if event is :done { return :done(ago) }

  var start = Start { ago }
  if @find(:done) is some(field) and not field.is_blank() {
    minutes = minutes_ago(field) else fail field.invalid("has to be blank, or {allowed}")
    start.done_ago = minutes
  }

  if @find(:oven) is some(field) {
    number = field.number_in(1, kitchen.ovens.size)
      else fail field.invalid("has to be a number from 1 to {kitchen.ovens.size}")
    start.oven = Size(number - 1)
  }

  :started(start)
}

fn minutes_ago(field: Field) -> MinutesAgo? {
  spec typed = unicode.trim(field.value).to_int()
  claim if typed is some(number) and 1 <= number <= 999 { result == number } else { result is none }

  MinutesAgo(try field.number_in(1, marks.max_minutes_ago))
}

pub fn for_item(meal: Meal, item: Item, local: Zone, now: Time) -> Form {
  (title, asked) = match item {
    :serving => ("Serving time", serving_fields(meal, local, now))
    :kitchen => ("Kitchen", kitchen_fields(meal.kitchen))
    :course(at) => ("Course", course_fields(meal.courses[at], at))
    :dish(dish) => ("Dish", dish_fields(meal.dishes[dish]))
    :step(dish, position) => {
      step = meal.dishes[dish].steps[position]
      edits.check_not_started(step)
      ("Step", step_fields(step.name, "{step.minutes}", step.hands, step.heat))
    }
  }

  Form { purpose: :entry(Entry { item, is_new: false }), title, fields: asked }
}

pub fn for_new_course(meal: Meal, at: Size) -> Form {
  title: Text = if at == 0 {
    "New first course"
  } else {
    "New course after {meal.courses[at - 1].name}"
  }

  Form {
    purpose: :entry(Entry { item: :course(at), is_new: true }),
    title,
    fields: course_fields(Course { name: "" }, at),
  }
}

pub fn for_new_dish(meal: Meal, course: Size) -> Form {
  asked = dish_fields(Dish { name: "", wait_minutes: 10 })
  title: Text = if meal.courses.size == 1 {
    "New dish"
  } else {
    "New dish for {meal.courses[course].name}"
  }

  Form {
    purpose: :entry(Entry { item: :dish(meal.dishes.size), is_new: true, course }),
    title,
    fields: asked,
  }
}

pub fn for_new_step(meal: Meal, dish: Size, position: Size) -> Form {
  asked = step_fields(name: "", minutes: "", hands: min(meal.kitchen.cooks.size, 1), heat: none)
  title = "New step for {meal.dishes[dish].name}"
  Form {
    purpose: :entry(Entry { item: :step(dish, position), is_new: true }),
    title,
    fields: asked,
  }
}

// A date that has gone by is offered as today's, unless that dinner is still being cooked.
fn serving_fields(meal: Meal, local: Zone, now: Time) -> List<Field> {
  day = if meal.has_started() { meal.serve_at } else { max(meal.serve_at, now) }
  [
    Field { label: :time, value: wording.clock(local, meal.serve_at), hint: "19:00 or 7pm" },
    Field { label: :date, value: "{calendar.date_of(local, day)}", hint: "year-month-day" },
  ]
}

fn kitchen_fields(kitchen: Kitchen) -> List<Field> {
  racks = kitchen.ovens.map(count => "{count}").join(", ")
  [
    Field { label: :cooks, value: kitchen.cooks.join(", "), hint: "names, with commas" },
    Field { label: :racks, value: racks, hint: "3, 2 is two ovens" },
  ]
}

// The first course takes the serving time, so it isn't asked for a gap.
fn course_fields(course: Course, at: Size) -> List<Field> {
  name = Field { label: :name, value: course.name }
  gap = Field { label: :gap, value: "{course.gap_minutes}", hint: "minutes" }
  if at == 0 { [name] } else { [name, gap] }
}

fn dish_fields(dish: Dish) -> List<Field> {
  [
    Field { label: :name, value: dish.name },
    Field { label: :can_wait, value: "{dish.wait_minutes}", hint: "minutes, once ready" },
  ]
}

fn step_fields(name: Str, minutes: Str, hands: Count, heat: Heat?) -> List<Field> {
  degrees: Text = if heat is some(needed) { "{needed.degrees}" } else { "" }
  [
    Field { label: :name, value: name },
    Field { label: :minutes, value: minutes },
    Field { label: :cooks, value: "{hands}", hint: "0 if unattended" },
    Field { label: :degrees, value: degrees, hint: "blank for no oven" },
    Field { label: :racks, value: "{heat?.racks else 1}", hint: "in one oven" },
  ]
}

pub fn Form.apply(self, entry: Entry, edit meal: Meal, local: Zone) {
  // A new step that's put ahead of a started one is out of turn, so it can't be planned.
  claim if succeeds and marks.are_in_turn(meal) { rules.leaves_started_steps_alone(old meal, meal) }
  claim if succeeds { rules.leaves_no_stale_put_off(old meal, meal) }
  claim if succeeds {
    if entry.item is :serving | :course(_) {
      rules.only_cancels_put_offs(old meal, meal)
    } else {
      (meal.serve_at, meal.courses) == (old meal.serve_at, old meal.courses)
    }
  }

  match entry.item {
    :serving => edits.set_serving_time(edit meal, @serving_time(local))
    :kitchen => meal.kitchen = @kitchen(meal)
    :course(at) => {
      var course = if entry.is_new { Course { name: "" } } else { meal.courses[at] }
      course.name = @name()
      if @find(:gap) is some(gap) { course.gap_minutes = gap.count(least: 1) }
      if entry.is_new { return edits.add_course(edit meal, at, course) }
      edits.change_course(edit meal, at, course)
    }
    :dish(at) => {
      (name, wait_minutes) = (@name(), @field(:can_wait).count(least: 0))
      if entry.is_new {
        return meal.dishes.push(Dish { name, wait_minutes, course: entry.course })
      }

      edit dish = meal.dishes[at]
      (dish.name, dish.wait_minutes) = (name, wait_minutes)
    }
    :step(dish, position) => {
      var step = @step()
      edit steps = meal.dishes[dish].steps
      if entry.is_new { return steps.insert(position, step) }
      edits.check_not_started(steps[position])
      step.progress = steps[position].progress
      steps[position] = step
    }
  }
}

fn Form.serving_time(self, local: Zone) -> Time {
  time = calendar.parse_time(@field(:time).text())
    else fail @invalid(:time, "has to be like 19:00 or 7pm")
  date = Date.parse(@field(:date).text()) else fail @invalid(:date, "has to be like 2027-12-31")
  calendar.at(local, date, time)
}

fn Form.step(self) -> Step {
  var step = Step {
    name: @name(),
    minutes: @field(:minutes).count(least: 1),
    hands: @field(:cooks).count(least: 0),
  }

  if not @field(:degrees).is_blank() {
    step.heat = Heat {
      degrees: @field(:degrees).count(least: 1),
      racks: @field(:racks).count(least: 1),
    }
  }

  step
}

fn Form.kitchen(self, meal: Meal) -> Kitchen {
  claim if succeeds and meal.has_started() {
    meal.kitchen.cooks.is_prefix_of(result.cooks) and meal.kitchen.ovens.is_prefix_of(result.ovens)
  }

  cooks = @field(:cooks).parts().map(part => "{part.text()}")
  if Set.of(cooks.map(name => unicode.lower(name))).size < cooks.size {
    fail @invalid(:cooks, "need different names")
  }

  ovens = @field(:racks).parts().map(part => Positive(part.count(least: 1)))

  // Marks name cooks and ovens by their positions, so those have to keep their meanings.
  if meal.has_started() {
    only_added = "can only be added at the end once a step has started"
    was = meal.kitchen
    if cooks.first_items(was.cooks.size) != was.cooks { fail @invalid(:cooks, only_added) }
    if ovens.first_items(was.ovens.size) != was.ovens { fail @invalid(:racks, only_added) }
  }

  Kitchen { cooks, ovens }
}

fn Form.name(self) -> Text {
  if @field(:name).is_blank() { fail @invalid(:name, "can't be blank") }
  @field(:name).text()
}

fn Form.invalid(self, label: Label, complaint: Str) -> InvalidField {
  @field(label).invalid(complaint)
}
