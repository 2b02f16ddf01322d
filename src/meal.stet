// What the caterer enters: the kitchen, the courses, the dishes and the serving time, and how far
// each step has got.
import json { Json }

// A time, in seconds since 1970 began.
pub type Time = Int

// Whether this is in the years 1970 to 9999.
pub fn is_on_calendar(time: Time) -> Bool { 0 <= time < 253_402_300_800 }

// The forms take numbers of up to five digits, which keeps every sum far from overflowing.
pub const max_number = 99_999
pub type Count = Int where 0 <= it <= max_number
pub type Positive = Int where 1 <= it <= max_number

// Each oven is given by its number of racks.
pub data Kitchen { cooks: List<Text>, ovens: List<Positive> }

// Degrees are only ever compared with each other, so any one scale will do.
pub data Heat { degrees: Positive, racks: Positive = 1 }

pub type Progress =
  | waiting
  | put_off(until: Time)  // It hasn't started, and the caterer says that it can't before then.
  | underway(Slot)        // The slot ends when the step is expected to.
  | done(Slot)

// `hands` is how many cooks the step occupies from its start to its end.
pub data Step {
  name: Text,
  minutes: Positive,
  hands: Count = 0,
  heat: Heat? = none,
  progress: Progress = :waiting,
}

// The steps are done in order. The finished dish can then wait for `wait_minutes`. `course` is a
// position in the meal's courses.
pub data Dish { name: Text, wait_minutes: Count, steps: List<Step> = [], course: Size = 0 }

pub const usual_gap_minutes = 30

// The gap is after the course before it, so the first course's isn't used.
pub data Course { name: Text, gap_minutes: Positive = usual_gap_minutes }

// The first course is asked for at `serve_at`.
pub data Meal {
  serve_at: Time,
  kitchen: Kitchen,
  dishes: List<Dish> = [],
  courses: List<Course> = [Course { name: "Dinner" }],
}

pub Meal is Json { is_saved = true }

// A step, with the position of its dish in the menu and its own position in that dish.
pub data Task { dish: Size, position: Size, step: Step }

// When a step is done, by whom and in which oven. It doesn't include the instant `end`.
pub data Slot { start: Time, end: Time, cooks: List<Size> = [], oven: Size? = none }

pub data Booking { task: Task, slot: Slot }

// A reason that a meal can't be planned or a change can't be made, in words for the caterer.
pub data Refusal { message: Text }

pub fn Step.seconds(self) -> Int { @minutes * 60 }

pub fn Step.has_started(self) -> Bool {
  claim result == not (@progress is :waiting | :put_off(_))

  @progress is :underway(_) | :done(_)
}

pub fn Meal.has_started(self) -> Bool {
  claim result == any dish in @dishes {
    any step in dish.steps { step.has_started() }
  }

  @dishes.any(dish => dish.steps.any(step => step.has_started()))
}

pub fn Meal.count_put_offs(self) -> Int {
  @dishes.sum(dish => dish.steps.count(step => step.progress is :put_off(_)))
}

// There's at least one course, and each dish is in one.
pub spec fn is_in_courses(meal: Meal) -> Bool {
  meal.courses.size > 0 and every dish in meal.dishes { dish.course < meal.courses.size }
}

// The seconds from the serving time to when a course is asked for.
pub spec fn gaps_up_to(courses: [Course], course: Int) -> Int {
  if not (0 < course < courses.size) { return 0 }
  gaps_up_to(courses, course - 1) + courses[course].gap_minutes * 60
}

pub spec fn Meal.asked_at(self, course: Int) -> Int { @serve_at + gaps_up_to(@courses, course) }

// When each course is served if none is late.
pub fn Meal.asked_times(self) -> List<Time> {
  claim result.size == @courses.size and every at, time in result { time == @asked_at(at) }

  var times = List<Time>()
  for course in @courses {
    times.push(if times.last() is some(last) { last + course.gap_minutes * 60 } else { @serve_at })
  }

  times
}

// Fails unless each dish is in a course, and each course is on the calendar.
pub fn Meal.check_courses(self) {
  claim if succeeds { is_in_courses(self) }

  if @courses.is_empty() or @dishes.any(dish => dish.course >= @courses.size) {
    fail Refusal { message: "A meal needs a course, and each dish has to be in one." }
  }

  if not (is_on_calendar(@serve_at) and @asked_times().all(is_on_calendar)) {
    fail Refusal { message: "Dinner has to be in the years 1970 to 9999." }
  }
}

pub spec fn is_task(task: Task, dish: Int, position: Int, step: Step) -> Bool {
  task.dish == dish and task.position == position and task.step == step
}

pub spec fn is_on_menu(meal: Meal, task: Task) -> Bool {
  task.dish < meal.dishes.size
    and task.position < meal.dishes[task.dish].steps.size
    and task.step == meal.dishes[task.dish].steps[task.position]
}

pub spec fn is_listed_before(a: Task, b: Task) -> Bool {
  a.dish < b.dish or (a.dish == b.dish and a.position < b.position)
}

// The tasks are every step of every dish, in the menu's order, and nothing else.
pub spec fn lists_the_steps(meal: Meal, tasks: [Task]) -> Bool {
  lists_the_steps_before(meal, tasks, meal.dishes.size, 0)
}

spec fn lists_the_steps_before(
  meal: Meal,
  tasks: [Task],
  end_dish: Int,
  end_position: Int,
) -> Bool {
  (every task in tasks {
    is_on_menu(meal, task)
      and (task.dish < end_dish or (task.dish == end_dish and task.position < end_position))
  })
    and (every j in 0..tasks.size {
      every i in 0..j { is_listed_before(tasks[i], tasks[j]) }
    })
    and every dish_at, dish in meal.dishes {
      every position, step in dish.steps {
        if dish_at < end_dish or (dish_at == end_dish and position < end_position) {
          any task in tasks { is_task(task, dish_at, position, step) }
        }
      }
    }
}

// So a dish's steps are side by side in the list.
pub proof fn steps_are_adjacent(meal: Meal, tasks: [Task], at: Int) {
  require lists_the_steps(meal, tasks), 0 <= at < tasks.size
  claim if tasks[at].position > 0 {
    at > 0
      and tasks[at - 1].dish == tasks[at].dish
      and tasks[at - 1].position + 1 == tasks[at].position
  }

  claim (tasks[at].position + 1 < meal.dishes[tasks[at].dish].steps.size)
    == (at + 1 < tasks.size and tasks[at + 1].position > 0)

  task = tasks[at]
  steps = meal.dishes[task.dish].steps
  prove if task.position > 0 {
    any other in tasks {
      is_task(other, task.dish, task.position - 1, steps[task.position - 1])
    }
  }
}

// The same meal, but for how far its steps have got.
pub spec fn differs_only_in_marks(a: Meal, b: Meal) -> Bool {
  (a.serve_at, a.kitchen, a.courses) == (b.serve_at, b.kitchen, b.courses)
    and a.dishes.size == b.dishes.size
    and every at, dish in a.dishes {
      other = b.dishes[at]
      (other.name, other.wait_minutes, other.course) == (dish.name, dish.wait_minutes, dish.course)
        and other.steps.size == dish.steps.size
        and every position, step in dish.steps {
          other.steps[position] == Step { ..step, progress: other.steps[position].progress }
        }
    }
}

// So marks don't change which step is where in the list.
pub proof fn lists_agree(a: Meal, of_a: [Task], b: Meal, of_b: [Task], count: Int) {
  require differs_only_in_marks(a, b), lists_the_steps(a, of_a), lists_the_steps(b, of_b)
  require count >= 0
  claim min(of_a.size, count) == min(of_b.size, count) and every at in 0..min(of_a.size, count) {
    of_a[at].dish == of_b[at].dish and of_a[at].position == of_b[at].position
  }

  if count > 0 {
    at = count - 1
    lists_agree(a, of_a, b, of_b, at)
  }
}

pub spec fn Meal.steps(self) -> [Step] { @dishes.flat_map(dish => dish.steps) }

pub fn Meal.tasks(self) -> List<Task> {
  claim lists_the_steps(self, result)
  claim result.map(task => task.step) == @steps()

  var tasks = List<Task>()
  for dish_at, dish in @dishes {
    for position, step in dish.steps {
      invariant lists_the_steps_before(self, tasks, dish_at, position)
      invariant tasks.map(task => task.step)
        == @dishes[..dish_at].flat_map(each => each.steps) + dish.steps[..position]

      tasks.push(Task { dish: dish_at, position, step })
    }
  }

  tasks
}

pub fn Meal.course_of(self, task: Task) -> Size { @dishes[task.dish].course }

pub fn Meal.label(self, task: Task) -> Text { @dishes[task.dish].label(task.step) }

pub fn Dish.label(self, step: Step) -> Text { "{@name}: {step.name}" }

// Fails if a step needs more than the whole kitchen has, since no amount of time would help.
pub fn Meal.check_kitchen_suffices(self) {
  for dish in @dishes {
    for step in dish.steps {
      if step.hands > @kitchen.cooks.size {
        fail Refusal {
          message: "{dish.label(step)} needs more cooks than the kitchen's {@kitchen.cooks.size}.",
        }
      }

      if step.heat is some(heat) and not @kitchen.ovens.any(racks => racks >= heat.racks) {
        racks = heat.racks.with_noun("rack", "racks")
        fail Refusal { message: "{dish.label(step)} needs an oven with {racks}." }
      }
    }
  }
}
