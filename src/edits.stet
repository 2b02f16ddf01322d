// The parts of a meal that can be edited, and the edits that need no form.
import ./marks
import ./meal { Course, Meal, Refusal, Step, Time, usual_gap_minutes }
import ./rules

// A course or a dish is given by its position, and a step by its dish's and its own.
pub type Item = serving | kitchen | course(Size) | dish(Size) | step(Size, Size)

pub fn items(meal: Meal) -> List<Item> {
  var courses = List.filled_by(meal.courses.size, at => List.filled(1, Item.course(at)))
  for dish_at, dish in meal.dishes {
    edit listed = courses[dish.course]
    listed.push(:dish(dish_at))
    for position in 0..dish.steps.size { listed.push(:step(dish_at, position)) }
  }

  var all: List<Item> = [:serving, :kitchen]
  for listed in take courses { all.append(listed) }
  all
}

// The course that an item is listed under, unless it's above them all.
pub fn course_of(meal: Meal, item: Item) -> Size? {
  match item {
    :serving | :kitchen => none
    :course(course) => course
    :dish(dish) | :step(dish, _) => meal.dishes[dish].course
  }
}

pub fn check_not_started(step: Step) {
  if step.has_started() {
    fail Refusal { message: "{step.name} has started, so it can't be changed." }
  }
}

// Returns the name of what was removed. A whole dish can be dropped even once it has started.
pub fn remove(edit meal: Meal, item: Item) -> Text {
  claim if succeeds and item is :dish(dish) {
    rules.drops_dish(old meal, meal, dish)
  } else {
    (rules.leaves_started_steps_alone(old meal, meal) or not marks.are_in_turn(old meal))
      and rules.leaves_no_stale_put_off(old meal, meal)
  }

  claim if succeeds and item is :course(_) { rules.only_cancels_put_offs(old meal, meal) }

  match item {
    :serving | :kitchen => fail Refusal {
      message: "Only a course, a dish or a step can be removed.",
    }
    :course(course) => remove_course(edit meal, course)
    :dish(dish) => meal.dishes.remove(dish).name
    :step(dish, position) => {
      check_not_started(meal.dishes[dish].steps[position])
      meal.dishes[dish].steps.remove(position).name
    }
  }
}

fn remove_course(edit meal: Meal, course: Size) -> Text {
  claim if fails { meal == old meal } else { rules.only_cancels_put_offs(old meal, meal) }
  claim if succeeds { rules.keeps_dishes_in_their_courses(old meal, meal) }

  if meal.courses.size == 1 {
    fail Refusal { message: "The only course can't be removed." }
  }

  if meal.dishes.any(dish => dish.course == course) {
    fail Refusal { message: "A course can't be removed while it has dishes." }
  }

  before = copy meal
  name = meal.courses.remove(course).name
  for edit dish in meal.dishes {
    if dish.course > course { dish.course -= 1 }
  }

  cancel_put_offs(edit meal, before)
  name
}

pub fn add_course(edit meal: Meal, at: Size, take course: Course) {
  claim rules.only_cancels_put_offs(old meal, meal)
  claim rules.keeps_dishes_in_their_courses(old meal, meal)

  before = copy meal
  if at == 0 { meal.courses[0].gap_minutes = usual_gap_minutes }
  meal.courses.insert(at, course)
  for edit dish in meal.dishes {
    if dish.course >= at { dish.course += 1 }
  }

  cancel_put_offs(edit meal, before)
}

pub fn change_course(edit meal: Meal, at: Size, take course: Course) {
  claim rules.only_cancels_put_offs(old meal, meal)

  before = copy meal
  meal.courses[at] = course
  cancel_put_offs(edit meal, before)
}

// Moves a dish to a neighboring course. It keeps its position among the dishes, and so its letter.
pub fn move_dish(edit meal: Meal, dish: Size, offset: Int) {
  claim if fails { meal == old meal } else { rules.only_cancels_put_offs(old meal, meal) }

  course = meal.dishes[dish].course + offset
  if meal.courses.get(course) is none { fail Refusal { message: "It can't move any further." } }
  before = copy meal
  meal.dishes[dish].course = course
  cancel_put_offs(edit meal, before)
}

// Swaps a step with its neighbor in the dish, and returns where it is now.
pub fn move_step(edit meal: Meal, item: Item, offset: Int) -> Item {
  claim rules.leaves_started_steps_alone(old meal, meal)

  :step(dish, position) = item else fail Refusal { message: "Only a dish or a step can be moved." }
  edit steps = meal.dishes[dish].steps
  neighbor = steps.get(position + offset)
    else fail Refusal { message: "It can't move any further." }
  check_not_started(steps[position])
  check_not_started(neighbor)
  steps.swap(position, position + offset)
  :step(dish, position + offset)
}

// Every course moves with it, since each follows the one before by its gap.
pub fn set_serving_time(edit meal: Meal, serve_at: Time) {
  claim rules.only_cancels_put_offs(old meal, meal) and meal.serve_at == serve_at

  before = copy meal
  meal.serve_at = serve_at
  cancel_put_offs(edit meal, before)
}

// A step is put off until a time that suited its dish, so asking for that earlier cancels it.
fn cancel_put_offs(edit meal: Meal, before: Meal) {
  proved require meal.kitchen == before.kitchen and meal.dishes.size == before.dishes.size
  proved require every at, dish in meal.dishes { dish.steps == before.dishes[at].steps }
  claim rules.only_cancels_put_offs(before, meal)
  claim (meal.serve_at, meal.courses) == (old meal.serve_at, old meal.courses)
    and every at, dish in (old meal).dishes { meal.dishes[at].course == dish.course }

  (was_asked, asked) = (before.asked_times(), meal.asked_times())
  for at, was in before.dishes {
    edit dish = meal.dishes[at]
    if asked[dish.course].floor_div(60) >= was_asked[was.course].floor_div(60) { continue }
    dish.steps = was.steps.map(step => {
      if step.progress is :put_off(_) { Step { ..step, progress: :waiting } } else { step }
    })
  }
}

// Makes the menu ready for another service.
pub fn clear_marks(edit meal: Meal) {
  claim rules.clears_marks(old meal, meal)

  for edit dish in meal.dishes {
    for edit step in dish.steps { step.progress = :waiting }
  }
}
