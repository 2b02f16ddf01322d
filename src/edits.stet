// The parts of a meal that can be edited, and the edits that need no form.
import ./marks
import ./meal { Meal, Refusal, Step, Time }
import ./rules

// A dish is given by its position, and a step by its dish's and its own.
pub type Item = serving | kitchen | dish(Size) | step(Size, Size)

pub fn items(meal: Meal) -> List<Item> {
  var all: List<Item> = [:serving, :kitchen]
  for dish_at, dish in meal.dishes {
    all.push(:dish(dish_at))
    for position in 0..dish.steps.size { all.push(:step(dish_at, position)) }
  }

  all
}

pub fn check_not_started(step: Step) {
  if step.has_started() {
    fail Refusal { message: "{step.name} has started, so it can't be changed." }
  }
}

// Returns the name of what was removed. A whole dish can be dropped even once it has started.
pub fn remove(edit meal: Meal, item: Item) -> Text {
  claim if succeeds and item is :dish(dish) {
    rules.drops_dish(old meal, meal, dish)
  } else {
    rules.leaves_started_steps_alone(old meal, meal) or not marks.are_in_turn(old meal)
  }

  match item {
    :serving | :kitchen => fail Refusal { message: "Only a dish or a step can be removed." }
    :dish(dish) => meal.dishes.remove(dish).name
    :step(dish, position) => {
      check_not_started(meal.dishes[dish].steps[position])
      meal.dishes[dish].steps.remove(position).name
    }
  }
}

// Swaps a step with its neighbor in the dish, and returns where it is now.
pub fn move_step(edit meal: Meal, item: Item, offset: Int) -> Item {
  claim rules.leaves_started_steps_alone(old meal, meal)

  :step(dish, position) = item else fail Refusal { message: "Only a step can be moved." }
  edit steps = meal.dishes[dish].steps
  neighbor = steps.get(position + offset)
    else fail Refusal { message: "It can't move any further." }
  check_not_started(steps[position])
  check_not_started(neighbor)
  steps.swap(position, position + offset)
  :step(dish, position + offset)
}

// A step is put off until a time that suited the old dinner, so an earlier one cancels that.
pub fn move_dinner(edit meal: Meal, serve_at: Time) {
  claim rules.moves_dinner(old meal, meal) and meal.serve_at == serve_at

  is_earlier = serve_at.floor_div(60) < meal.serve_at.floor_div(60)
  meal.serve_at = serve_at
  if not is_earlier { return }

  for edit dish in meal.dishes {
    dish.steps = dish.steps.map(step => {
      if step.progress is :put_off(_) { Step { ..step, progress: :waiting } } else { step }
    })
  }
}

// Makes the menu ready for another service.
pub fn clear_marks(edit meal: Meal) {
  claim rules.clears_marks(old meal, meal)

  for edit dish in meal.dishes {
    for edit step in dish.steps { step.progress = :waiting }
  }
}
