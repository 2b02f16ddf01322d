// What the caterer enters: the kitchen, the dishes and the serving time, and how far each step
// has got.
import json { Json }

// A time, in seconds since 1970 began.
pub type Time = Int

// Whether this is in the years 1970 to 9999.
pub fn is_on_calendar(time: Time) -> Bool { 0 <= time < 253_402_300_800 }

// The forms take numbers of up to five digits, which keeps every sum far from overflowing.
pub const max_number = 99_999
pub type Count = Int where 0 <= it <= max_number
pub type Positive = Int where 1 <= it <= max_number

// Each oven is given by its number of racks.
pub data Kitchen { cooks: List<Text>, ovens: List<Positive> }

// Degrees are only ever compared with each other, so any one scale will do.
pub data Heat { degrees: Positive, racks: Positive = 1 }

pub type Progress =
  | waiting
  | put_off(until: Time)  // It hasn't started, and the caterer says that it can't before then.
  | underway(Slot)        // The slot ends when the step is expected to.
  | done(Slot)

// `hands` is how many cooks the step occupies from its start to its end.
pub data Step {
  name: Text,
  minutes: Positive,
  hands: Count = 0,
  heat: Heat? = none,
  progress: Progress = :waiting,
}

// The steps are done in order. The finished dish can then wait for `wait_minutes`.
pub data Dish { name: Text, wait_minutes: Count, steps: List<Step> = [] }

pub data Meal { serve_at: Time, kitchen: Kitchen, dishes: List<Dish> = [] }
pub Meal is Json { is_saved = true }

// A step, with the position of its dish in the menu and its own position in that dish.
pub data Task { dish: Size, position: Size, step: Step }

// When a step is done, by whom and in which oven. It doesn't include the instant `end`.
pub data Slot { start: Time, end: Time, cooks: List<Size> = [], oven: Size? = none }

pub data Booking { task: Task, slot: Slot }

// A reason that a meal can't be planned or a change can't be made, in words for the caterer.
pub data Refusal { message: Text }

pub fn Step.seconds(self) -> Int { @minutes * 60 }

pub fn Step.has_started(self) -> Bool { @progress is :underway(_) | :done(_) }

pub fn Meal.has_started(self) -> Bool {
  @dishes.any(dish => dish.steps.any(step => step.has_started()))
}

pub spec fn is_task(task: Task, dish: Int, position: Int, step: Step) -> Bool {
  task.dish == dish and task.position == position and task.step == step
}

pub spec fn is_on_menu(meal: Meal, task: Task) -> Bool {
  task.dish < meal.dishes.size
    and task.position < meal.dishes[task.dish].steps.size
    and task.step == meal.dishes[task.dish].steps[task.position]
}

pub spec fn is_listed_before(a: Task, b: Task) -> Bool {
  a.dish < b.dish or (a.dish == b.dish and a.position < b.position)
}

// Every step of every dish, in the menu's order.
pub fn Meal.tasks(self) -> List<Task> {
  claim every task in result { is_on_menu(self, task) }
  claim every j in 0..result.size {
    every i in 0..j { is_listed_before(result[i], result[j]) }
  }

  claim every dish_at, dish in @dishes {
    every position, step in dish.steps {
      any task in result { is_task(task, dish_at, position, step) }
    }
  }

  var tasks = List<Task>()
  for dish_at, dish in @dishes {
    for position, step in dish.steps { tasks.push(Task { dish: dish_at, position, step }) }
  }

  tasks
}

pub fn Meal.label(self, task: Task) -> Text { @dishes[task.dish].label(task.step) }

pub fn Dish.label(self, step: Step) -> Text { "{@name}: {step.name}" }

// Fails if a step needs more than the whole kitchen has, since no amount of time would help.
pub fn Meal.check_kitchen_suffices(self) {
  for dish in @dishes {
    for step in dish.steps {
      if step.hands > @kitchen.cooks.size {
        fail Refusal {
          message: "{dish.label(step)} needs more cooks than the kitchen's {@kitchen.cooks.size}.",
        }
      }

      if step.heat is some(heat) and not @kitchen.ovens.any(racks => racks >= heat.racks) {
        racks = heat.racks.with_noun("rack", "racks")
        fail Refusal { message: "{dish.label(step)} needs an oven with {racks}." }
      }
    }
  }
}
