fn meal_of(step: Step) -> Meal {
  Meal {
    serve_at: 0,
    kitchen: Kitchen { cooks: ["Ana", "Ben"], ovens: [1, 2] },
    dishes: [Dish { name: "Pie", wait_minutes: 0, steps: [step] }],
  }
}

test "a step may take every cook and the largest oven" {
  step = Step { name: "Bake", minutes: 5, hands: 2, heat: Heat { degrees: 180, racks: 2 } }
  meal_of(step).check_kitchen_suffices()
}

test "a step can't need more cooks than there are" {
  expect meal_of(Step { name: "Roll", minutes: 5, hands: 3 })
    .check_kitchen_suffices() fails Refusal {
      message: "Pie: Roll needs more cooks than the kitchen's 2.",
    }
}

test "a step can't be spread over two ovens" {
  step = Step { name: "Bake", minutes: 5, heat: Heat { degrees: 180, racks: 3 } }
  expect meal_of(step).check_kitchen_suffices() fails Refusal {
    message: "Pie: Bake needs an oven with 3 racks.",
  }
}

fn meal_with(take courses: List<Course>) -> Meal {
  Meal { ..meal_of(Step { name: "Cool", minutes: 5 }), courses }
}

test "each course is asked for its gap after the one before, and the first at the serving time" {
  courses = [45, 30, 40].map(gap_minutes => Course { name: "Main", gap_minutes })
  expect meal_with(courses).asked_times() == [0, 30 * 60, 70 * 60]
}

test "a meal needs a course for each dish, and on the calendar" {
  var meal = meal_with([Course { name: "Starter" }, Course { name: "Main" }])
  meal.dishes[0].course = 1
  meal.check_courses()
  expect Meal { ..meal, courses: [Course { name: "Main" }] }.check_courses() fails Refusal { .. }
  expect Meal { ..meal, courses: [], dishes: [] }.check_courses() fails Refusal { .. }
  expect Meal { ..meal, serve_at: 253_402_300_799 }.check_courses() fails Refusal { .. }
}

test "a meal that was saved before there were courses has one, named Dinner" {
  meal = json.decode_saved<Meal>(
    `{"serve_at":0,"kitchen":{"cooks":[],"ovens":[]},"dishes":[{"name":"Pie","wait_minutes":0}]}`
  )

  expect meal.courses.map(course => course.name) == ["Dinner"] and meal.dishes[0].course == 0
}
