fn meal_of(step: Step) -> Meal {
  Meal {
    serve_at: 0,
    kitchen: Kitchen { cooks: ["Ana", "Ben"], ovens: [1, 2] },
    dishes: [Dish { name: "Pie", wait_minutes: 0, steps: [step] }],
  }
}

test "a step may take every cook and the largest oven" {
  step = Step { name: "Bake", minutes: 5, hands: 2, heat: Heat { degrees: 180, racks: 2 } }
  meal_of(step).check_kitchen_suffices()
}

test "a step can't need more cooks than there are" {
  expect meal_of(Step { name: "Roll", minutes: 5, hands: 3 })
    .check_kitchen_suffices() fails Refusal {
      message: "Pie: Roll needs more cooks than the kitchen's 2.",
    }
}

test "a step can't be spread over two ovens" {
  step = Step { name: "Bake", minutes: 5, heat: Heat { degrees: 180, racks: 3 } }
  expect meal_of(step).check_kitchen_suffices() fails Refusal {
    message: "Pie: Bake needs an oven with 3 racks.",
  }
}
