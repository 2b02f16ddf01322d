// The menu that a new meal starts with: nine dishes for two ovens and three cooks.
import ./meal { Count, Dish, Heat, Kitchen, Meal, Positive, Step, Time }

fn by_hand(name: Str, minutes: Positive, hands: Count = 1) -> Step { Step { name, minutes, hands } }

fn unattended(name: Str, minutes: Positive) -> Step { Step { name, minutes } }

fn in_oven(name: Str, minutes: Positive, degrees: Positive, racks: Positive = 1) -> Step {
  Step { name, minutes, heat: Heat { degrees, racks } }
}

fn dish(name: Str, wait_minutes: Count, take steps: List<Step>) -> Dish {
  Dish { name, wait_minutes, steps }
}

pub fn dinner(serve_at: Time) -> Meal {
  Meal {
    serve_at,
    kitchen: Kitchen { cooks: ["Ana", "Ben", "Chloe"], ovens: [3, 2] },
    dishes: [
      dish("Roast beef", 15, [
        by_hand("Season and sear", 15),
        in_oven("Roast", 80, 180, racks: 2),
        unattended("Rest", 20),
        by_hand("Carve", 10),
      ]),
      dish("Roast potatoes", 15, [
        by_hand("Peel", 20, hands: 2),
        unattended("Parboil", 10),
        in_oven("Roast", 45, 220),
      ]),
      dish("Yorkshire puddings", 6, [
        by_hand("Whisk batter", 10),
        unattended("Rest batter", 30),
        in_oven("Bake", 20, 220),
      ]),
      dish("Glazed carrots", 20, [
        by_hand("Trim", 15),
        in_oven("Roast", 30, 180),
        by_hand("Glaze", 5),
      ]),
      dish("Leek gratin", 30, [
        by_hand("Slice leeks", 15),
        by_hand("Make sauce", 15),
        in_oven("Bake", 35, 180),
      ]),
      dish("Green beans", 6, [by_hand("Top and tail", 15), by_hand("Blanch and toss", 8)]),
      dish("Red wine gravy", 20, [
        by_hand("Brown shallots", 10),
        unattended("Reduce", 40),
        by_hand("Strain", 5),
      ]),
      dish("Dinner rolls", 60, [
        by_hand("Knead", 15),
        unattended("Rise", 45),
        by_hand("Shape", 10, hands: 2),
        in_oven("Bake", 15, 200, racks: 2),
      ]),
      dish("Apple tart", 120, [
        by_hand("Make pastry", 15),
        unattended("Chill", 20),
        by_hand("Fill", 15),
        in_oven("Bake", 35, 190),
      ]),
    ],
  }
}

test "the sample is the spec's dinner, and fits its kitchen" {
  sample = dinner(0)
  expect (sample.kitchen.ovens.size, sample.kitchen.cooks.size, sample.dishes.size) == (2, 3, 9)
  sample.check_kitchen_suffices()
}
