// Short ways to write a meal in a test.
import ./meal { Count, Dish, Heat, Kitchen, Meal, Positive, Step, Time }

// 19:00 UTC on 6 January 2027.
pub const seven: Time = 1_799_262_000

pub fn before_seven(minutes: Int) -> Time { seven - minutes * 60 }

pub fn chop(minutes: Positive, hands: Count = 1) -> Step { Step { name: "Chop", minutes, hands } }

pub fn bake(minutes: Positive, degrees: Positive, racks: Positive = 1) -> Step {
  Step { name: "Bake", minutes, heat: Heat { degrees, racks } }
}

pub fn dish(name: Str, wait_minutes: Count, take steps: List<Step>) -> Dish {
  Dish { name, wait_minutes, steps }
}

pub fn dinner(cooks: Size, take ovens: List<Positive>, take dishes: List<Dish>) -> Meal {
  names = List.filled_by(cooks, at => "Cook {at + 1}")
  Meal { serve_at: seven, kitchen: Kitchen { cooks: names, ovens }, dishes }
}
