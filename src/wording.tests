import ./helpers { at_time, bake, chop, dinner, dish, press }
import ./meal { Count, Step }

fn report(plan: Plan) -> Text {
  "{verdict(plan, Zone.new_utc())} {explanation(plan, Zone.new_utc(), 0)}"
}

fn slow_bake(opened: Time) -> Plan {
  Plan.new(dinner(1, [1], [dish("Pie", 0, [bake(60, 180), chop(10)])]), opened)
}

expect [span(59), span(60), span(61), span(3600), span(3660)]
  == ["59 s", "1 min", "2 min", "1 h", "1 h 1 min"]

test "each shortage is a whole sentence" {
  (lacking, sentence) = each(
    (Shortage.cooks, "Too few cooks are free."),
    (Shortage.cooks_throughout, "Too few cooks have been free for all of that time."),
    (Shortage.any_oven(220), "No oven has room at 220°."),
    (Shortage.racks(0, 1), "Oven 1 has only 1 rack."),
    (Shortage.was_taken(1, at_time(18, 0, 20)), "Oven 2 was taken until 18:00:20."),
    (Shortage.is_taken(1, at_time(18, 5)), "Oven 2 is taken until 18:05."),
    (Shortage.is_overrun(0, "Rolls: Bake"), "Oven 1 is taken until Rolls: Bake is done."),
  )

  expect shortage(lacking, Zone.new_utc()) == sentence
}

test "a plan that's on time has nothing holding it up" {
  expect report(slow_bake(at_time(17, 50))) == "On time for 19:00. "
    and overwaits(slow_bake(at_time(17, 50))) is none
}

test "a dish that takes longer than there is" {
  expect report(slow_bake(at_time(18, 15)))
    == "Dinner will be 25 min late, at 19:25. "
      + "Pie: Bake has yet to start, with 1 h 10 min to go on that dish."
}

test "a step that's put off, starts late, runs over and is done" {
  var plan = slow_bake(at_time(17, 50))
  press(edit plan, 0, :late, at_time(17, 50))
  expect report(plan) == "Dinner will be 5 min late, at 19:05. Pie: Bake is put off until 17:55."

  press(edit plan, 0, :started, at_time(17, 52))
  expect report(plan) == "Dinner will be 2 min late, at 19:02. Pie: Bake is underway until 18:52."

  plan.catch_up(at_time(18, 55))
  expect report(plan) == "Dinner will be 5 min late, at 19:05. Pie: Bake is running 3 min over."

  press(edit plan, 0, :done, at_time(18, 55))
  press(edit plan, 1, :started, at_time(18, 55))
  press(edit plan, 1, :done, at_time(19, 4))
  expect report(plan) == "Dinner was 4 min late, at 19:04. Pie: Chop was done at 19:04."
}

test "the delay and the serving time are rounded alike" {
  var plan = slow_bake(at_time(17, 50))
  plan.catch_up(at_time(17, 50, 20))
  expect report(plan).starts_with("Dinner will be 20 s late, at 19:00.")
  plan.catch_up(at_time(17, 51, 20))
  expect report(plan).starts_with("Dinner will be 2 min late, at 19:02.")
}

test "too few ovens" {
  dishes = [dish("Pie", 60, [bake(30, 180)]), dish("Toast", 0, [bake(10, 250)])]
  expect report(Plan.new(dinner(0, [4], dishes), at_time(18, 30)))
    == "Dinner will be 10 min late, at 19:10. "
      + "Pie: Bake has yet to start, with 30 min to go on that dish. "
      + "Toast: Bake waits for the oven that Pie is in."
}

test "too few cooks" {
  dishes = List.filled(3, dish("Slaw", 60, [chop(10)]))
  expect report(Plan.new(dinner(1, [], dishes), at_time(18, 50)))
    .ends_with("Slaw: Chop waits for a cook (and 1 more).")
}

test "the oven is blamed, with or without other dishes that have time to spare" {
  salad = dish("Salad", 0, [Step { name: "Soak", minutes: 15 }, Step { ..chop(15), name: "Toss" }])
  fish_pie = dish("Fish pie", 5, [Step { name: "Cool", minutes: 25 }, bake(25, 160)])
  soup =
    dish("Soup", 20, [Step { name: "Simmer", minutes: 35 }, Step { ..chop(15), name: "Blend" }])
  roast = Step { ..bake(40, 160, racks: 2), name: "Roast" }
  lamb = dish("Lamb", 5, [roast, Step { name: "Rest", minutes: 15 }])
  meal =
    dinner(3, [2], if each(false, true) { [salad, fish_pie, soup, lamb] } else { [fish_pie, lamb] })
  plan = Plan.new(meal, at_time(18, 0))
  expect overwaits(plan) is none
  expect report(plan)
    == "Dinner will be 5 min late, at 19:05. "
      + "Lamb: Roast has yet to start, with 55 min to go on that dish. "
      + "Fish pie: Bake waits for the oven that Lamb is in."
}

// Pie keeps one of the three cooks until 19:00, and the other two are idle. Eggs and Toast need all
// three between them, so dinner is only on time if one of those is made early.
fn last_minute_dishes(wait_minutes: Count) -> Plan {
  dishes = [
    dish("Pie", 10, [bake(35, 190), chop(10)]),
    dish("Eggs", 0, [chop(5, hands: 2)]),
    dish("Toast", wait_minutes, [Step { name: "Cool", minutes: 15 }, chop(5)]),
  ]
  Plan.new(dinner(3, [1], dishes), at_time(18, 15))
}

test "dinner is held back for a dish that can't wait, while cooks stand idle" {
  expect overwaits(last_minute_dishes(0)) is none
  expect report(last_minute_dishes(0))
    == "Dinner will be 5 min late, at 19:05. "
      + "Dinner is held back to keep Toast from waiting too long."
  expect report(last_minute_dishes(5)) == "On time for 19:00. "
}

test "a dish that can't wait isn't named while another reason is true" {
  dishes = [dish("Pie", 60, [bake(60, 180), chop(10)]), dish("Eggs", 0, [chop(10)])]
  expect report(Plan.new(dinner(1, [1], dishes), at_time(17, 50)))
    == "Dinner will be 10 min late, at 19:10. "
      + "Pie: Bake has yet to start, with 1 h 10 min to go on that dish. "
      + "Eggs: Chop waits for a cook."
}

test "a dish that can't wait isn't named if making it early wouldn't help" {
  dishes = [dish("Slaw", 60, [chop(5)]), dish("Eggs", 0, [chop(10)]), dish("Toast", 0, [chop(10)])]
  expect report(Plan.new(dinner(2, [], dishes), at_time(18, 50)))
    == "Dinner will be 5 min late, at 19:05. "
      + "Slaw: Chop has yet to start, with 5 min to go on that dish. "
      + "Toast: Chop waits for a cook."
}

test "food that has to wait too long" {
  dishes = [dish("Souffle", 0, [bake(20, 190)]), dish("Toast", 0, [bake(5, 250)])]
  expect overwaits(Plan.new(dinner(0, [2], dishes), at_time(14, 0)))
    == "Waiting too long: Souffle by 5 min."
}

test "each dish is warned of from its first whole minute too long, in the menu's order" {
  dishes = [dish("Slaw", 60, [chop(1)]), dish("Eggs", 5, [chop(1)]), dish("Toast", 0, [chop(1)])]
  (seconds_early, warning) =
    each((6 * 60 - 1, "Toast by 5 min"), (6 * 60, "Eggs by 1 min, Toast by 6 min"))
  began = at_time(18, 59) - seconds_early
  var plan = Plan.new(dinner(3, [], dishes), began)
  for at in 0..3 { press(edit plan, at, :started, began) }
  expect overwaits(plan) == "Waiting too long: {warning}."
}
