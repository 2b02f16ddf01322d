import ./helpers { bake, chop, dish, pie, seven }
import ./meal { Refusal, Slot }
import ./sample

fn answered(meal: Meal, item: Item, values: [Str]) -> Meal {
  var form = for_item(meal, item, Zone.new_utc(), seven), edited = copy meal
  for at, value in values { form.fields[at].value = value }
  form.apply(Entry { item, is_new: false }, edit edited, Zone.new_utc())
  edited
}

test "accepting any form as it opens changes nothing" {
  meal = sample.dinner(seven)
  for item in edits.items(meal) { expect answered(meal, item, []) == meal }
}

test "each form's answers are read" {
  expect answered(pie(), :serving, ["7:30 pm", "2027-01-07"]).serve_at == seven + 86_400 + 1800
  expect answered(pie(), :kitchen, [" Ana,Ben, ", "4, 1"]).kitchen
    == Kitchen { cooks: ["Ana", "Ben"], ovens: [4, 1] }
  expect answered(pie(), :dish(0), ["Tart", "5"]).dishes
    == [dish("Tart", 5, [chop(10), bake(30, 180)])]
  expect answered(pie(), :step(0, 0), ["Bake", "9", "0", "200", "2"]).dishes[0].steps
    == [bake(9, 200, 2), bake(30, 180)]
}

test "a wrong answer is refused, with its field" {
  expect answered(pie(), :step(0, 0), [" "]) fails InvalidField { label: :name, .. }
  expect answered(pie(), :step(0, 0), [
    "Chop",
    each("", "0", "-1", "1.5", "100000", "x"),
  ]) fails InvalidField {
    label: :minutes,
    message: "Minutes has to be a whole number from 1 to 99,999.",
  }

  expect answered(pie(), :serving, ["19:00", "2027-02-30"]) fails InvalidField { label: :date, .. }
  expect answered(pie(), :kitchen, ["Ana, ana"]) fails InvalidField { label: :cooks, .. }
  expect answered(pie(), :kitchen, ["Ana", "2, 0"]) fails InvalidField { label: :racks, .. }
}

test "during service, the kitchen can only grow" {
  var meal = pie()
  meal.dishes[0].steps[0].progress = :done(Slot { start: 0, end: 60, cooks: [0] })
  expect answered(meal, :kitchen, ["Cook 1, Ben", "1, 2"]).kitchen.cooks.size == 2
  expect answered(meal, :kitchen, ["Ben, Cook 1"]) fails InvalidField { label: :cooks, .. }
  expect answered(meal, :kitchen, ["Cook 1", ""]) fails InvalidField { label: :racks, .. }
}

test "last week's menu is offered today's date" {
  form = for_item(pie(), :serving, Zone.new_utc(), seven + 7 * 86_400)
  expect form.field(:date).value == "2027-01-13"
}

test "a form can't change a step that has started since it was opened" {
  var meal = pie()
  form = for_item(meal, :step(0, 0), Zone.new_utc(), seven)
  meal.dishes[0].steps[0].progress = :underway(Slot { start: 0, end: 600, cooks: [0] })
  expect form.apply(
    Entry { item: :step(0, 0), is_new: false },
    edit meal,
    Zone.new_utc(),
  ) fails Refusal { message: "Chop has started, so it can't be changed." }
}

test "a step that's put off stays put off when it's edited" {
  var meal = pie()
  meal.dishes[0].steps[0].progress = :put_off(seven)
  expect answered(meal, :step(0, 0), ["Slice"]).dishes[0].steps[0].progress == :put_off(seven)
}
