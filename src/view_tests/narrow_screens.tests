// An oven's number and heat stay whole, however little room there is.
import extra/term_ui as ui
import extra/tui
import ../helpers { at_time, bake, dinner, dish, seven }
import ../meal { Kitchen, Meal, Positive, Step }
import ./scenes { baking }
import ./tester { Tester, line_with, right, selected_card }

// All the cooks bake a pie for half an hour, which only the last of the ovens can hold.
fn pie_for(cooks: [Text], oven_count: Size, degrees: Positive) -> Meal {
  step = Step { ..bake(30, degrees, racks: 2), hands: cooks.size }
  ovens = List.filled_by(oven_count, at => Positive(if at + 1 == oven_count { 2 } else { 1 }))
  Meal { serve_at: seven, kitchen: Kitchen { cooks, ovens }, dishes: [dish("Pie", 0, [step])] }
}

test "the running order and the card give the cook, the oven and its heat, all whole" {
  var tester = Tester.new(pie_for(["Chloe"], 1, 180), at_time(18, 0))
  expect line_with(tester.press("1"), "18:30 A Pie").ends_with("Chloe, Oven 1 180°")
  expect ui.highlighted_text(tester.frame()).contains("Chloe, Oven 1 180°")
  expect selected_card(tester.press("2")).ends_with("Chloe, Oven 1 180°")
}

test "three cooks' names are cut before the heat is" {
  (size, in_row, on_card) = each(
    ((80, 24), "Ana, B… Oven 1 180°", "Ana, Be… Oven 1 180°"),
    ((100, 30), "Ana, Ben, Ch… Oven 1 180°", "Ana, Ben, Chloe, Oven 1 180°"),
    ((120, 30), "Ana, Ben, Chloe, Oven 1 at 180°", "Ana, Ben,… Oven 1 180°"),
  )

  var tester = Tester.new(pie_for(["Ana", "Ben", "Chloe"], 1, 180), at_time(18, 0), size)
  expect line_with(tester.press("1"), "18:30 A Pie").ends_with(in_row)
  expect selected_card(tester.press("2")).contains(on_card)
}

test "a card that's waiting for an oven gives the heat whole" {
  (size, reason) = each(
    ((80, 24), "No room at 180°."),
    ((100, 30), "No oven has room at 180°."),
    ((120, 30), "No room at 180°."),
  )

  meal =
    dinner(0, [1], [baking("Rolls", 120, 200, at_time(17, 50)), dish("Pie", 0, [bake(60, 180)])])
  var tester = Tester.new(meal, at_time(18, 0), size)
  expect selected_card(tester.press(right)).contains(reason)
  expect tester.press("s").lines().has(" No oven has room at 180°.")
}

// The oven is whole. So are the names, unless they're shown to be cut and the line is full.
fn expect_whole_oven(line: Str, cooks: [Text], oven: Str, heat: Str, last_column: Int) {
  (before, some(after)) = line.cut_text(oven) else panic("{oven} isn't in {line}")
  names = cooks.join(", ")
  if names.is_empty() or before.ends_with("{names}, ") or before.ends_with("{names} ") {
    expect after.starts_with(" {heat}") or after.starts_with(" at {heat}")
  } else {
    expect before.ends_with("… ") and after.starts_with(" {heat}")

    // A wide character may leave one column unused.
    expect tui.display_width("{before}{oven} {heat}") >= last_column - 1
  }
}

test "at any size and with any cooks, the oven's number and heat are whole" (
  name_sizes: List<u8>,
  extra: (u8, u8),
  degrees: Positive,
) {
  letters: List<Text> = ["a", "é", "花"]
  cooks = name_sizes.first_items(4).map(size => "K{letters[size % 3].repeat(size % 11)}")
  (columns, rows) = (80 + extra.0 % 100, 24 + extra.1 % 20)
  oven_count = each(1, 12, 100)
  (oven, heat) = ("Oven {oven_count}", "{degrees}°")
  var tester = Tester.new(pie_for(cooks, oven_count, degrees), at_time(18, 29), (columns, rows))
  expect_whole_oven(line_with(tester.press("1"), "18:30 A Pie"), cooks, oven, heat, columns - 1)

  // The step is next, then due, and then underway.
  expect_whole_oven(line_with(tester.press("2"), "Oven"), cooks, oven, heat, columns)
  expect_whole_oven(line_with(tester.wait(60), "Oven"), cooks, oven, heat, columns)
  expect_whole_oven(line_with(tester.press("s"), "Oven"), cooks, oven, heat, columns / 2)
}

test "the message for a start names its oven whole, however long the names are" {
  name = each("Pie", "花").repeat(each(1, 14, 20, 100))
  var tester = Tester.new(dinner(0, [1], [dish(name, 0, [bake(30, 180)])]), at_time(18, 30))
  _ = tester.wait(1)
  (keys, ending) = each(
    ("s", " is started in Oven 1."),
    ("S1\r", " was started at 18:29:01 in Oven 1."),
    ("S2\t1\r", " was in Oven 1 from 18:28:01 to 18:29:01."),
  )

  expect tester.press(keys).lines().any(line => line.ends_with(ending))
}
