// These tests run the real main on a simulated machine.
import file_details
import system { FakeDisk }
import tasks
import extra/tui
import server/scenarios {
  HostProcess, becomes_true, main_host, move_clock, power_loss, read_file, run_command,
  set_disk_fault, start_command, write_file,
}
import ./helpers {
  at_time, bake, chop, costs_no_more_than, dinner, dish, seven, shows_figures, soup_and_beef,
}
import ./meal { Slot }
import ./view_tests/scenes { in_service }

fn on_machine(scene: fn()) { scenarios.run(main, autostart: false, scene) }

fn screen(process: HostProcess) -> Text {
  var pane = tui.Pane.new(80, 24, 0)
  _ = pane.push(process.terminal_output().bytes)
  pane.frame(0).text()
}

// Types the keys, and waits for the screen to show the text.
fn press(process: HostProcess, keys: Str, expected: Str) {
  process.type_text(keys)
  _ = becomes_true(2s, () => screen(process).contains(expected))
  expect screen(process).contains(expected)
}

fn open(arguments: Str, expected: Str) -> HostProcess {
  process = start_command(arguments, has_terminal: true)
  press(process, "", expected)
  process
}

fn quit(process: HostProcess) -> Int? {
  process.type_text("q")
  process.wait_for_exit(2s)
}

fn saved_meal(folder: Str = "dinner") -> Meal {
  json.decode_saved<Meal>(read_file("{folder}/meal.json") else panic("nothing was saved"))
}

test "a new folder starts with the sample, or with nothing" with scenarios {
  on_machine(() => {
    expect quit(open("", "On time for 19:00.")) == 0 and saved_meal().dishes.size == 9
    expect quit(open("party --empty", "nothing to cook")) == 0

    // The flag never erases a meal.
    expect quit(open("--empty", "Roast beef")) == 0
  })
}

test "a new meal is served at the first seven o'clock that's at least three hours away"
    with scenarios {
  (opened, serve_at) = each((at_time(15, 59, 58), seven), (at_time(16, 0, 2), seven + 86_400))
  on_machine(() => {
    move_clock(Moment.from_seconds(opened) - Clock.now())
    expect quit(open("", "On time for 19:00.")) == 0 and saved_meal().serve_at == serve_at
  })
}

test "a service resumes after any interruption, and its timers have kept running" with scenarios {
  interruption = each(0..5)
  on_machine(() => {
    first = open("", "On time")
    press(first, "s", "is started")
    marked = saved_meal()
    match interruption {
      0 => first.signal(:kill)
      1 => first.signal(:hup)
      2 => first.signal(:term)
      3 => first.type_text("\x03")
      else => power_loss()
    }

    _ = first.wait_for_exit(10s)
    expect marked.has_started() and saved_meal() == marked

    move_clock(48h)
    second = open("", "UNDERWAY")
    press(second, "", "Dinner will be 40 h")
    press(second, "d", "Season and sear is done.")
    expect quit(second) == 0
    expect saved_meal().dishes[0].steps[0].progress is :done(slot)
      and slot.end - slot.start >= 48 * 3600
  })
}

test "a clock that's set back is warned of with no key pressed, and after a restart"
    with scenarios {
  on_machine(() => {
    first = open("", "On time")
    press(first, "s", "is started")
    marked = saved_meal()
    move_clock(-59m)
    press(first, "", "The clock was set back.")
    expect quit(first) == 0

    second = open("", "The clock was set back.")
    move_clock(1h)
    expect becomes_true(2s, () => not screen(second).contains("set back"))
    expect quit(second) == 0 and saved_meal() == marked
  })
}

test "courses and their marks are the same after a kill" with scenarios {
  on_machine(() => {
    move_clock(1s * (at_time(19, 10) - Clock.now().seconds()))
    var meal = soup_and_beef()
    meal.dishes[0].steps[0].progress = :done(Slot { start: at_time(18, 40), end: seven })
    write_file("dinner/meal.json", json.encode(meal))
    first = open("", "Main 19:30  Now")
    press(first, "l", "Main 5 min late, at 19:35. Dessert 5 min late, at 20:15.")
    first.signal(:kill)
    _ = first.wait_for_exit(10s)

    second = open("", "Main 5 min late, at 19:35. Dessert 5 min late, at 20:15.")
    press(second, "3", "asked 19:00, planned 19:00")
    press(second, "{"\x1b[B".repeat(5)}\r\t\x1545\r", "Main on time for 19:45.")
    second.signal(:kill)
    _ = second.wait_for_exit(10s)
    expect saved_meal().courses[1].gap_minutes == 45
  })
}

test "a start that's recorded afterwards is saved at once, and keeps its timer" with scenarios {
  on_machine(() => {
    move_clock(Moment.from_seconds(at_time(18, 12)) - Clock.now())
    write_file("dinner/meal.json", json.encode(dinner(1, [1], [dish("Beef", 0, [bake(60, 180)])])))
    first = open("", "Dinner will be 12 min late")
    press(first, "S5\r", "Dinner will be 7 min late")
    first.signal(:kill)
    _ = first.wait_for_exit(10s)
    expect saved_meal().dishes[0].steps[0].progress
      == :underway(Slot { start: at_time(18, 7), end: at_time(19, 7), oven: 0 })

    move_clock(Moment.from_seconds(at_time(18, 20)) - Clock.now())
    second = open("", "Dinner will be 7 min late")
    expect shows_figures(screen(second), "47:00") and quit(second) == 0
  })
}

test "a second copy can't open the same meal" with scenarios {
  on_machine(() => {
    first = open("", "On time")
    second = run_command("", has_terminal: true)
    expect second.exit_code == 1 and (second.stdout + second.stderr).contains("another window")
    press(first, "s", "is started")
    expect quit(first) == 0 and saved_meal().has_started()
  })
}

test "a copy whose folder is renamed leaves alone the meal that another opens in its place"
    with scenarios {
  on_machine(() => {
    first = open("a", "On time")
    main_host().run_function(() => io.rename("a", "a2"))
    press(first, "l", "is running late.")

    second = open("a", "On time")
    press(second, "3nTrifle\r", "is saved.")
    theirs = ["a/meal.json", "a/meal.schedule.json"].map(name => read_file(name))
    press(first, "\x1b[Bl", "is running late.")
    _ = quit(first)
    second.signal(:kill)
    _ = second.wait_for_exit(10s)
    expect ["a/meal.json", "a/meal.schedule.json"].map(name => read_file(name)) == theirs

    expect quit(open("a", "On time")) == 0
    expect saved_meal("a").dishes.last()?.name == "Trifle" and saved_meal("a").count_put_offs() == 0
    expect saved_meal("a2").count_put_offs() == 2
  })
}

test "service goes on with a full disk, and is saved once there's room" with scenarios {
  on_machine(() => {
    process = open("", "On time")
    set_disk_fault(:full)
    press(process, "s", "Not saved")
    expect not saved_meal().has_started()

    set_disk_fault(:ok)
    expect becomes_true(2s, () => not screen(process).contains("Not saved"))
    expect saved_meal().has_started() and quit(process) == 0
  })
}

test "a meal that still can't be saved is printed at the end" with scenarios {
  on_machine(() => {
    process = open("", "On time")
    set_disk_fault(:full)
    press(process, "s", "Not saved")
    expect quit(process) == 1
    expect (process.terminal_output() + process.stdout()).contains(`"underway"`)
  })
}

test "a dish whose removal was undone isn't lost to a save that failed partway" with scenarios {
  on_machine(() => {
    process = open("", "On time")
    set_disk_fault(:error_after(1))  // The file is replaced, and then its folder can't be synced.
    press(process, "3\x1b[B\x1b[B\x1b[Bx", "Not saved")
    press(process, "u", "Undone: Roast beef is removed.")

    set_disk_fault(:ok)
    expect quit(process) == 0
    expect saved_meal().dishes.size == 9
  })
}

test "wherever the disk fails, a meal that's said to be saved is the one that's read back" (
  turns: List<(Bool, u8)>,
) with Fs, Disk, FileInfo, FileControl = FakeDisk.new() {
  store = storage.open("dinner")
  meal = dinner(1, [], List.filled(2, dish("Slaw", 0, [chop(5)])))
  var state = State { app: App.new(Plan.new(meal, 0), Zone.new_utc()), saved: none }
  for (is_undo, changes_before_fault) in turns.first_items(20) {
    if is_undo { state.app.undo() } else { state.app.mark(:late) }
    Fs.failing_changes = [changes_before_fault % 16]
    save_changes(store, edit state) catch _ { continue }
    expect store.load() == state.app.plan.meal
  }
}

// Follows the sample's plan to the second for this many marks, and saves it.
fn saved_service(cooks: Size, minutes_left: Int, presses: Int) -> App {
  now = Clock.now().seconds()
  var meal = sample.dinner(now + minutes_left * 60)
  meal.kitchen.cooks.truncate(cooks)
  var state = State { app: in_service(meal, now, presses), saved: none }
  _ = tasks.sleep(1s * (state.app.now - now))
  save_changes(storage.open("dinner"), edit state)
  state.app
}

fn reopen() -> State { resume(storage.open("dinner"), false) }

test "a restart doesn't make dinner late" with Fs, Disk, FileInfo, FileControl = FakeDisk.new() {
  expect saved_service(3, 135, 3).plan.late_seconds(0) == 0
  expect reopen().app.plan.late_seconds(0) == 0
}

test "an interruption costs dinner no more than its length"
    with Fs, Disk, FileInfo, FileControl = FakeDisk.new() {
  set_time_limit(120s)
  (cooks, minutes_left, presses) =
    each((2, 130, 2), (2, 145, 12), (2, 300, 20), (3, 100, 0), (3, 138, 18))
  before = saved_service(cooks, minutes_left, presses)
  for pause in [0s, 1s, 45s, 7m, 24h] {
    _ = tasks.sleep(pause)
    after = reopen().app
    expect costs_no_more_than(after.now - before.now, before.plan, after.plan)
  }
}

test "a service resumes even if its schedule is damaged or missing"
    with Fs, Disk, FileInfo, FileControl = FakeDisk.new() {
  meal = saved_service(3, 100, 1).plan.meal
  if each(false, true) {
    io.save("dinner/meal.schedule.json", "shopping list")
  } else {
    io.remove("dinner/meal.schedule.json")
  }

  expect reopen().app.plan.meal == meal
}

test "a meal.json that's a link to another file in its folder is read and saved through it"
    with Fs, Disk, FileInfo, FileControl = FakeDisk.new() {
  meal = saved_service(3, 300, 0).plan.meal
  io.rename("dinner/meal.json", "dinner/saturday.json")
  file_details.make_symlink("saturday.json", "dinner/meal.json")
  store = storage.open("dinner")
  expect store.load() == meal
  store.save(Meal { ..meal, dishes: [] })
  expect json.decode_saved<Meal>(io.read("dinner/saturday.json")).dishes.is_empty()
}

test "a service that was saved before there were courses carries on as one Dinner"
    with Fs, Disk, FileInfo, FileControl = FakeDisk.new() {
  before = saved_service(3, 135, 3).plan
  for (name, field) in [("meal", `,"courses":`), ("meal.schedule", `,"served_at":`)] {
    saved = if name == "meal" {
      json.encode(before.meal)
    } else {
      io.read_text("dinner/{name}.json")
    }

    (older, some(_)) = saved.cut_text(field) else panic("{field} isn't in {saved}")
    io.save("dinner/{name}.json", older.replace(`,"course":0`, "") + "}")
  }

  expect storage.open("dinner").load_schedule() is some(schedule) and schedule.served_at.is_empty()
  after = reopen().app.plan
  expect after.meal == before.meal and after.serve_times == before.serve_times
}

test "a file that can't be used is left alone" with scenarios {
  contents: Text = match each(0..5) {
    0 => "shopping list"
    1 => json.encode(dinner(0, [], [dish("Slaw", 0, [chop(5)])]))
    2 => json.encode(Meal { ..soup_and_beef(), courses: [] })
    3 => json.encode(Meal { ..dinner(0, [1], []), dishes: soup_and_beef().dishes })
    else => json.encode(Meal { ..dinner(1, [], []), serve_at: Int.max_value() })
  }

  on_machine(() => {
    write_file("dinner/meal.json", contents)
    result = run_command("")
    expect result.exit_code == 1 and result.stderr.starts_with("countdown: meal.json ")
    expect read_file("dinner/meal.json") == contents
  })
}

test "it says so if there's no terminal" with scenarios {
  on_machine(() => {
    result = run_command("")
    expect result.exit_code == 1 and result.stderr.contains("can't use the terminal")
  })
}
