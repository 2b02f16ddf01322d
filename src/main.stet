// countdown [FOLDER]
//
// Plans a meal backward from its serving time, and counts down its steps.
import cli
import io
import json
import screen_io { ScreenIo }
import system
import terminal
import time { TimeOfDay }
import zone { Zone }
import extra/term_ui as ui
import ./app { App }
import ./calendar
import ./meal { Meal, Refusal, Time }
import ./plan { Plan }
import ./sample
import ./storage { Store }
import ./view

// Plans a meal backward from its serving time, and counts down its steps. The meal is kept in
// FOLDER, which is ./dinner unless you name another.
data Options {
  folder: cli.File?,
  empty: Bool,  // start a new folder with no dishes, and not with the sample menu
}

Options is cli.Cli { folder as "FOLDER" }

// How long the program has to finish after a signal such as SIGTERM.
const time_to_stop = 5s

const save_retry_interval = 1s
const seven_pm = TimeOfDay { hour: 19, minute: 0, second: 0, ms: 0 }

// A new meal is served at the first seven o'clock that leaves this long to cook it.
const new_meal_lead_seconds = 3 * 3600

type Failure { message: LogLine }

// `saved` is the meal that the folder is known to hold.
type State { app: App, saved: Meal? }

fn new_meal(local: Zone, now: Time, is_empty: Bool) -> Meal {
  meal = sample.dinner(calendar.next(local, seven_pm, now + new_meal_lead_seconds))
  if is_empty { Meal { ..meal, dishes: [] } } else { meal }
}

fn resume(store: Store, is_empty: Bool) -> State {
  local = zone.local(system.time_zone())
  now = Clock.now().seconds()
  saved = store.load()
  plan = if saved is some(meal) and store.load_schedule() is some(schedule) {
    Plan.resume(meal, schedule, now)
  } else {
    Plan.new(saved else new_meal(local, now, is_empty), now)
  }

  State { app: App.new(plan, local), saved }
}

fn save_changes(store: Store, edit state: State) {
  if state.saved != state.app.plan.meal {
    state.saved = none  // A save that fails may still have replaced the file.
    store.save(state.app.plan.meal)
    store.save_schedule(state.app.plan.schedule(state.app.now))
    state.saved = state.app.plan.meal
  }
}

// A change is saved before it's drawn. Dinner won't wait for a full disk, so after a failure the
// program carries on, says so and keeps trying.
fn autosave(store: Store, edit state: State) {
  if state.app.save_problem is none or ui.every("save again", save_retry_interval) {
    state.app.save_problem = none
    save_changes(store, edit state) catch e { state.app.save_problem = "Not saved: {e}" }
  }
}

// Takes over the terminal, runs the view until it ends, and then puts the terminal back.
fn run_on_screen(store: Store, edit state: State) -> ui.Ending {
  (ending, received) = terminal.full_screen(time_to_stop, screen => with ScreenIo = screen.io() {
    ui.run(edit state, (edit draft, edit provider) => with ui.View = edit provider {
      view.show(edit draft.app, Clock.now().seconds())
      autosave(store, edit draft)
    })
  })

  // If a signal stopped the program, it exits by that signal once main has returned.
  if received is some(signal) { Signals.exit_with_signal(signal) }
  ending
}

fn run(folder: Path, is_empty: Bool) -> ui.Ending {
  store = storage.open(folder) catch e {
    if e.reason is :busy {
      fail Failure { message: "that meal is open in another window" }
    }

    fail Failure { message: "can't open the meal's folder: {e}" }
  }

  var state = resume(store, is_empty) catch e {
    fail Failure {
      message: match e {
        io.Error(problem) => "can't read the meal: {problem}"
        json.Error(problem) => "meal.json doesn't hold a meal: {problem}"
        Refusal(refusal) => "meal.json can't be planned: {refusal.message}"
        zone.UnknownZone(problem) => "{problem}"
      },
    }
  }

  ending = run_on_screen(store, edit state) catch e {
    fail Failure { message: "can't use the terminal: {e}" }
  }

  save_changes(store, edit state) catch e {
    Console.print(json.encode(state.app.plan.meal))
    fail Failure { message: "can't save the meal, so it's printed above: {e}" }
  }

  ending
}

fn main() -> u8 {
  options = cli.read<Options>("countdown") catch e { return cli.report(e) }
  folder: Path = options.folder?.path() else "dinner"
  ending = run(folder, options.empty) catch e { return io.report(1, "countdown: {e.message}") }
  match ending {
    :quit => 0
    :interrupted => 130  // as a shell reports Ctrl-C
  }
}
