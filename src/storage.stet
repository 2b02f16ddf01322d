// A meal is saved with its marks, as one JSON file in its folder. The schedule that it then had is
// saved beside it, so that a restart can carry on with the same plan.
import io
import json
import ./meal { Meal }
import ./planner/schedule { Schedule }

// Keeps other copies of the program out of the folder, until the result is dropped.
pub fn open(folder: Path) -> io.Lock {
  io.make_folders(folder)
  io.lock("{folder}/", 0s)
}

pub fn load(folder: Path) -> Meal? {
  bytes = io.read("{folder}/meal.json") catch io.Error { reason: :missing, .. } { return none }
  json.decode_saved<Meal>(bytes)
}

// After a crash or a power cut, the file has the old meal or the new one.
pub fn save(folder: Path, meal: Meal) {
  io.save("{folder}/meal.json", "{json.pretty(json.encode(meal))}\n")
}

// A meal can be planned without its schedule, so one that can't be read mustn't hold dinner up.
pub fn load_schedule(folder: Path) -> Schedule? {
  json.decode_saved<Schedule>(io.read("{folder}/meal.schedule.json")) catch _ { return none }
}

pub fn save_schedule(folder: Path, schedule: Schedule) {
  io.save("{folder}/meal.schedule.json", "{json.encode(schedule)}\n")
}
