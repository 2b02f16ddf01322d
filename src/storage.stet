// A meal is saved with its marks, as one JSON file in its folder. The schedule that it then had is
// saved beside it, so that a restart can carry on with the same plan.
import file_details
import io
import json
import system
import ./meal { Meal }
import ./planner/schedule { Schedule }

// The lock keeps other copies of the program out, until this is dropped. The folder is held open,
// so that each save goes to the one that's locked, even if another has since been given its name.
pub type Store { folder: io.Folder, lock: io.Lock }

pub fn open(path: Path) -> Store {
  folder = io.Folder.open_or_create(path)
  lock = folder.lock(0s)
  Store { folder, lock }
}

// An open folder follows no link, so this follows one that leads to another file in it. If the name
// can't be looked at, the read or the save reports that.
fn Store.file(self, name: Str) -> Text {
  system.decode_file_name(file_details.link_target_in(@folder, name) catch _ { return name })
}

pub fn Store.load(self) -> Meal? {
  bytes = @folder.read(@file("meal.json")) catch io.Error { reason: :missing, .. } { return none }
  json.decode_saved<Meal>(bytes)
}

// After a crash or a power cut, the file has the old meal or the new one.
pub fn Store.save(self, meal: Meal) {
  @folder.save(@file("meal.json"), "{json.pretty(json.encode(meal))}\n")
}

// A meal can be planned without its schedule, so one that can't be read mustn't hold dinner up.
pub fn Store.load_schedule(self) -> Schedule? {
  json.decode_saved<Schedule>(@folder.read(@file("meal.schedule.json"))) catch _ { return none }
}

pub fn Store.save_schedule(self, schedule: Schedule) {
  @folder.save(@file("meal.schedule.json"), "{json.encode(schedule)}\n")
}
