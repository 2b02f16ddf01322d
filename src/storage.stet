// A meal is saved with its marks, as one JSON file in its folder. The schedule isn't saved, since
// it depends on the time and is made again at each start.
import io
import json
import ./meal { Meal }

// Keeps other copies of the program out of the folder, until the result is dropped.
pub fn open(folder: Path) -> io.Lock {
  io.make_folders(folder)
  io.lock("{folder}/", 0s)
}

pub fn load(folder: Path) -> Meal? {
  bytes = io.read("{folder}/meal.json") catch io.Error { reason: :missing, .. } { return none }
  json.decode_saved<Meal>(bytes)
}

// After a crash or a power cut, the file has the old meal or the new one.
pub fn save(folder: Path, meal: Meal) {
  io.save("{folder}/meal.json", "{json.pretty(json.encode(meal))}\n")
}
