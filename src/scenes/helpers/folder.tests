// What a scene can do to the relay's data folder.
import server/scenarios { send_sigterm, start }
import ../../samples { Sample }

with scenarios

// ## Backups

const data_files: List<Text> = ["sets.0", "sets.1", "sets.end", "sets.torn", "has-sets"]

// What's in each of those files, if it's there.
pub type Backup = List<List<u8>?>

pub fn back_up() -> Backup {
  data_files.map(name => scenarios.read_file_bytes("data/{name}"))
}

pub fn empty_the_folder() {
  for name in data_files {
    if scenarios.read_file_bytes("data/{name}") is not none { scenarios.remove_file("data/{name}") }
  }
}

pub fn restore(backup: Backup) {
  empty_the_folder()
  for i, file in backup {
    if file is some(contents) { scenarios.write_file("data/{data_files[i]}", contents) }
  }
}

pub fn stop_and_back_up() -> Backup {
  send_sigterm()
  backup = back_up()
  start([])
  backup
}

pub fn stop_and_restore(backup: Backup) {
  send_sigterm()
  restore(backup)
  start([])
}

// ## Damage

pub const log_files: List<Text> = ["data/sets.0", "data/sets.1"]

// A byte of one of those files, which is the first unless another is given.
pub data Spot { file: Text, at: Size = 0 }

pub type Damage = changed_byte | cut_off | removed

fn contents_of(file: Str) -> List<u8> {
  scenarios.read_file_bytes(file) else panic("the log has two files")
}

// Changes that byte, cuts the file off just before it, or removes the whole file.
pub fn damage(spot: Spot, how: Damage) {
  var saved = contents_of(spot.file)
  match how {
    :changed_byte => if spot.at < saved.size { saved[spot.at] ^= 1 }
    :cut_off => saved.truncate(spot.at)
    :removed => return scenarios.remove_file(spot.file)
  }

  scenarios.write_file(spot.file, saved)
}

pub fn damage_both_files(how: Damage) {
  for file in log_files { damage(Spot { file }, how) }
}

// Where the log has this set's first line.
pub fn line_of(set: Sample) -> Spot {
  expect scenarios.count_files_containing(set.line_1()) == 1
  for file in log_files {
    if contents_of(file).find_bytes(set.line_1()) is some(at) { return Spot { file, at } }
  }

  panic("the set isn't in the log")
}

// Where this set's record begins. Each record begins and ends with a line break.
pub fn record_of(set: Sample) -> Spot {
  var spot = line_of(set)
  saved = contents_of(spot.file)
  while not (saved[spot.at - 1..spot.at + 1] == "\n\n" and saved[spot.at + 1].is_digit()) {
    spot.at -= 1
  }

  spot
}

// ## Folders that earlier builds wrote

// The zeros at each log's end have been cut off. These three are from before runs were saved.
pub const three_old_sets = embed "../../old_data/three_sets/"
pub const old_mistyped_year = embed "../../old_data/mistyped_year/"
pub const old_leap_second = embed "../../old_data/leap_second/"

// This is from before standard sets. It has satellites 1 to 999, and SINCE 0 gave this point.
pub const old_999_sets = embed "../../old_data/999_sets/"
pub const point_after_999 = "819087882429923659-999"

pub fn stop_and_put(folder: [(Str, [u8])]) {
  send_sigterm()
  empty_the_folder()
  for (name, contents) in folder { scenarios.write_file("data/{name}", contents) }
}

pub fn start_on(folder: [(Str, [u8])]) {
  stop_and_put(folder)
  start([])
}
