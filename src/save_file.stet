// The file that a hunt is kept in. No other module touches files.
import file_details
import io
import ./hunt { History, Hunt }
import ./mode { Saves }
import ./river
import ./saved_hunt

pub type Problem = not_a_hunt | in_use

// No other hunt can open the file until this is dropped.
pub type SaveFile { path: Path, _lock: io.Lock }

// Returns the file and the hunt to play, which the file holds by then. That's a new hunt from this
// seed, unless the file had an unfinished one.
pub fn open(name: Path, seed: Int) -> (SaveFile, Hunt) fails Problem | io.Error {
  // It only writes once it has the lock, and has found the file sound or missing.
  claim before write(_, _) { io.lock returned _ and last read_hunt returned _ }

  // An unfinished hunt is resumed as it is. Otherwise the new one has the file's record, and is
  // saved.
  claim if succeeds {
    result.1.is_resumable()
      and last read_hunt returned found
      and if found is some(kept) and not kept.is_over() {
        identical(result.1, kept) and write never called
      } else {
        result.1.is_new(river.latest)
          and result.1.record == found?.record
          and last write(_, history) returned _
          and identical(history, result.1.history)
      }
  }

  // Every name for the file has to lead to the same lock.
  path = file_details.resolve_link(name)

  // This first look keeps us from leaving a lock beside a file that isn't ours.
  _ = read_hunt(path)

  // Each save puts a new file in the old one's place, so the lock can't be on the file itself.
  lock = io.lock("{path}.lock", 0s) catch io.Error { reason: :busy, .. } { fail Problem.in_use }
  file = SaveFile { path, _lock: lock }
  found = read_hunt(path)
  if found is some(unfinished) and not unfinished.is_over() { return (file, unfinished) }

  fresh = Hunt.begin(seed, found?.record, river.latest)
  write(path, fresh.history)
  (file, fresh)
}

// Returns none if there's no file yet.
fn read_hunt(path: Path) -> Hunt? fails Problem | io.Error {
  claim if succeeds and result is some(found) { found.is_resumable() }

  file = file_details.open_regular_file(path) catch io.Error { reason: :missing, .. } {
    return none
  }

  contents = file.read_all(saved_hunt.max_bytes) catch io.Error { reason: :too_large, .. } {
    fail Problem.not_a_hunt
  }

  saved_hunt.decode(contents) else fail Problem.not_a_hunt
}

fn write(path: Path, history: History) fails io.Error {
  contents = saved_hunt.encode(history)
  io.save(path, contents) catch e {
    // The last sync comes after the file is replaced. If only that failed, the next start would
    // find this move, so the player mustn't be told that it wasn't made.
    is_in_place = (io.read(path, saved_hunt.max_bytes) == contents) catch _ { false }
    if not is_in_place { fail e }
  }
}

pub SaveFile is Saves {
  fn save(self, history: History) -> Saves.save {
    write(@path, history) catch _ { return :failed }
    :saved
  }
}
