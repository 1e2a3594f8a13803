// The file that a hunt is kept in. No other module touches files.
import file_details
import io
import ./hunt { History, Hunt }
import ./mode { Saves }
import ./river
import ./saved_hunt

// How long a save waits for another hunt's, which can only happen if the lock's file was deleted.
const max_wait = 2s

pub type Problem = not_a_hunt | in_use | changed

// No other hunt can open the file until this is dropped.
pub type SaveFile { path: Path, _lock: io.Lock }

// What this hunt last read from its file or wrote there. There's more than one version only after a
// save that failed, and couldn't tell whether it had replaced the file.
pub type OwnContents { versions: List<List<u8>> = [] }

pub fn OwnContents.new() -> OwnContents { OwnContents {} }

fn OwnContents.versions_now(self) -> List<List<u8>> { @versions }

fn OwnContents.set(edit self, take contents: List<u8>) { @versions = [contents] }

fn OwnContents.add(edit self, take contents: List<u8>) { @versions.push_unique(contents) }

// This isn't a field of SaveFile, since a provider that waits for the disk can't change itself.
pub shared port Own = OwnContents { versions_now, set, add }

// Returns the file and the hunt to play, which the file holds by then. That's a new hunt from this
// seed, unless the file had an unfinished one.
pub fn open(name: Path, seed: Int) -> (SaveFile, Hunt) fails Problem | io.Error {
  // It only writes once it has the lock, and has found the file sound or missing.
  claim before write(_, _) { io.lock returned _ and last read_hunt returned _ }

  // An unfinished hunt is resumed as it is. Otherwise the new one has the file's record, and is
  // saved.
  claim if succeeds {
    result.1.is_resumable()
      and last read_hunt returned found
      and if found is some(kept) and not kept.is_over() {
        identical(result.1, kept) and write never called
      } else {
        result.1.is_new(river.latest)
          and result.1.record == found?.record
          and last write(_, history) returned _
          and identical(history, result.1.history)
      }
  }

  // Every name for the file has to lead to the same lock.
  path = file_details.resolve_link(name)

  // This first look keeps us from leaving a lock beside a file that isn't ours.
  _ = read_hunt(path)

  // Each save puts a new file in the old one's place, so the lock can't be on the file itself.
  lock = io.lock("{path}.lock", 0s) catch io.Error { reason: :busy, .. } { fail Problem.in_use }
  file = SaveFile { path, _lock: lock }
  found = read_hunt(path)
  if found is some(unfinished) and not unfinished.is_over() { return (file, unfinished) }

  fresh = Hunt.begin(seed, found?.record, river.latest)
  write(path, fresh.history)
  (file, fresh)
}

// Returns none if there's no file yet.
fn read_hunt(path: Path) -> Hunt? fails Problem | io.Error {
  claim if succeeds and result is some(found) { found.is_resumable() }

  contents = try (read(path) catch io.Error { reason: :too_large, .. } { fail Problem.not_a_hunt })
  Own.set(contents)
  saved_hunt.decode(contents) else fail Problem.not_a_hunt
}

// Returns none if there's no file.
fn read(path: Path) -> List<u8>? fails io.Error {
  file = file_details.open_regular_file(path) catch io.Error { reason: :missing, .. } {
    return none
  }

  file.read_all(saved_hunt.max_bytes)
}

// Fails with `changed`, and leaves the file alone, unless that's missing or holds what this hunt
// last read or wrote.
fn write(path: Path, history: History) fails Problem | io.Error {
  contents = saved_hunt.encode(history)
  own = Own.versions_now()
  var is_writing = false
  io.update(path, saved_hunt.max_bytes, max_wait, found => {
    if found is some(bytes) and not own.any(version => version == bytes) { fail Problem.changed }
    is_writing = true
    copy contents
  }) catch io.Error(e) {
    if e.reason is :too_large { fail Problem.changed }
    if not is_writing { fail e }

    // The last sync comes after the file is replaced. If only that failed, the next start would
    // find this move, so the player mustn't be told that it wasn't made.
    found = read(path) catch _ {
      Own.add(contents)
      fail e
    }

    if found != contents { fail e }
  }

  Own.set(contents)
}

pub SaveFile is Saves {
  fn save(self, history: History) -> Saves.save {
    write(@path, history) catch e {
      return if e is Problem(:changed) { :changed } else { :failed }
    }

    :saved
  }
}
