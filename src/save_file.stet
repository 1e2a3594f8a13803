// The file that a hunt is kept in. No other module touches files.
import file_details
import io
import ./hunt { History, Hunt }
import ./mode { NotSaved, Saves }
import ./river
import ./saved_hunt

// How long a save waits for another hunt's, which can only happen if the lock's file was deleted.
const max_wait = 2s

// Why a hunt can't start on a file.
pub type Problem = not_a_hunt | in_use

// No other hunt can open the file until this is dropped.
pub type SaveFile { path: Path, _lock: io.Lock }

// A sound saved hunt, and the bytes that it was read from.
data Found { hunt: Hunt, contents: List<u8> }

// The disk failed so late in a save that the file may have been replaced.
type LateFailure { cause: io.Error }

type Versions { versions: List<List<u8>> = [] }

fn Versions.all(self) -> List<List<u8>> { @versions }

fn Versions.set(edit self, take contents: List<u8>) { @versions = [contents] }

fn Versions.add(edit self, take contents: List<u8>) { @versions.push_unique(contents) }

// What the file holds unless something else has changed it, which is what this hunt last read or
// wrote. There's more than one version only after a save that couldn't tell whether it had replaced
// the file. This isn't a field of SaveFile, since a provider that waits can't change itself.
shared port ExpectedContents = Versions { all, set, add }

default ExpectedContents = Versions {}

// Returns the file and the hunt to play, which the file holds by then. That's a new hunt from this
// seed, unless the file had an unfinished one.
pub fn open(name: Path, seed: Int) -> (SaveFile, Hunt) fails Problem | NotSaved | io.Error {
  // It only writes once it has the lock, and has found the file sound or missing.
  claim before write(_, _) { io.lock returned _ and last read_hunt returned _ }

  // An unfinished hunt is resumed as it is. Otherwise the new one has the file's record, and is
  // saved.
  claim if succeeds {
    result.1.is_resumable()
      and last read_hunt returned found
      and if found is some(kept) and not kept.hunt.is_over() {
        identical(result.1, kept.hunt) and write never called
      } else {
        result.1.is_new(river.latest)
          and result.1.record == found?.hunt.record
          and last write(_, history) returned _
          and identical(history, result.1.history)
      }
  }

  // A disk's error is passed on with its cause, so a NotSaved means that the file has changed.
  claim never (fails NotSaved.save_failed)

  // Every name for the file has to lead to the same lock.
  path = file_details.resolve_link(name)

  // This first look keeps us from leaving a lock beside a file that isn't ours.
  _ = read_hunt(path)

  // Each save puts a new file in the old one's place, so the lock can't be on the file itself.
  lock = io.lock("{path}.lock", 0s) catch io.Error { reason: :busy, .. } { fail Problem.in_use }
  file = SaveFile { path, _lock: lock }
  found = read_hunt(path)
  if found is some(kept) {
    ExpectedContents.set(kept.contents)
    if not kept.hunt.is_over() { return (file, kept.hunt) }
  }

  fresh = Hunt.begin(seed, found?.hunt.record, river.latest)
  write(path, fresh.history)
  (file, fresh)
}

// Returns none if there's no file yet.
fn read_hunt(path: Path) -> Found? fails Problem | io.Error {
  claim if succeeds and result is some(found) { found.hunt.is_resumable() }

  contents = try (read(path) catch io.Error { reason: :too_large, .. } { fail Problem.not_a_hunt })
  Found { hunt: saved_hunt.decode(contents) else fail Problem.not_a_hunt, contents }
}

// Returns none if there's no file.
fn read(path: Path) -> List<u8>? fails io.Error {
  file = file_details.open_regular_file(path) catch io.Error { reason: :missing, .. } {
    return none
  }

  file.read_all(saved_hunt.max_bytes)
}

pub SaveFile is Saves {
  fn save(self, history: History) -> Saves.save {
    write(@path, history) catch e {
      return match e {
        NotSaved(why) => :not_saved(why)
        io.Error(_) => :not_saved(:save_failed)
      }
    }

    :saved
  }
}

fn write(path: Path, history: History) fails NotSaved | io.Error {
  contents = saved_hunt.encode(history)
  replace_if_unchanged(path, contents) catch LateFailure(late) { recover(path, contents, late) }
  ExpectedContents.set(contents)
}

// A missing file hasn't changed, since writing it afresh loses nothing.
fn has_changed(found: [u8]?, expected: [List<u8>]) -> Bool {
  found is some(contents) and not expected.any(version => version == contents)
}

fn replace_if_unchanged(path: Path, contents: [u8]) fails NotSaved | LateFailure | io.Error {
  expected = ExpectedContents.all()

  // An error from `io.update` doesn't say whether it came before the comparison or after.
  var has_compared = false
  io.update(path, saved_hunt.max_bytes, max_wait, found => {
    if has_changed(found, expected) { fail NotSaved.file_changed }
    has_compared = true
    copy contents
  }) catch io.Error(cause) {
    if cause.reason is :too_large { fail NotSaved.file_changed }
    if has_compared { fail LateFailure { cause } }
    fail cause
  }
}

// The last sync comes after the file is replaced. If only that failed, the next start would find
// this move, so the player mustn't be told that it wasn't made. Otherwise the failure stands.
fn recover(path: Path, contents: List<u8>, late: LateFailure) fails io.Error {
  found = read(path) catch _ {
    ExpectedContents.add(contents)
    fail late.cause
  }

  if found != contents { fail late.cause }
}
