import system { FakeDisk }
import ./move { Move }
import ./testing/chases { spell }

with Fs, Disk, FileInfo, FileControl = FakeDisk.new()

fn after_cast(history: History, net: Str) -> History {
  History { ..history, moves: history.moves + [Move.cast(spell(net))] }
}

test "a file that can't be read is a failed save, and is left alone" {
  (file, hunt) = open("hunt", 0)
  before = io.read("hunt")
  with Saves = file {
    Fs.denied = ["hunt"]
    expect Saves.save(after_cast(hunt.history, "fish")) is :not_saved(:save_failed)
    Fs.denied = []
    expect io.read("hunt") == before

    io.remove("hunt")
    io.make_folders("hunt")
    expect Saves.save(after_cast(hunt.history, "fish")) is :not_saved(:save_failed)
  }
}

// Two calls in a row fail, so some saves replace the file and then can't read it back.
test "wherever a save fails, the hunt doesn't take what it left for someone else's change" {
  set_time_limit(120s)
  (file, hunt) = open("hunt", 0)
  with Saves = file {
    Fs.failing_calls = [each(0..60), each(0..3)]
    expect Saves.save(after_cast(hunt.history, "fish")) is :saved | :not_saved(:save_failed)

    Fs.failing_calls = []
    expect Saves.save(after_cast(hunt.history, "pike")) is :saved
    expect io.read("hunt") == saved_hunt.encode(after_cast(hunt.history, "pike"))
  }
}

test "a save that failed before it compared the file doesn't make the same bytes this hunt's own" {
  (file, hunt) = open("hunt", 0)
  after_fish = after_cast(hunt.history, "fish")
  with Saves = file {
    Fs.denied = ["hunt"]
    expect Saves.save(after_fish) is :not_saved(:save_failed)
    Fs.denied = []

    // Another hunt makes the move that this one couldn't.
    io.save("hunt", saved_hunt.encode(after_fish))
    expect Saves.save(after_cast(hunt.history, "pike")) is :not_saved(:file_changed)
    expect io.read("hunt") == saved_hunt.encode(after_fish)
  }
}

test "looking in a file doesn't let a save replace it" {
  other = Hunt.begin(0, none, river.latest).history
  io.save("hunt", saved_hunt.encode(other))
  _ = read_hunt("hunt")
  expect write("hunt", after_cast(other, "fish")) fails NotSaved.file_changed
  expect io.read("hunt") == saved_hunt.encode(other)
}
