// The file itself: which ones are refused, the lock, a disk that fails, and a file that's changed.
import system { FakeDisk }
import tasks
import server/scenarios {
  becomes_true, main_host, read_file, read_file_bytes, remove_file, run_command, set_disk_fault,
  start_command, write_file,
}
import ./move { Move }
import ./testing/chases { spell }
import ./testing/game { Game }
import ./testing/hunts { eight_cast_catch }
import ./testing/keys { casting, escape }
import ./testing/machine { kill, on_a_machine, press, quit, screen, start }
import ./testing/recorded_saves { cleared_file }

test "without --hunt no file is touched, and --save is a usage error" with scenarios {
  on_a_machine(() => {
    refused = run_command("--save hunt")
    expect refused.exit_code == 2 and refused.stderr.contains("--save needs --hunt")

    app = start("--seed 1")
    _ = press(app, "FISH\r\x1bgg", "Loki's route")
    quit(app)
    expect main_host().edit_disk(disk => disk.files.keys()) == ["home/.profile"]
  })
}

fn expect_refusal(file: Str, reason: Str) {
  before = read_file_bytes(file)
  app = start_command("--hunt --save {file}", has_terminal: true)
  expect app.wait_for_exit(5s) == 1
  said = app.terminal_output() + app.stderr()
  expect said.contains(file) and said.contains(reason) and not said.contains("\x1b[")
  expect read_file_bytes(file) == before
}

test "a file that isn't a sound hunt is refused, and left as it was" with scenarios {
  on_a_machine(() => {
    quit(start())
    whole = read_file_bytes("hunt") else panic("it wasn't saved")
    for contents in [
      copy "hello".bytes,
      copy whole[..whole.size / 2],
      [],
      List.filled(100_000, u8(0)),
    ] {
      write_file("other", contents)
      expect_refusal("other", "isn't a sound saved hunt")
    }

    expect read_file_bytes("other.lock") is none
  })
}

test "a file that can't be read or created is refused" with scenarios {
  on_a_machine(() => {
    expect_refusal("home", "folder")
    expect_refusal("nowhere/hunt", "no such file")
    set_disk_fault(:full)
    expect_refusal("hunt", "can't keep the hunt")
    set_disk_fault(:ok)
    quit(start())
  })
}

test "a second hunt on the file is refused, and the first plays on" with scenarios {
  on_a_machine(() => {
    first = start()
    expect_refusal("hunt", "in use by another hunt")
    _ = press(first, "ZAPS\r", "29 casts left")
    expect_refusal("hunt", "in use by another hunt")
    quit(start("--hunt --save another"))
    _ = press(first, "AMPS\r", "2 #AMPS")
    quit(first)
  })
}

test "of several hunts that start at once on a new file, one plays" with scenarios {
  on_a_machine(() => {
    apps =
      [0, 1, 2].map(seed => start_command("--hunt --seed {seed} --save hunt", has_terminal: true))
    expect becomes_true(5s, () => apps.count(app => app.exit_code() == 1) == 2)
    winner = apps.first_where(app => app.exit_code() is none) else panic("none is running")
    _ = press(winner, "", "30 casts left")
    quit(winner)
  })
}

fn after_cast(history: History, net: Str) -> History {
  History { ..history, moves: history.moves + [Move.cast(spell(net))] }
}

test "a file that can't be read is a failed save, and is left alone"
    with Fs, Disk, FileInfo, FileControl = FakeDisk.new() {
  (file, hunt) = open("hunt", 0)
  before = io.read("hunt")
  with Saves = file {
    Fs.denied = ["hunt"]
    expect Saves.save(after_cast(hunt.history, "fish")) is :not_saved(:save_failed)
    Fs.denied = []
    expect io.read("hunt") == before

    io.remove("hunt")
    io.make_folders("hunt")
    expect Saves.save(after_cast(hunt.history, "fish")) is :not_saved(:save_failed)
  }
}

// Two calls in a row fail, so some saves replace the file and then can't read it back.
test "wherever a save fails, the hunt doesn't take what it left for someone else's change"
    with Fs, Disk, FileInfo, FileControl = FakeDisk.new() {
  set_time_limit(120s)
  (file, hunt) = open("hunt", 0)
  with Saves = file {
    Fs.failing_calls = [each(0..60), each(0..3)]
    expect Saves.save(after_cast(hunt.history, "fish")) is :saved | :not_saved(:save_failed)

    Fs.failing_calls = []
    expect Saves.save(after_cast(hunt.history, "pike")) is :saved
    expect io.read("hunt") == saved_hunt.encode(after_cast(hunt.history, "pike"))
  }
}

// The faults come at each of a save's changes to the disk in turn, and then miss it.
test "wherever a save fails, the next start finds what the screen showed" with scenarios {
  set_time_limit(120s)
  fault = each(scenarios.DiskFault.full, :error, :error_after(each(0..6)))
  on_a_machine(() => {
    first = start()
    _ = press(first, "ZAPS\r", "29 casts left")
    set_disk_fault(fault, optional: true, checks_next_run: false)
    _ = press(first, "AMPS", "A M P S")
    was_refused = press(first, "\r", "_ _ _ _").contains("The hunt couldn't be saved")
    expect was_refused or fault is :error_after(_)
    kill(first)
    set_disk_fault(:ok)

    second = start()
    _ = press(second, if was_refused { "AMPS\r" } else { "" }, "2 #AMPS  2 away")
    expect screen(second).contains("28 casts left")
    quit(second)
  })
}

const changed_notice = "The save file has changed. Quit, and start again."
const seed_zero = "--hunt --seed 0 --save hunt"

fn contents_of(file: Str) -> List<u8> { read_file_bytes(file) else panic("it wasn't saved") }

test "a backup that's restored during a hunt keeps its record" with scenarios {
  on_a_machine(() => {
    winner = start("--hunt --seed 0 --save backup")
    _ = press(winner, casting(eight_cast_catch), "Caught in 8 casts!")
    quit(winner)

    app = start(seed_zero)
    write_file("hunt", contents_of("backup"))
    refused = press(app, "FISH\r", changed_notice)
    expect refused.contains("30 casts left") and not refused.contains("FISH")

    _ = press(app, "x\x1bg", "Give up?")
    expect not press(app, "g", changed_notice).contains("Loki's route")
    expect contents_of("hunt") == contents_of("backup")
    quit(app)

    next = start(seed_zero)
    expect press(next, "", "42 casts left").contains("record: 1 reach in 8 casts")
    quit(next)
  })
}

test "a hunt plays on once its file is put back, or deleted" with scenarios {
  on_a_machine(() => {
    app = start(seed_zero)
    _ = press(app, "FISH\r", "29 casts left")
    kept = contents_of("hunt")
    write_file("hunt", "hello")
    expect press(app, "PIKE\r", changed_notice).contains("29 casts left")
    expect read_file("hunt") == "hello"

    write_file("hunt", kept)
    _ = press(app, "PIKE\r", "2 #PIKE  3 away  ··◆· 3rd")
    remove_file("hunt")
    _ = press(app, "BOLD\r", "3 #BOLD")
    quit(app)

    next = start(seed_zero)
    resumed = press(next, "", "27 casts left")
    expect ["1 #FISH", "2 #PIKE", "3 #BOLD"].all(row => resumed.contains(row))
    quit(next)
  })
}

test "a second hunt that got past a deleted lock keeps its record" with scenarios {
  on_a_machine(() => {
    first = start(seed_zero)
    remove_file("hunt.lock")
    second = start(seed_zero)
    _ = press(second, casting(eight_cast_catch), "Caught in 8 casts!")
    quit(second)
    _ = press(first, "FISH\r", changed_notice)
    quit(first)

    next = start(seed_zero)
    _ = press(next, "", "record: 1 reach in 8 casts")
    quit(next)
  })
}

test "of two hunts that cast at once on one file, one is saved and the other refused"
    with scenarios {
  on_a_machine(() => {
    first = start(seed_zero)
    remove_file("hunt.lock")
    apps = [first, start(seed_zero)]
    scenarios.set_disk_fault(:slow(10ms))
    apps[0].type_text("FISH\r")
    apps[1].type_text(each("PIKE\r", "FISH\r"))
    expect becomes_true(5s, () => apps.count(app => screen(app).contains(changed_notice)) == 1)

    winner = apps.first_where(app => not screen(app).contains(changed_notice)) else panic("one is")
    saved = saved_hunt.decode(contents_of("hunt")) else panic("it isn't sound")
    _ = press(winner, "", "1 #{saved.chase.clues[0].net.text().upper_ascii()}")
    for app in apps { quit(app) }
  })
}

// What something else can do to the file. `earlier` puts back one of the hunt's own saves.
type Tampering = nothing | delete | earlier(u8) | other_hunt | append(u8) | cut_short(u8) | huge

fn tamper(tampering: Tampering, saves: [List<u8>]) {
  latest = saves[saves.size - 1]
  match tampering {
    :nothing => {}
    :delete => if read_file_bytes("hunt") is not none { remove_file("hunt") }
    :earlier(age) => write_file("hunt", saves[saves.size - 1 - age % saves.size])
    :other_hunt => write_file("hunt", cleared_file)
    :append(byte) => write_file("hunt", latest + [byte])
    :cut_short(size) => write_file("hunt", latest[..size % latest.size])
    :huge => write_file("hunt", List.filled(100_000, u8(0)))
  }
}

type Steps = List<(Tampering, Bool)> where it.size <= 8

test "whatever is done to the file, a move is saved just if it's missing or as the hunt left it" (
  steps: Steps,
) with scenarios {
  set_time_limit(120s)
  on_a_machine(() => {
    app = start(seed_zero)

    // This hunt is given only the moves that should be made.
    var twin = Game.hunting(seed: 0), saves: List<List<u8>> = [contents_of("hunt")]
    for (tampering, gives_up) in steps {
      tamper(tampering, saves)
      found = read_file_bytes("hunt")
      keys = if twin.hunt().is_over() { " " } else if gives_up { "{escape}gg" } else { "LYNX\r" }
      app.type_text(keys)
      _ = tasks.sleep(200ms)

      if found is none or found == saves.last() {
        _ = twin.press(keys)
        saves.push(twin.saves.contents)
        expect contents_of("hunt") == twin.saves.contents
          and not screen(app).contains(changed_notice)
      } else {
        expect contents_of("hunt") == found and screen(app).contains(changed_notice)
      }

      expect screen(app).lines()[0].trim_end() == twin.press("").lines()[0].trim_end()
    }

    kill(app)
  })
}

test "quitting leaves a changed file alone" with scenarios {
  on_a_machine(() => {
    app = start(seed_zero)
    _ = press(app, "FISH\r", "29 casts left")
    write_file("hunt", "hello")
    _ = press(app, "BOLD\r", changed_notice)
    _ = press(app, "\x1bq", "The hunt is kept for next time.")
    app.type_text("q")
    expect app.wait_for_exit(5s) == 0 and read_file("hunt") == "hello"
  })
}

test "a save that failed before it compared the file doesn't make the same bytes this hunt's own"
    with Fs, Disk, FileInfo, FileControl = FakeDisk.new() {
  (file, hunt) = open("hunt", 0)
  after_fish = after_cast(hunt.history, "fish")
  with Saves = file {
    Fs.denied = ["hunt"]
    expect Saves.save(after_fish) is :not_saved(:save_failed)
    Fs.denied = []

    // Another hunt makes the move that this one couldn't.
    io.save("hunt", saved_hunt.encode(after_fish))
    expect Saves.save(after_cast(hunt.history, "pike")) is :not_saved(:file_changed)
    expect io.read("hunt") == saved_hunt.encode(after_fish)
  }
}

test "looking in a file doesn't let a save replace it"
    with Fs, Disk, FileInfo, FileControl = FakeDisk.new() {
  other = Hunt.begin(0, none, river.latest).history
  io.save("hunt", saved_hunt.encode(other))
  _ = read_hunt("hunt")
  expect write("hunt", after_cast(other, "fish")) fails NotSaved.file_changed
  expect io.read("hunt") == saved_hunt.encode(other)
}
