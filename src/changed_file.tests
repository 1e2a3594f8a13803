// A running hunt leaves its file alone once something else has changed it.
import tasks
import server/scenarios { becomes_true, read_file, read_file_bytes, remove_file, write_file }
import ./saved_hunt
import ./testing/game { Game }
import ./testing/hunts { eight_cast_catch }
import ./testing/keys { casting, escape }
import ./testing/machine { kill, on_a_machine, press, quit, screen, start }
import ./testing/recorded_saves { cleared_file }

const has_changed = "The save file has changed. Quit, and start again."
const seed_zero = "--hunt --seed 0 --save hunt"

fn contents_of(file: Str) -> List<u8> { read_file_bytes(file) else panic("it wasn't saved") }

test "a backup that's restored during a hunt keeps its record" with scenarios {
  on_a_machine(() => {
    winner = start("--hunt --seed 0 --save backup")
    _ = press(winner, casting(eight_cast_catch), "Caught in 8 casts!")
    quit(winner)

    app = start(seed_zero)
    write_file("hunt", contents_of("backup"))
    refused = press(app, "FISH\r", has_changed)
    expect refused.contains("30 casts left") and not refused.contains("FISH")

    _ = press(app, "x\x1bg", "Give up?")
    expect not press(app, "g", has_changed).contains("Loki's route")
    expect contents_of("hunt") == contents_of("backup")
    quit(app)

    next = start(seed_zero)
    expect press(next, "", "42 casts left").contains("record: 1 reach in 8 casts")
    quit(next)
  })
}

test "a hunt plays on once its file is put back, or deleted" with scenarios {
  on_a_machine(() => {
    app = start(seed_zero)
    _ = press(app, "FISH\r", "29 casts left")
    kept = contents_of("hunt")
    write_file("hunt", "hello")
    expect press(app, "PIKE\r", has_changed).contains("29 casts left")
    expect read_file("hunt") == "hello"

    write_file("hunt", kept)
    _ = press(app, "PIKE\r", "2 #PIKE  3 away  ··◆· 3rd")
    remove_file("hunt")
    _ = press(app, "BOLD\r", "3 #BOLD")
    quit(app)

    next = start(seed_zero)
    resumed = press(next, "", "27 casts left")
    expect ["1 #FISH", "2 #PIKE", "3 #BOLD"].all(row => resumed.contains(row))
    quit(next)
  })
}

test "a second hunt that got past a deleted lock keeps its record" with scenarios {
  on_a_machine(() => {
    first = start(seed_zero)
    remove_file("hunt.lock")
    second = start(seed_zero)
    _ = press(second, casting(eight_cast_catch), "Caught in 8 casts!")
    quit(second)
    _ = press(first, "FISH\r", has_changed)
    quit(first)

    next = start(seed_zero)
    _ = press(next, "", "record: 1 reach in 8 casts")
    quit(next)
  })
}

test "of two hunts that cast at once on one file, one is saved and the other refused"
    with scenarios {
  on_a_machine(() => {
    first = start(seed_zero)
    remove_file("hunt.lock")
    apps = [first, start(seed_zero)]
    scenarios.set_disk_fault(:slow(10ms))
    apps[0].type_text("FISH\r")
    apps[1].type_text(each("PIKE\r", "FISH\r"))
    expect becomes_true(5s, () => apps.count(app => screen(app).contains(has_changed)) == 1)

    winner = apps.first_where(app => not screen(app).contains(has_changed)) else panic("one is")
    saved = saved_hunt.decode(contents_of("hunt")) else panic("it isn't sound")
    _ = press(winner, "", "1 #{saved.chase.clues[0].net.text().upper_ascii()}")
    for app in apps { quit(app) }
  })
}

// What something else can do to the file. `earlier` puts back one of the hunt's own saves.
type Tampering = nothing | delete | earlier(u8) | other_hunt | append(u8) | cut_short(u8) | huge

fn tamper(tampering: Tampering, saves: [List<u8>]) {
  latest = saves[saves.size - 1]
  match tampering {
    :nothing => {}
    :delete => if read_file_bytes("hunt") is not none { remove_file("hunt") }
    :earlier(age) => write_file("hunt", saves[saves.size - 1 - age % saves.size])
    :other_hunt => write_file("hunt", cleared_file)
    :append(byte) => write_file("hunt", latest + [byte])
    :cut_short(size) => write_file("hunt", latest[..size % latest.size])
    :huge => write_file("hunt", List.filled(100_000, u8(0)))
  }
}

type Steps = List<(Tampering, Bool)> where it.size <= 8

test "whatever is done to the file, a move is saved just if it's missing or as the hunt left it" (
  steps: Steps,
) with scenarios {
  set_time_limit(120s)
  on_a_machine(() => {
    app = start(seed_zero)

    // This hunt is given only the moves that should be made.
    var twin = Game.hunting(seed: 0), saves: List<List<u8>> = [contents_of("hunt")]
    for (tampering, gives_up) in steps {
      tamper(tampering, saves)
      found = read_file_bytes("hunt")
      keys = if twin.hunt().is_over() { " " } else if gives_up { "{escape}gg" } else { "LYNX\r" }
      app.type_text(keys)
      _ = tasks.sleep(200ms)

      if found is none or found == saves.last() {
        _ = twin.press(keys)
        saves.push(twin.saves.contents)
        expect contents_of("hunt") == twin.saves.contents and not screen(app).contains(has_changed)
      } else {
        expect contents_of("hunt") == found and screen(app).contains(has_changed)
      }

      expect screen(app).lines()[0].trim_end() == twin.press("").lines()[0].trim_end()
    }

    kill(app)
  })
}

test "quitting leaves a changed file alone" with scenarios {
  on_a_machine(() => {
    app = start(seed_zero)
    _ = press(app, "FISH\r", "29 casts left")
    write_file("hunt", "hello")
    _ = press(app, "BOLD\r", has_changed)
    _ = press(app, "\x1bq", "The hunt is kept for next time.")
    app.type_text("q")
    expect app.wait_for_exit(5s) == 0 and read_file("hunt") == "hello"
  })
}
