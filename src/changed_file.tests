// A running hunt leaves its file alone once something else has changed it.
import server/scenarios { read_file, read_file_bytes, remove_file, write_file }
import ./hunting { winning_casts }
import ./resuming { on_a_machine, press, quit, start }

const has_changed = "The save file has changed. Quit, and start again."
const seed_zero = "--hunt --seed 0 --save hunt"

fn contents_of(file: Str) -> List<u8> { read_file_bytes(file) else panic("it wasn't saved") }

test "a backup that's restored during a hunt keeps its record" with scenarios {
  on_a_machine(() => {
    winner = start("--hunt --seed 0 --save backup")
    _ = press(winner, winning_casts, "Caught in 8 casts!")
    quit(winner)

    app = start(seed_zero)
    write_file("hunt", contents_of("backup"))
    refused = press(app, "FISH\r", has_changed)
    expect refused.contains("30 casts left") and not refused.contains("FISH")

    _ = press(app, "x\x1bg", "Give up?")
    expect not press(app, "g", has_changed).contains("Loki's route")
    expect contents_of("hunt") == contents_of("backup")
    quit(app)

    next = start(seed_zero)
    expect press(next, "", "42 casts left").contains("record: 1 reach in 8 casts")
    quit(next)
  })
}

test "a hunt plays on once its file is put back, or deleted" with scenarios {
  on_a_machine(() => {
    app = start(seed_zero)
    _ = press(app, "FISH\r", "29 casts left")
    kept = contents_of("hunt")
    write_file("hunt", "hello")
    expect press(app, "PIKE\r", has_changed).contains("29 casts left")
    expect read_file("hunt") == "hello"

    write_file("hunt", kept)
    _ = press(app, "PIKE\r", "2 #PIKE  3 away  ··◆· 3rd")
    remove_file("hunt")
    _ = press(app, "BOLD\r", "3 #BOLD")
    quit(app)

    next = start(seed_zero)
    resumed = press(next, "", "27 casts left")
    expect ["1 #FISH", "2 #PIKE", "3 #BOLD"].all(row => resumed.contains(row))
    quit(next)
  })
}

test "a second hunt that got past a deleted lock keeps its record" with scenarios {
  on_a_machine(() => {
    first = start(seed_zero)
    remove_file("hunt.lock")
    second = start(seed_zero)
    _ = press(second, winning_casts, "Caught in 8 casts!")
    quit(second)
    _ = press(first, "FISH\r", has_changed)
    quit(first)

    next = start(seed_zero)
    _ = press(next, "", "record: 1 reach in 8 casts")
    quit(next)
  })
}
