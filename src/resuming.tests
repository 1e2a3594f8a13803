// These run the real main on a simulated machine, where it can be killed and its disk can fail.
import server/scenarios {
  becomes_true, main_host, read_file_bytes, run_command, set_disk_fault, start_command, write_file,
}
import ./testing/chases { from_maps }
import ./testing/game { Game }
import ./testing/hunts { five_cast_catch, last_cast_catch }
import ./testing/keys { casting }
import ./testing/machine { kill, on_a_machine, press, quit, screen, start }

// Leaves out the picture, since its water moves.
fn without_water(screen: Str) -> List<Text> {
  lines = screen.lines().map(line => "{line.trim_end()}")
  lines[..1] + lines[6..]
}

fn expect_refusal(file: Str, reason: Str) {
  before = read_file_bytes(file)
  app = start_command("--hunt --save {file}", has_terminal: true)
  expect app.wait_for_exit(5s) == 1
  said = app.terminal_output() + app.stderr()
  expect said.contains(file) and said.contains(reason) and not said.contains("\x1b[")
  expect read_file_bytes(file) == before
}

test "a hunt that's killed or quit goes on as it would have, whatever the seed" with scenarios {
  set_time_limit(120s)
  var unbroken = Game.hunting()
  after_two = without_water(unbroken.press("ZAPS\rAMPS\r"))
  after_five = without_water(unbroken.press("GALA\rBELL\rGELS\r"))
  in_the_reeds = without_water(unbroken.press(" FISH\rPIKE\rBOLD\r"))
  on_a_machine(() => {
    first = start()
    _ = press(first, "ZAPS\rAMPS\r", "28 casts left")
    kill(first)

    second = start("--hunt --seed 9 --save hunt")
    resumed = press(second, "", "28 casts left")
    expect without_water(resumed) == after_two
    expect resumed.contains(" ZAPS ╳") and resumed.contains(" AMPS ╳")
    _ = press(second, "GALA\rBELL\rGELS\r", "45 casts left")
    quit(second)

    third = start()
    expect without_water(press(third, "", "MAPS → GAPS → GALS → GELS → EELS")) == after_five
    expect without_water(press(third, " FISH\rPIKE\rBOLD\r", "42 casts left")) == in_the_reeds
    _ = press(third, "\x1bq", "The hunt is kept")
    kill(third)
  })
}

test "after a hunt that was lost, a new one begins and the record is kept" with scenarios {
  set_time_limit(120s)
  on_a_machine(() => {
    first = start()
    _ = press(first, "{casting(last_cast_catch)} FISH\r\x1bgg", "31 in all")
    quit(first)

    second = start()
    expect press(second, "", "record: 1 reach in 30 casts").contains("30 casts left")
    _ = press(second, casting(five_cast_catch), "record: 1 reach in 5 casts")
    quit(second)
  })
}

test "a new hunt is saved before it's shown, in the home folder" with scenarios {
  on_a_machine(() => {
    kill(start("--hunt --seed {from_maps}"))
    expect read_file_bytes("home/.salmon-hunt") is not none

    second = start("--hunt --seed 9")
    _ = press(second, "\x1bgg", "He was at MAPS")
    quit(second)
  })
}

test "a new hunt casts a new word, and is resumed with its net" with scenarios {
  on_a_machine(() => {
    first = start()
    expect press(first, "WIKI\r", "29 casts left").contains(" WIKI ╳")
    kill(first)

    second = start()
    expect press(second, "", "29 casts left").contains(" WIKI ╳")
    quit(second)
  })
}

test "a file that isn't a sound hunt is refused, and left as it was" with scenarios {
  on_a_machine(() => {
    quit(start())
    whole = read_file_bytes("hunt") else panic("it wasn't saved")
    for contents in [
      copy "hello".bytes,
      copy whole[..whole.size / 2],
      [],
      List.filled(100_000, u8(0)),
    ] {
      write_file("other", contents)
      expect_refusal("other", "isn't a sound saved hunt")
    }

    expect read_file_bytes("other.lock") is none
  })
}

test "a file that can't be read or created is refused" with scenarios {
  on_a_machine(() => {
    expect_refusal("home", "folder")
    expect_refusal("nowhere/hunt", "no such file")
    set_disk_fault(:full)
    expect_refusal("hunt", "can't keep the hunt")
    set_disk_fault(:ok)
    quit(start())
  })
}

test "a second hunt on the file is refused, and the first plays on" with scenarios {
  on_a_machine(() => {
    first = start()
    expect_refusal("hunt", "in use by another hunt")
    _ = press(first, "ZAPS\r", "29 casts left")
    expect_refusal("hunt", "in use by another hunt")
    quit(start("--hunt --save another"))
    _ = press(first, "AMPS\r", "2 #AMPS")
    quit(first)
  })
}

test "of several hunts that start at once on a new file, one plays" with scenarios {
  on_a_machine(() => {
    apps =
      [0, 1, 2].map(seed => start_command("--hunt --seed {seed} --save hunt", has_terminal: true))
    expect becomes_true(5s, () => apps.count(app => app.exit_code() == 1) == 2)
    winner = apps.first_where(app => app.exit_code() is none) else panic("none is running")
    _ = press(winner, "", "30 casts left")
    quit(winner)
  })
}

// The faults come at each of a save's changes to the disk in turn, and then miss it.
test "wherever a save fails, the next start finds what the screen showed" with scenarios {
  set_time_limit(120s)
  fault = each(scenarios.DiskFault.full, :error, :error_after(each(0..6)))
  on_a_machine(() => {
    first = start()
    _ = press(first, "ZAPS\r", "29 casts left")
    set_disk_fault(fault, optional: true, checks_next_run: false)
    _ = press(first, "AMPS", "A M P S")
    was_refused = press(first, "\r", "_ _ _ _").contains("The hunt couldn't be saved")
    expect was_refused or fault is :error_after(_)
    kill(first)
    set_disk_fault(:ok)

    second = start()
    _ = press(second, if was_refused { "AMPS\r" } else { "" }, "2 #AMPS  2 away")
    expect screen(second).contains("28 casts left")
    quit(second)
  })
}

test "without --hunt no file is touched, and --save is a usage error" with scenarios {
  on_a_machine(() => {
    refused = run_command("--save hunt")
    expect refused.exit_code == 2 and refused.stderr.contains("--save needs --hunt")

    app = start("--seed 1")
    _ = press(app, "FISH\r\x1bgg", "Loki's route")
    quit(app)
    expect main_host().edit_disk(disk => disk.files.keys()) == ["home/.profile"]
  })
}
