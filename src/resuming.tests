// Stopping the program and starting it again changes nothing in a hunt.
import server/scenarios { read_file_bytes }
import ./testing/chases { from_maps }
import ./testing/game { Game }
import ./testing/hunts { five_cast_catch, last_cast_catch }
import ./testing/keys { casting }
import ./testing/machine { kill, on_a_machine, press, quit, start }

// Leaves out the picture, since its water moves.
fn without_water(screen: Str) -> List<Text> {
  lines = screen.lines().map(line => "{line.trim_end()}")
  lines[..1] + lines[6..]
}

test "a hunt that's killed or quit goes on as it would have, whatever the seed" with scenarios {
  set_time_limit(120s)
  var unbroken = Game.hunting()
  after_two = without_water(unbroken.press("ZAPS\rAMPS\r"))
  after_five = without_water(unbroken.press("GALA\rBELL\rGELS\r"))
  in_the_reeds = without_water(unbroken.press(" FISH\rPIKE\rBOLD\r"))
  on_a_machine(() => {
    first = start()
    _ = press(first, "ZAPS\rAMPS\r", "28 casts left")
    kill(first)

    second = start("--hunt --seed 9 --save hunt")
    resumed = press(second, "", "28 casts left")
    expect without_water(resumed) == after_two
    expect resumed.contains(" ZAPS ╳") and resumed.contains(" AMPS ╳")
    _ = press(second, "GALA\rBELL\rGELS\r", "45 casts left")
    quit(second)

    third = start()
    expect without_water(press(third, "", "MAPS → GAPS → GALS → GELS → EELS")) == after_five
    expect without_water(press(third, " FISH\rPIKE\rBOLD\r", "42 casts left")) == in_the_reeds
    _ = press(third, "\x1bq", "The hunt is kept")
    kill(third)
  })
}

test "after a hunt that was lost, a new one begins and the record is kept" with scenarios {
  set_time_limit(120s)
  on_a_machine(() => {
    first = start()
    _ = press(first, "{casting(last_cast_catch)} FISH\r\x1bgg", "31 in all")
    quit(first)

    second = start()
    expect press(second, "", "record: 1 reach in 30 casts").contains("30 casts left")
    _ = press(second, casting(five_cast_catch), "record: 1 reach in 5 casts")
    quit(second)
  })
}

test "a new hunt is saved before it's shown, in the home folder" with scenarios {
  on_a_machine(() => {
    kill(start("--hunt --seed {from_maps}"))
    expect read_file_bytes("home/.salmon-hunt") is not none

    second = start("--hunt --seed 9")
    _ = press(second, "\x1bgg", "He was at MAPS")
    quit(second)
  })
}

test "a new hunt casts a new word, and is resumed with its net" with scenarios {
  on_a_machine(() => {
    first = start()
    expect press(first, "WIKI\r", "29 casts left").contains(" WIKI ╳")
    kill(first)

    second = start()
    expect press(second, "", "29 casts left").contains(" WIKI ╳")
    quit(second)
  })
}
