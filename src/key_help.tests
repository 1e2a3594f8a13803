import ./testing/game { Game }

test "the key help is shortened only as far as it has to be" {
  (columns, help) = each(
    (65, "Enter cast   Tab hiding places   Esc menu   ↑↓ PgUp PgDn scroll"),
    (64, "Enter cast   Tab places   Esc menu   ↑↓ PgUp PgDn scroll"),
    (57, "Enter cast   Tab places   Esc menu"),
  )
  var game = Game.new((columns, 12))
  expect game.press("").lines()[11].trim() == help
}
