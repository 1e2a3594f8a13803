import ./testing/chases { spell }
import ./testing/screens { plain_text }

test "the sentence about a cast is right for every distance and position" {
  (distance, landing) = each(
    (0, "right on him! He leaps clear and bolts"),
    (1, "1 letter away. He bolts in fright"),
    (2, "2 letters away. He slips on"),
    (3, "3 letters away. He slips on"),
    (4, "4 letters away. He slips on"),
  )
  (changed, ordinal) = each((0, "1st"), (1, "2nd"), (2, "3rd"), (3, "4th"))
  expect plain_text(about_cast(:usual, Clue { net: spell("fish"), distance, changed }))
    == "FISH lands {landing}, changing his {ordinal} letter."
}

test "the sentence about a cast follows the reach's rules" {
  (rules, distance, landing) = each(
    (Rules.pool, 2, "2 letters away. He bolts in fright"),
    (Rules.pool, 3, "3 letters away. He slips on"),
    (Rules.reeds, 1, "1 letter away. He bolts in fright"),
    (Rules.reeds, 2, "2 letters away. He slips on to avoid it"),
    (Rules.rapids, 1, "1 letter away. He bolts in fright"),
    (Rules.rapids, 2, "2 letters away. He slips on"),
    (Rules.falls, 0, "right on him! He leaps clear and bolts"),
    (Rules.falls, 1, "1 letter away. He slips on"),
  )
  expect plain_text(about_cast(rules, Clue { net: spell("fish"), distance, changed: 0 }))
    == "FISH lands {landing}, changing his 1st letter."
}
