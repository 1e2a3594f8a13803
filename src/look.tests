import ./testing/chases { spell }

test ordinal {
  0 => "1st"
  1 => "2nd"
  2 => "3rd"
  3 => "4th"
}

test "a moved word picks out the letter that changed, and no other" {
  (to, marked) =
    each(("like", "[L]IKE"), ("poke", "P[O]KE"), ("pile", "PI[L]E"), ("pika", "PIK[A]"))
  runs = moved_word(spell("pike"), spell(to))
  expect runs.map(part => if part.style == plain { part.text } else { "[{part.text}]" }).join("")
    == marked
}
