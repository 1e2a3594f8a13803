import ./single { single_in_chase }

// A word has about eight neighbors, so a random swimmer goes back about one time in eight.
test "Loki's wandering is drawn afresh in each turn" {
  set_time_limit(120s)
  var turns_back = 0
  for seed in 0..20 {
    var app = App.new(seed)
    for _ in 0..11 {
      for letter in "lynx".chars { app.type_letter(letter) }
      app.cast_typed_word()
    }

    app.give_up()
    route = app.chase().revealed_route() else panic("the chase is over")
    for turn in 2..route.size {
      if route[turn] == route[turn - 2] { turns_back += 1 }
    }
  }

  // That's of 200 moves.
  expect 10 <= turns_back <= 40
}

// Returns an app that's in the middle of this chase.
pub fn app_in_chase(take chase: Chase, seed: Int) -> App {
  App { mode: :single(single_in_chase(chase, seed)) }
}
