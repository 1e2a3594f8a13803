// Returns a game that's in the middle of this chase.
pub fn single_in_chase(take chase: Chase, seed: Int) -> Single {
  Single { chase, rng: random.new(seed) }
}
