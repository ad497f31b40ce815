// The timing scripts each compare two times, so that the machine's speed doesn't matter.

// Other work on the machine can hold up one try, but slow code fails them all.
pub fn passes_in_three_tries<E>(is_quick: fn() -> Bool fails E) -> Bool fails E {
  [1, 2, 3].any(_ => is_quick())
}
