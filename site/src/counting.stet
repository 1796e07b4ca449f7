// A fact about counting, for the proofs.

// If all that pass the narrow test pass the wide one, they're no more, and as many only if the
// tests agree.
pub proof fn as_many_means_the_same<T: Exact>(
  counted: [T],
  narrow: fn(T) -> Bool,
  wide: fn(T) -> Bool,
) {
  require every item in counted {
    if narrow(item) { wide(item) }
  }

  claim counted.count(narrow) <= counted.count(wide)
  claim if counted.count(narrow) == counted.count(wide) {
    every item in counted { narrow(item) == wide(item) }
  }

  if counted.size > 0 {
    as_many_means_the_same(counted[..counted.size - 1], narrow, wide)
  }
}
