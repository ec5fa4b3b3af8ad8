pub fn has_repeats<T: Equal>(items: [T]) -> Bool {
  claim if not result {
    every i in 0..items.size {
      every j in 0..i { items[i] != items[j] }
    }
  }

  items.any(item => items.count(other => other == item) > 1)
}

expect has_repeats([1, 2, 1]) and not has_repeats([1, 2, 3])
