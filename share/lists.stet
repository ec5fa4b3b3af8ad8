pub fn has_repeats<T: Equal>(items: [T]) -> Bool {
  items.any(item => items.count(other => other == item) > 1)
}

expect has_repeats([1, 2, 1]) and not has_repeats([1, 2, 3])
