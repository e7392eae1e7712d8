test "finds what a search of each key would" (keys: List<Int>, limit: Int) {
  minima = Minima.new(keys)
  for start in 0..=keys.size {
    expected = keys[start..].find_where(key => key < limit).map(at => start + at)
    expect minima.next_below(start, limit) == expected
  }
}
