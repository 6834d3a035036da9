type Small = Int where -3 <= it <= 3

test "an index finds what a scan does, among many repeats" (values: List<Small>, value: Small) {
  list = values.map(each => Int(each))
  index = ListIndex.new(list)
  for start in 0..=list.size {
    expect index.find(list, value, start) == list[start..].find(value).map(at => Size(start + at))
  }
}

test "an indexed value may be any Int" {
  list = [Int.max_value(), 0, Int.min_value()]
  at = each(0..3)
  expect ListIndex.new(list).find(list, list[at], 0) == at
}
