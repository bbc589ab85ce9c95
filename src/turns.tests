test "a beam's hulls take turns that double, and its deepest always has one" {
  narrow = List.filled_by(11, i => Hull { beam: 1, draft: i16(i + 1) })
  wide = List.filled_by(3, i => Hull { beam: 5, draft: i16(i + 1) })
  expect turns(narrow + wide).map(hull => Int(hull.draft)) == [1, 2, 4, 8, 11, 1, 2, 3]
}
