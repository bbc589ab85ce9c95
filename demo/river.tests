import soundings { Boat }

// README.md has this table.
test "the smallest budgets for beams of 1, 3 and 9" {
  (width, height, draft, budgets) = each(
    (288, 96, 120, [26, 26, 30]),
    (1024, 256, 120, [30, 28, 28]),
    (1024, 256, 280, [64, 62, 145]),
  )

  depths = survey(width, height)
  for i, beam in [1, 3, 9] {
    boats = [Boat { name: "barge", draft, beam }]
    enough = soundings.encode(depths, channel(width, height), boats, budgets[i])
    expect enough.lost == [] and enough.too_wide == [] and enough.too_deep == []
    expect soundings.encode(depths, channel(width, height), boats, budgets[i] - 1).lost == boats
  }
}
