import ./samples { SmallSide }

test "a square's quarters are cut back to the grid" {
  patch = Patch.whole(Grid.new(6, 3))
  expect patch.quarter(0) == Patch { x: 0, y: 0, width: 4, height: 3 }
  expect patch.quarter(1) == Patch { x: 4, y: 0, width: 2, height: 3 }
  expect patch.quarter(2) is none and patch.quarter(3) is none
}

test "splitting all the way reaches each cell once" (width: SmallSide, height: SmallSide) {
  var patches: List<Patch> = [Patch.whole(Grid.new(width, height))]
  var visits = List.filled(width * height, 0)
  while patches.pop() is some(patch) {
    side = 1 << patch.scale()
    expect patch.x % side == 0 and patch.y % side == 0
    if patch.is_one_cell() {
      visits[patch.y * width + patch.x] += 1
    } else {
      patches.append([0, 1, 2, 3].filter_map(number => patch.quarter(number)))
    }
  }

  expect visits.all(count => count == 1)
}

test "each quarter's parent is the patch that it came from" (width: SmallSide, height: SmallSide) {
  whole = Patch.whole(Grid.new(width, height))
  expect whole.parent(whole) is none

  var patches: List<Patch> = [whole]
  while patches.pop() is some(patch) {
    if patch.is_one_cell() { continue }
    quarters = [0, 1, 2, 3].filter_map(number => patch.quarter(number))
    expect quarters.all(quarter => quarter.parent(whole) == patch)
    patches.append(quarters)
  }
}
