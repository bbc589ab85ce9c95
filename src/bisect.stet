// Finds the deepest boat that there's room for, without a search for each.

// Returns what `find` gives for as late an item as it can, or none if it gave nothing. It tries the
// last item first, since there's often room for all, and then bisects.
//
// That supposes that once `find` gives none, it does for every later item. A shallower boat has
// more water to choose from, so that's nearly always true of boats, but not always. Which items are
// tried therefore decides the bytes of some files.
pub inline fn last_found<T, Found: Owned>(items: [T], find: fn(T) -> Found?) -> Found? {
  var best: Found? = none
  var low = 0, high = items.size, tried = items.size - 1
  while low < high {
    if find(items[tried]) is some(found) {
      best = found
      low = tried + 1
    } else {
      high = tried
    }

    tried = (low + high) / 2
  }

  best
}
