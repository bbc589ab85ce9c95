test "it finds the last item that fits, in few tries" {
  items = List.filled_by(each(0..=17), i => i)
  limit = each(0..=17)
  var tries = 0
  found = last_found(items, item => {
    tries += 1
    if item < limit { item } else { none }
  })

  expect found == items.filter(item => item < limit).last()
  expect tries <= if limit >= items.size { 1 } else { 6 }
}
