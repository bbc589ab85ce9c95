test "everything comes out, and never before something an eighth more urgent" (
  priorities: List<Size>,
) {
  var agenda = Agenda<Int>.new(), popped = List<Int>()
  for priority in priorities { agenda.push(priority, priority) }
  while agenda.pop() is some(priority) {
    expect popped.all(earlier => priority <= earlier + earlier / 8)
    popped.push(priority)
  }

  expect popped.sorted() == priorities.map(priority => Int(priority)).sorted()
}
