import ./patch { row_of }
import ./samples { Sample }

test "every patch's floor and shoal match a scan of its cells" (sample: Sample) {
  survey = sample.survey()
  pyramid = Pyramid.new(survey)
  var patches: List<Patch> = [Patch.whole(survey)]
  while patches.pop() is some(patch) {
    var cells = List<i16>()
    for y in 0..patch.height { cells.extend(row_of(survey, patch, y)) }
    expect pyramid.floor_of(patch) == cells.min()
    expect pyramid.shoal_of(patch) == (cells.filter(depth => depth != unknown).min() else unknown)
    if not patch.is_one_cell() {
      patches.append([0, 1, 2, 3].filter_map(number => patch.quarter(number)))
    }
  }
}
