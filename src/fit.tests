import ./grid { Grid }
import ./samples { Sample, drawn }

type Steepness = Int where -40 <= it <= 40
type Extent = Int where 1 <= it <= 70

// Returns what the plane that's fitted to the whole survey shows.
fn fitted(survey: Grid) -> Grid {
  patch = Patch.whole(survey)
  var chart = Grid.new(survey.width, survey.height)
  if fit(Pyramid.new(survey), patch, Slope {}) is some(plane) { plane.paint(edit chart, patch) }
  chart
}

test "an even slope is fitted exactly" (
  width: Extent,
  height: Extent,
  across: Steepness,
  down: Steepness,
) {
  survey = Grid.filled_by(width, height, (x, y) => 500 + across * x + down * y)
  expect fitted(survey) == survey
}

test "a fitted plane is never deeper than a sounding" (sample: Sample) {
  survey = sample.survey()
  chart = fitted(survey)
  for at, sounding in survey.cells { expect sounding == unknown or chart.cells[at] <= sounding }
}

test "a rock at one end tilts the plane, and one in the middle lifts it all" {
  expect fitted(drawn("18888888")) == drawn("12345678")
  expect fitted(drawn("999\n919\n999")) == drawn("111\n111\n111")
}

test "gaps in the survey don't drag the plane up" { expect fitted(drawn("2.4.")) == drawn("2345") }
