import ./samples { Sample, drawn }

test "a plane, worked by hand" {
  // It falls by 3 in 4 columns, and rises by 20 in 2 rows. Fractions go to the shallow side.
  var chart = Grid.new(3, 2)
  Plane { level: 100, slope: Slope { across: 3, down: -20 } }.paint(edit chart, Patch.whole(chart))
  expect chart.cells == [109, 110, 110, 99, 100, 100]
}

test "painting only deepens, and only inside the patch" {
  var chart = drawn("1.1\n191")
  Plane { level: 500 }.paint(edit chart, Patch { x: 1, y: 0, width: 1, height: 2 })
  expect chart == drawn("151\n191")
}

test "the deepest plane of any slope touches the bed and never goes through it" (
  sample: Sample,
  slope: Slope,
) {
  survey = sample.survey()
  patch = Patch.whole(survey)
  var gaps = List<Int>()
  plane = slope.deepest_plane(survey, patch) else {
    expect survey == Grid.new(survey.width, survey.height)
    return
  }

  for y in 0..survey.height {
    for x in 0..survey.width {
      if survey.at(x, y) is some(depth) { gaps.push(depth - plane.depth_at(patch, x, y)) }
    }
  }

  expect gaps.min() == 0
}

test "a patch with no soundings has no plane" {
  survey = drawn("..")
  expect Slope {}.deepest_plane(survey, Patch.whole(survey)) is none
}

test "a plane carries on into a quarter" {
  patch = Patch { x: 8, y: 8, width: 8, height: 8 }
  quarter = Patch { x: 12, y: 8, width: 4, height: 4 }
  plane = Plane { level: 100, slope: Slope { across: 16, down: -8 } }
  expect plane.within(patch, quarter) == Plane { level: 106, slope: Slope { across: 8, down: -4 } }
}
