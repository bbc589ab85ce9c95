import ./samples { drawn }

const weights = Weights { shallowest_draft: 200, deepest_draft: 300 }

fn hidden(sounding: i16, shown: i16) -> i32 { weights.hidden(sounding, shown) }

test hidden {
  500, 500     => 0
  500, 490     => 10  // Every boat still has enough.
  150, 140     => 10  // No boat ever did.
  305, 295     => 50  // Half of this was usable.
  200, 190     => 90
  150, unknown => 150
  unknown, 400 => 0
  -50, -900    => 0  // This is dry.
  200, -900    => 1800
}

test "a patch is measured blank, as it is, and with a plane" {
  survey = drawn("9.5")
  measured = weights.measure(survey, drawn("345"), Patch.whole(survey), Plane { level: 400 })
  expect measured == Hidden { if_blank: 1400 + 2 * 8 * 300, now: 600, with_plane: 500 }
}

test "a long row of the widest range doesn't overflow" {
  survey = Grid.filled_by(5000, 1, (_, _) => 32_767)
  widest = Weights { surface: unknown, shallowest_draft: 1, deepest_draft: 32_767 }
  measured = widest.measure(survey, Grid.new(5000, 1), Patch.whole(survey), Plane {})
  expect measured.now == 5000 * 9 * 65_535
}
