import ./survey { Settings, survey_of }

test "rough handling leaves the five scratches and two arcs that were drawn" (seed: u8) {
  survey = survey_of(Settings {}, make_up(:handling, Layout {}, seed))
  expect survey.count_of(:scratch) >= 5 and survey.count_of(:arc) == 2
  longest = survey.defects[0]
  expect longest.shape.kind == :scratch and longest.surface == 0
  expect longest.shape.sweep.crosses_zero()
}

test "a made-up drive fits the smallest layout and the largest" {
  smallest = Layout { surfaces: 1, zones: 2, tracks_per_zone: 1, inner_sectors: 32, zone_step: 1 }
  largest = Layout {
    surfaces: 8,
    zones: 16,
    tracks_per_zone: 500,
    inner_sectors: 5000,
    zone_step: 500,
  }

  for sample in Sample.all {
    for layout in [smallest, largest] {
      errors = make_up(sample, layout, 1).numbers
      expect errors.size > 0 and errors.all(error => layout.has_sector(error))
      expect errors.size <= 50_000
    }
  }
}
