// Two surfaces. Tracks 0 and 1 hold 48 sectors, and tracks 2 and 3 hold 32.
const four_tracks = Layout {
  surfaces: 2,
  zones: 2,
  tracks_per_zone: 2,
  inner_sectors: 32,
  zone_step: 16,
}

fn near(track: Int, position: Int, tracks: Steps, sectors: Steps) -> List<(Int, Int)> {
  runs = runs_near(four_tracks, Place { surface: 0, track, position }, Reach { tracks, sectors })
  runs.map(run => (run.start, run.end)).sorted()
}

test "with no reach, a sector is near only itself" { expect near(1, 5, 0, 0) == [(101, 102)] }

test "a reach over the zero angle comes round on the same track" {
  expect near(0, 0, 0, 2) == [(0, 3), (46, 48)]
  expect near(0, 47, 0, 1) == [(0, 1), (46, 48)]
}

test "a reach into another zone goes by angle, and stops at the rim and the hub" {
  // Position 25 of 48 runs from 16.7 to 17.3 of 32.
  expect near(1, 25, 1, 0) == [(25, 26), (121, 122), (208, 210)]
  expect near(0, 10, 1, 0) == [(10, 11), (106, 107)]
  expect near(3, 10, 1, 0) == [(202, 203), (266, 267)]
}
