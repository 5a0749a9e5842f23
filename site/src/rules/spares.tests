import ./helpers { SmallSector, at, is_near_by_slices, small }

const one_round = Reach { tracks: 1, sectors: 1 }

fn count(errors: [Int], margin: Reach) -> Int { spares_for(small, errors, margin).size() }

test "a lone error needs a block of spares, which the rim cuts short" {
  expect count([at(small, 0, 1, 10)], one_round) == 9
  expect count([at(small, 0, 0, 10)], one_round) == 6
  expect count([at(small, 0, 1, 10)], Reach { tracks: 0, sectors: 0 }) == 1
  expect count([], one_round) == 0
}

test "margins that overlap share their spares, even over the zero angle" {
  expect count([at(small, 0, 1, 10), at(small, 0, 1, 12)], one_round) == 15
  expect count([at(small, 0, 1, 47), at(small, 0, 1, 0)], one_round) == 12
}

test "margins on different surfaces share nothing" {
  expect count([at(small, 0, 1, 10), at(small, 1, 1, 10)], one_round) == 18
}

test "the spares are those that trying every sector finds" (
  errors: List<SmallSector>,
  margin: Reach,
) {
  var expected = List<Int>(), found = List<Int>()
  for sector in 0..480 {
    if errors.any(error => is_near_by_slices(error, sector, margin)) { expected.push(sector) }
  }

  spares = spares_for(small, errors.map(error => Int(error)), margin)
  for run in spares.runs {
    for sector in run.start..run.end { found.push(sector) }
  }

  expect found == expected and spares.size() == expected.size
}
