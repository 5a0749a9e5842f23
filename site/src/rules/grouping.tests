import ./helpers { SmallSector, at, is_near_by_slices, small }

const touching = Reach { tracks: 1, sectors: 1 }

fn groups_of(errors: [Int], reach: Reach) -> List<List<Int>> {
  group_sectors(small, Sectors.of(errors), reach)
}

test "errors that are one number apart stay apart if they're on different surfaces" {
  expect groups_of([47, 48], Reach { tracks: 8, sectors: 8 }) == [[47], [48]]
}

test "errors at the same spot of two surfaces stay apart" {
  expect groups_of([at(small, 0, 1, 9), at(small, 1, 1, 9)], touching).size == 2
}

test "a group goes on over the zero angle, and into the next zone" {
  errors: List<Int> = [at(small, 0, 1, 46), at(small, 0, 2, 47), at(small, 0, 3, 0)]
  expect groups_of(errors, touching) == [errors]
}

test "a gap is bridged only if the reach is longer" {
  expect groups_of([10, 13], Reach { tracks: 2, sectors: 2 }) == [[10], [13]]
  expect groups_of([10, 13], Reach { tracks: 3, sectors: 3 }) == [[10, 13]]
}

expect groups_of([], touching) == []

test "the groups are those that flooding finds" (errors: List<SmallSector>, reach: Reach) {
  var left = Sectors.of(errors.map(error => Int(error))).numbers
  var expected = List<List<Int>>()
  while left.first() is some(seed) {
    var group: List<Int> = [seed]
    var done = 0
    while done < group.size {
      from = group[done]
      for other in left {
        is_linked = is_near_by_slices(from, other, reach) or is_near_by_slices(other, from, reach)
        if is_linked and not group.has(other) { group.push(other) }
      }

      done += 1
    }

    left.retain(error => not group.has(error))
    expected.push(group.sorted())
  }

  expect groups_of(errors.map(error => Int(error)), reach) == expected
}
