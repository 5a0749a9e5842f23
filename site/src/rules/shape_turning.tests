// The zero angle plays no part in a defect's length or kind.
import random
import ./damage { spiral_path }
import ./geometry { Point, Polar }
import ./grouping
import ./helpers { usual }
import ./layout { Layout }
import ./reach { Reach }
import ./sectors { Sectors }
import ./shape_helpers { drawn, expect_same_when_turned, ring_at, turned, usual_reach }

test "a ring with a spur is as long wherever the spur is" {
  errors = List.filled_by(1200, i => Int(i)) + List.filled_by(39, i => 4800 * (i + 1))
  for position in [1, 300, 1199] {
    expect_same_when_turned(usual, errors, usual_reach, position, 1200)
  }
}

// Every track of the usual layout has a whole number of sectors in 3°.
test "a crossed ring, a hook, a loop and a spiral measure exactly the same when they're turned" {
  corners = [(-5.0, -44.0), (5.0, -44.0), (5.0, -30.0), (-5.0, -30.0), (-5.0, -44.0)].map(
    ((x, y)) => Point { x, y }
  )
  errors = match each(0..4) {
    0 => ring_at(30.0) + drawn([Point { x: 1.0, y: -45.0 }, Point { x: -3.0, y: -21.0 }])
    1 => drawn(corners[..4])
    2 => drawn(corners)
    else => drawn(spiral_path(Polar { radius: 42.0, turn: 0.3 }, Polar { radius: 38.0, turn: 1.8 }))
  }

  for steps in [1, 30, 77, 119] {
    expect_same_when_turned(usual, errors, usual_reach, steps, 120)
  }
}

// A layout this coarse is full of ties between gaps and between trails.
test "any defect measures exactly the same when it's turned" (seed: u32, reach: Reach, steps: u8) {
  coarse = Layout { surfaces: 1, zones: 3, tracks_per_zone: 4, inner_sectors: 32, zone_step: 16 }
  var rng = random.new(seed)
  var errors = List<Int>()
  for _ in 0..rng.between(1, 200) { errors.push(rng.below(coarse.sector_count())) }

  // Some are the same in both halves of the platter, and so have no one place to start from.
  if rng.chance(0.3) { errors.append(turned(coarse, errors, 1, 2)) }
  for group in grouping.group_sectors(coarse, Sectors.of(errors), reach) {
    expect_same_when_turned(coarse, group, reach, steps, 16)
  }
}
