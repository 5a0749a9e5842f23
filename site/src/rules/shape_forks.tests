// The lengths of defects that branch, bend back or cross.
import math { tau }
import random
import ./geometry { Point, Polar, mix, radius_at }
import ./grouping
import ./helpers { usual }
import ./layout { Place }
import ./sectors { Sectors }
import ./shape { measure }
import ./shape_helpers {
  Segment, any_reach, any_slant, arc_at, drawn, expect_same_when_turned, moved, ring_at, shape_of,
  stroke, usual_reach,
}

test "a scratch that doubles back is measured there and back" {
  // Each arm is 15.13 mm long, but for the last 3.4 mm they're under four sectors apart, and
  // so the trail crosses over there.
  arms = [Point { x: -2.0, y: -44.0 }, Point { x: 0.0, y: -29.0 }, Point { x: 2.0, y: -44.0 }]
  shape = shape_of(drawn(arms))
  expect shape.kind == :scratch and shape.length.is_near(23.5, 0.5) and shape.sweep.crosses_zero()
}

test "a scratch with a short branch is as long as its main line" {
  main = drawn([Point { x: 22.0, y: 0.1 }, Point { x: 44.0, y: 0.1 }])
  branch = drawn([Point { x: 33.0, y: 0.1 }, Point { x: 37.0, y: 5.0 }])
  expect shape_of(main + branch).length.is_near(22.0, 0.5)
}

test "a forked scratch is measured whole where only the inner zone's wider sectors reach over" {
  // This is straight from the rim to the hub, but for a step aside at track 200. The step is under
  // three sectors of the inner zone, and over three of the outer.
  main = List.filled_by(240, track => {
    position = if track < 200 { 177 * usual.sectors_on(track) / 720 } else { 151 }
    usual.sector_at(Place { surface: 0, track, position })
  })

  errors = main + stroke(41.6, 45.0, 177.0 / 720.0, 0.012)
  expect grouping.group_sectors(usual, Sectors.of(errors), usual_reach).size == 1
  expect shape_of(errors).length.is_near(26.0, 0.8)
}

test "a square branch adds nothing to a length, and a square bend adds all of itself" (
  degrees: u16,
) {
  turn = F64(degrees) / 360.0

  // A quarter turn at 44 mm is 69.1 mm, and a tenth is 27.6 mm.
  branched_arc = arc_at(44.0, turn, 0.25) + stroke(44.0, 24.0, turn + 0.1, 0.0)
  expect shape_of(branched_arc).length.is_near(69.1, 0.7)
  branched_scratch = stroke(44.0, 22.0, turn, 0.0) + arc_at(33.0, turn, 0.03)
  expect shape_of(branched_scratch).length.is_near(22.0, 0.7)
  bent = arc_at(44.0, turn, 0.1) + stroke(44.0, 30.0, turn + 0.1, 0.0)
  expect shape_of(bent).length.is_near(27.6 + 14.0, 0.8)
}

test "a ring with a twig is still measured all the way round" {
  ring = ring_at(30.0)
  twig = drawn([Point { x: 30.0, y: 0.0 }, Point { x: 31.0, y: 4.0 }])
  expect shape_of(ring + twig).length.is_near(188.5, 1.0)
}

// These are drawn afresh at each angle, so they spoil slightly different sectors each time.
test "a ring is as long as its track, however a scratch goes through it" (
  degrees: u16,
  track: u8,
  slant: u8,
) {
  radius = radius_at(usual, F64(10 + Int(track) % 210) + 0.5)
  scratch = stroke(45.9, 21.0, F64(degrees) / 360.0, F64(slant % 100) / 360.0)
  length = shape_of(ring_at(radius) + scratch).length
  expect length.is_near(tau * radius, 0.01 * length)
}

test "a ring isn't made shorter by a long scratch that grazes it" {
  scratch = drawn([Point { x: -40.0, y: -20.5 }, Point { x: 40.0, y: -20.5 }])
  expect shape_of(ring_at(21.0) + scratch).length.is_near(131.9, 1.0)
}

// The first two arms are one scratch's, and the others are the other's.
data Cross { scratches: List<Segment>, arms: List<F64> }

fn any_cross(edit rng: random.Rng) -> Cross {
  loop {
    center = Polar { radius: 20.0 + 26.0 * rng.float(), turn: rng.float() }
    slant = any_slant(edit rng, center)
    between = if rng.chance(0.2) { 0.25 } else { 0.25 * rng.float() }
    (size, evenness) = ([3.0, 6.0, 15.0, 40.0][rng.below(4)], [0.0, 0.0, 0.8][rng.below(3)])
    var arms = List<F64>()
    for _ in 0..4 { arms.push(size * mix(0.01 + rng.float(), 0.6, evenness)) }
    scratches = List.filled_by(2, i => Segment {
      from: moved(center.point(), slant + F64(i) * between, arms[2 * i]),
      to: moved(center.point(), slant + F64(i) * between, -arms[2 * i + 1]),
    })

    if scratches.all(it => it.is_on_the_tracks()) { return Cross { scratches, arms } }
  }
}

// Points all along a defect's white line, as it's drawn.
fn points_on(spine: [Polar]) -> List<Point> {
  List.filled_by(4 * (spine.size - 1), i => {
    (from, to, share) = (spine[i / 4], spine[i / 4 + 1], F64(i % 4) / 4.0)
    Polar {
      radius: mix(from.radius, to.radius, share),
      turn: mix(from.turn, to.turn, share),
    }.point()
  })
}

test "any cross is no longer than its two longest arms, and its line follows them" (seed: u32) {
  set_time_limit(120s)
  var rng = random.new(seed)
  (cross, reach) = (any_cross(edit rng), any_reach(edit rng))
  errors = cross.scratches.flat_map(it => drawn([it.from, it.to]))
  shape = measure(usual, Sectors.of(errors), reach)
  arms = cross.arms.sorted_by(arm => -arm)
  expect shape.length <= arms[0] + arms[1] + 1.0

  // Of arms that are nearly alike the trail may take the shorter, and a tiny V is measured across.
  longer = max(cross.arms[0] + cross.arms[1], cross.arms[2] + cross.arms[3])
  expect shape.length >= 0.85 * longer - 2.0

  // The line may pass between arms that are within the gap of each other, or cut their corner.
  leeway = if reach.sectors <= 3 { 1.5 } else { 2.0 }
  for point in points_on(shape.spine) {
    expect cross.scratches.any(it => it.distance_to(point) <= leeway)
  }

  expect_same_when_turned(usual, errors, reach, rng.below(120), 120)
}
