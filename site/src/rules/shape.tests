import math { tau }
import random
import ./damage { sectors_along, spiral_path }
import ./geometry { Point, middle_of, mix, radius_at, track_at, track_pitch }
import ./helpers { SmallSector, small, usual }
import ./layout { Place }

fn block(first_track: Int, tracks: Int, first_position: Int, positions: Int) -> Shape {
  var places = List<Place>()
  for track in first_track..first_track + tracks {
    for position in first_position..first_position + positions {
      places.push(Place {
        surface: 0,
        track,
        position: position.floor_mod(usual.sectors_on(track)),
      })
    }
  }

  shape_of(places.map(place => usual.sector_at(place)))
}

fn shape_of(errors: [Int]) -> Shape {
  measure(usual, Sectors.of(errors), Reach { tracks: 3, sectors: 3 })
}

fn drawn(path: [Point]) -> List<Int> { sectors_along(usual, 0, path) }

test "one error is a spot as long as its sector" {
  shape = block(0, 1, 7, 1)
  expect shape.kind == :spot and shape.length.is_near(0.2406, 0.0001)
}

test "a quarter of a track is an arc" {
  shape = block(0, 1, 100, 300)
  expect shape.kind == :arc and shape.length.is_near(72.17, 0.01)
  expect shape.sweep.size.is_near(0.25, 1e-9) and not shape.sweep.crosses_zero()
}

test "an arc over the zero angle measures the same as it does anywhere else" (shift: u16) {
  start = Int(shift) % 1200
  shape = block(0, 2, start, 100)
  expect shape.kind == :arc and shape.length.is_near(24.03, 0.01)
  expect shape.sweep.start.is_near(F64(start) / 1200.0, 1e-9)
  expect shape.sweep.crosses_zero() == (start > 1100)
}

test "an arc that only ends or begins at the zero angle doesn't cross it" {
  expect not block(0, 1, 1100, 100).sweep.crosses_zero()
    and not block(0, 1, 0, 9).sweep.crosses_zero()
  expect block(0, 1, 1101, 100).sweep.crosses_zero()
}

test "a whole track is an arc that closes" {
  shape = block(0, 1, 0, 1200)
  expect shape.kind == :arc and shape.length.is_near(288.69, 0.01) and shape.sweep.is_whole_turn()
}

test "a line toward the hub is a scratch" {
  shape = block(5, 30, 0, 1)
  expect shape.kind == :scratch and shape.length.is_near(3.25, 0.001)
  expect (shape.outer_track, shape.inner_track) == (5, 34)
}

test "a spot becomes a scratch or an arc at 2 mm" {
  expect block(0, 18, 0, 1).kind == :spot and block(0, 19, 0, 1).kind == :scratch
  expect block(0, 1, 0, 8).kind == :spot and block(0, 1, 0, 9).kind == :arc
}

test "a long patch is still a spot while it's a quarter as wide" {
  // Ten tracks are 1.083 mm, and a sector there is 0.238 mm.
  expect block(0, 10, 0, 18).kind == :spot and block(0, 10, 0, 19).kind == :scratch
}

test "a round patch is a spot though only some of its sectors are bad" {
  // Every third sector of every other track, over 4.2 mm by 4.4 mm.
  errors = List.filled_by(20 * 7, i => 4800 * 2 * (i / 7) + 3 * (i % 7))
  expect shape_of(errors).kind == :spot
}

// The errors in a rectangle that lies at any slant, about 33 mm from the spindle. They're on a grid
// whose steps are within reach, so the patch holds together with as few as one bad sector in 64.
fn patch(edit rng: random.Rng, length: F64, width: F64, reach: Reach) -> Sectors {
  (center, slant) = (Polar { radius: 33.0, turn: rng.float() }, tau * rng.float())
  (track_step, sector_step) = (1 + rng.below(reach.tracks), 1 + rng.below(reach.sectors))
  var errors = List<Int>()
  for track in 30..210 by track_step {
    sectors = usual.sectors_on(track)
    for step in -48..48 by sector_step {
      position = ((center.turn * F64(sectors)).to_int_clamped() + step).floor_mod(sectors)
      place = Place { surface: 0, track, position }
      point = middle_of(usual, place).point()
      (x, y) = (point.x - center.point().x, point.y - center.point().y)
      (along, across) = (x * slant.cos() + y * slant.sin(), y * slant.cos() - x * slant.sin())
      if along.abs() < length / 2.0 and across.abs() < width / 2.0 {
        errors.push(usual.sector_at(place))
      }
    }
  }

  Sectors.of(errors)
}

test "a patch's outline decides whether it's a spot, however thinly it's spoiled" (seed: u32) {
  var rng = random.new(seed)
  steps = 1 + rng.below(8)
  (reach, length) = (Reach { tracks: steps, sectors: steps }, 8.0 + 4.0 * rng.float())
  squat = patch(edit rng, length, length * (0.7 + 0.3 * rng.float()), reach)
  expect measure(usual, squat, reach).kind == :spot

  // A slim one would fall to pieces on a wide grid, but mustn't be widened by a long reach.
  slim =
    patch(edit rng, length, length * (0.05 + 0.15 * rng.float()), Reach { tracks: 2, sectors: 1 })
  expect measure(usual, slim, Reach { tracks: max(steps, 2), sectors: max(steps, 2) }).kind != :spot
}

test "a square patch that's a little askew is no longer than from corner to corner" {
  // Its sides are 10 mm, and it leans by 2.5 mm.
  errors = List.filled_by(92, row => {
    y = -35.0 - F64(row) * 0.108
    left = F64(row) * 0.027 - 5.0
    drawn([Point { x: left, y }, Point { x: left + 10.0, y }])
  })

  expect 10.0 <= shape_of(errors.flat_map(row => row)).length <= 16.3
}

test "a spot is about as long as its long side, and no longer than its diagonal" (seed: u32) {
  var rng = random.new(seed)
  (reach, length) = (Reach { tracks: 3, sectors: 3 }, 4.0 + 8.0 * rng.float())
  width = length * (0.5 + 0.5 * rng.float())

  // The grid may stop a step short of each end, and a way across it isn't quite straight.
  measured = measure(usual, patch(edit rng, length, width, reach), reach).length
  expect length - 1.5 <= measured <= 1.05 * length.hypot(width) + 0.5
}

test "a band is an arc once it's ten times as long as it's deep" {
  expect block(0, 10, 0, 45).kind == :scratch and block(0, 10, 0, 46).kind == :arc
}

test "a straight scratch has its true length, whichever way it's turned" (degrees: u16, slant: u8) {
  turn = F64(degrees) / 360.0
  from = Polar { radius: 44.0, turn }.point()
  to = Polar { radius: 24.0, turn: turn + F64(slant % 50) / 360.0 }.point()
  shape = shape_of(drawn([from, to]))

  // Each end may be out by a sector, which is about a quarter of a millimeter.
  expect shape.kind == :scratch and shape.length.is_near(from.distance_to(to), 0.5)
}

test "a scratch that doubles back is measured there and back" {
  // Each arm is 15.13 mm long, but for the last 3.4 mm they're under four sectors apart, and
  // so the trail crosses over there.
  arms = [Point { x: -2.0, y: -44.0 }, Point { x: 0.0, y: -29.0 }, Point { x: 2.0, y: -44.0 }]
  shape = shape_of(drawn(arms))
  expect shape.kind == :scratch and shape.length.is_near(23.5, 0.5) and shape.sweep.crosses_zero()
}

test "a scratch with a short branch is as long as its main line" {
  main = drawn([Point { x: 22.0, y: 0.1 }, Point { x: 44.0, y: 0.1 }])
  branch = drawn([Point { x: 33.0, y: 0.1 }, Point { x: 37.0, y: 5.0 }])
  expect shape_of(main + branch).length.is_near(22.0, 0.5)
}

test "a forked scratch is measured whole where only the inner zone's wider sectors reach over" {
  // This is straight from the rim to the hub, but for a step aside at track 200. The step is under
  // three sectors of the inner zone, and over three of the outer.
  main = List.filled_by(240, track => {
    position = if track < 200 { 177 * usual.sectors_on(track) / 720 } else { 151 }
    usual.sector_at(Place { surface: 0, track, position })
  })

  errors = main + stroke(41.6, 45.0, 177.0 / 720.0, 0.012)
  expect grouping.group_errors(usual, Sectors.of(errors), Reach { tracks: 3, sectors: 3 }).size == 1
  expect shape_of(errors).length.is_near(26.0, 0.8)
}

test "a spiral is measured through all its turns" {
  path = spiral_path(Polar { radius: 42.0, turn: 0.3 }, Polar { radius: 38.0, turn: 2.8 })

  // That's two and a half turns at a mean radius of 40 mm.
  expect shape_of(drawn(path)).length.is_near(628.3, 1.0)
}

test "a spiral from the rim to the hub is an arc" {
  // It goes 1,037 mm along the tracks and 24 mm across them.
  path = spiral_path(Polar { radius: 45.0, turn: 0.1 }, Polar { radius: 21.0, turn: 5.1 })
  expect shape_of(drawn(path)).kind == :arc
}

test "a rub of any number of turns is an arc just if it goes ten times as far along as across" (
  seed: u32,
) {
  var rng = random.new(seed)
  (turns, drift) = (0.05 + 3.0 * rng.float(), 2.0 + 23.0 * rng.float())
  from = Polar { radius: 45.5 - (25.0 - drift) * rng.float(), turn: rng.float() }
  to = Polar { radius: from.radius - drift, turn: from.turn + turns }
  slimness = turns * tau * (from.radius + to.radius) / 2.0 / drift

  // Within a tenth of the boundary, it's the edges of the sectors that decide.
  kind = shape_of(drawn(spiral_path(from, to))).kind
  expect if kind == :arc { slimness > 9.0 } else { kind == :scratch and slimness < 11.0 }
}

test "a ring with a twig is still measured all the way round" {
  ring = drawn(spiral_path(Polar { radius: 30.0, turn: 0.0 }, Polar { radius: 30.0, turn: 1.0 }))
  twig = drawn([Point { x: 30.0, y: 0.0 }, Point { x: 31.0, y: 4.0 }])
  expect shape_of(ring + twig).length.is_near(188.5, 1.0)
}

test "on a coarse layout, a length doesn't zigzag from sector to sector" {
  coarse = Layout { surfaces: 1, zones: 4, tracks_per_zone: 2, inner_sectors: 32, zone_step: 10 }
  reach = Reach { tracks: 3, sectors: 3 }

  // The outer four tracks lie from 33 to 46 mm, so their middle is 248 mm round.
  band = Sectors.of(List.filled_by(2 * 62 + 2 * 52, i => Int(i)))
  expect measure(coarse, band, reach).length.is_near(248.0, 5.0)
}

// Most of these are far coarser than the usual layout.
fn any_layout(edit rng: random.Rng) -> Layout {
  Layout {
    surfaces: 1,
    zones: 2 + rng.below(8),
    tracks_per_zone: 1 + rng.below(1 + rng.below(40)),
    inner_sectors: 32 + rng.below(1 + rng.below(400)),
    zone_step: 1 + rng.below(1 + rng.below(200)),
  }
}

// From corner to corner of the layout's largest sector.
fn widest_sector(layout: Layout) -> F64 {
  lengths = List.filled_by(
    layout.track_count(),
    track => tau * radius_at(layout, F64(track)) / F64(layout.sectors_on(track)),
  )
  track_pitch(layout).hypot(lengths.max() else 0.0)
}

test "on any layout, a straight scratch has its true length to within a sector at each end" (
  seed: u32,
) {
  var rng = random.new(seed)
  (layout, gap) = (any_layout(edit rng), rng.below(8))

  // The line comes closest to the spindle at `nearest`, and its ends are anywhere on the tracks.
  (nearest, turn) = (20.1 + 25.0 * rng.float(), rng.float())
  room = (45.9 * 45.9 - nearest * nearest).sqrt()
  ends = List.filled_by(2, _ => {
    along = room * (2.0 * rng.float() - 1.0)
    Polar { radius: nearest.hypot(along), turn: turn + along.atan2(nearest) / tau }.point()
  })

  errors = Sectors.of(sectors_along(layout, 0, ends))
  length = measure(layout, errors, Reach { tracks: gap + 1, sectors: gap + 1 }).length
  expect length.is_near(ends[0].distance_to(ends[1]), 2.0 * widest_sector(layout) + 0.5)
}

test "on any layout, a band round the platter is as long as some circle inside it" (seed: u32) {
  var rng = random.new(seed)
  (layout, gap) = (any_layout(edit rng), rng.below(8))
  outer = rng.below(layout.track_count())
  inner = min(outer + rng.below(6), layout.track_count() - 1)
  (start, end) = (layout.lap(0, outer).start, layout.lap(0, inner).end)
  errors = Sectors.of(List.filled_by(end - start, i => start + i))
  radius = measure(layout, errors, Reach { tracks: gap + 1, sectors: gap + 1 }).length / tau
  expect radius_at(layout, F64(inner + 1)) <= radius <= radius_at(layout, F64(outer))
}

test "any errors have a length" (layout: Layout, first: u32, more: List<u32>) {
  numbers = Set.of((more + [first]).map(number => Int(number) % layout.sector_count()))
  shape = measure(layout, Sectors.of(numbers.keys()), Reach { tracks: 1, sectors: 1 })
  expect shape.length.is_finite() and shape.length > 0.0 and 0.0 < shape.sweep.size <= 1.0
}

// Turns errors clockwise by `steps` of `per_turn`, which has to be whole sectors on each track.
fn turned(layout: Layout, errors: [Int], steps: Int, per_turn: Int) -> List<Int> {
  errors.map(error => {
    place = layout.place_of(error)
    sectors = layout.sectors_on(place.track)
    layout.sector_at(Place {
      ..place,
      position: (place.position + steps * sectors / per_turn) % sectors,
    })
  })
}

fn expect_same_when_turned(layout: Layout, errors: [Int], reach: Reach, steps: Int, per_turn: Int) {
  before = measure(layout, Sectors.of(errors), reach)
  after = measure(layout, Sectors.of(turned(layout, errors, steps, per_turn)), reach)
  expect (after.length, after.kind, after.sweep.size)
    == (before.length, before.kind, before.sweep.size)
  expect length_of(after.spine).is_near(after.length, 1e-9)
}

fn ring_at(radius: F64) -> List<Int> { arc_at(radius, 0.0, 1.0) }

test "a ring with a spur is as long wherever the spur is" {
  errors = List.filled_by(1200, i => Int(i)) + List.filled_by(39, i => 4800 * (i + 1))
  for position in [1, 300, 1199] {
    expect_same_when_turned(usual, errors, Reach { tracks: 3, sectors: 3 }, position, 1200)
  }
}

// Every track of the usual layout has a whole number of sectors in 3°.
test "a crossed ring, a hook, a loop and a spiral measure exactly the same when they're turned" {
  corners = [(-5.0, -44.0), (5.0, -44.0), (5.0, -30.0), (-5.0, -30.0), (-5.0, -44.0)].map(
    ((x, y)) => Point { x, y }
  )
  errors = match each(0..4) {
    0 => ring_at(30.0) + drawn([Point { x: 1.0, y: -45.0 }, Point { x: -3.0, y: -21.0 }])
    1 => drawn(corners[..4])
    2 => drawn(corners)
    else => drawn(spiral_path(Polar { radius: 42.0, turn: 0.3 }, Polar { radius: 38.0, turn: 1.8 }))
  }

  for steps in [1, 30, 77, 119] {
    expect_same_when_turned(usual, errors, Reach { tracks: 3, sectors: 3 }, steps, 120)
  }
}

// A layout this coarse is full of ties between gaps and between trails.
test "any defect measures exactly the same when it's turned" (seed: u32, reach: Reach, steps: u8) {
  coarse = Layout { surfaces: 1, zones: 3, tracks_per_zone: 4, inner_sectors: 32, zone_step: 16 }
  var rng = random.new(seed)
  var errors = List<Int>()
  for _ in 0..rng.between(1, 200) { errors.push(rng.below(coarse.sector_count())) }

  // Some are the same in both halves of the platter, and so have no one place to start from.
  if rng.chance(0.3) { errors.append(turned(coarse, errors, 1, 2)) }
  for group in grouping.group_errors(coarse, Sectors.of(errors), reach) {
    expect_same_when_turned(coarse, group, reach, steps, 16)
  }
}

fn stroke(from_radius: F64, to_radius: F64, turn: F64, slant: F64) -> List<Int> {
  drawn([
    Polar { radius: from_radius, turn }.point(),
    Polar { radius: to_radius, turn: turn + slant }.point(),
  ])
}

fn arc_at(radius: F64, turn: F64, turns: F64) -> List<Int> {
  drawn(spiral_path(Polar { radius, turn }, Polar { radius, turn: turn + turns }))
}

// These are drawn afresh at each angle, so they spoil slightly different sectors each time.
test "a ring is as long as its track, however a scratch goes through it" (
  degrees: u16,
  track: u8,
  slant: u8,
) {
  radius = radius_at(usual, F64(10 + Int(track) % 210) + 0.5)
  scratch = stroke(45.9, 21.0, F64(degrees) / 360.0, F64(slant % 100) / 360.0)
  length = shape_of(ring_at(radius) + scratch).length
  expect length.is_near(tau * radius, 0.01 * length)
}

test "a ring isn't made shorter by a long scratch that grazes it" {
  scratch = drawn([Point { x: -40.0, y: -20.5 }, Point { x: 40.0, y: -20.5 }])
  expect shape_of(ring_at(21.0) + scratch).length.is_near(131.9, 1.0)
}

test "a square branch adds nothing to a length, and a square bend adds all of itself" (
  degrees: u16,
) {
  turn = F64(degrees) / 360.0

  // A quarter turn at 44 mm is 69.1 mm, and a tenth is 27.6 mm.
  branched_arc = arc_at(44.0, turn, 0.25) + stroke(44.0, 24.0, turn + 0.1, 0.0)
  expect shape_of(branched_arc).length.is_near(69.1, 0.7)
  branched_scratch = stroke(44.0, 22.0, turn, 0.0) + arc_at(33.0, turn, 0.03)
  expect shape_of(branched_scratch).length.is_near(22.0, 0.7)
  bent = arc_at(44.0, turn, 0.1) + stroke(44.0, 30.0, turn + 0.1, 0.0)
  expect shape_of(bent).length.is_near(27.6 + 14.0, 0.8)
}

// A slant is in turns, as an angle round the platter is.
fn moved(from: Point, slant: F64, distance: F64) -> Point {
  step = Polar { radius: distance, turn: slant }.point()
  Point { x: from.x + step.x, y: from.y + step.y }
}

data Segment { from: Point, to: Point }

fn Segment.distance_to(self, point: Point) -> F64 {
  (x, y) = (@to.x - @from.x, @to.y - @from.y)
  share = ((point.x - @from.x) * x + (point.y - @from.y) * y) / (x * x + y * y)
  point.distance_to(@from.toward(@to, share.clamp(0.0, 1.0)))
}

fn Segment.is_on_the_tracks(self) -> Bool {
  max(@from.polar().radius, @to.polar().radius) < 46.0
    and @distance_to(Point { x: 0.0, y: 0.0 }) > 20.0
}

// Points all along a defect's white line, as it's drawn.
fn points_on(spine: [Polar]) -> List<Point> {
  List.filled_by(4 * (spine.size - 1), i => {
    (from, to, share) = (spine[i / 4], spine[i / 4 + 1], F64(i % 4) / 4.0)
    Polar {
      radius: mix(from.radius, to.radius, share),
      turn: mix(from.turn, to.turn, share),
    }.point()
  })
}

// Lying square to the tracks is a case of its own, which chance would never give.
fn any_slant(edit rng: random.Rng, center: Polar) -> F64 {
  if rng.chance(0.3) { center.turn + F64(rng.below(4)) / 4.0 } else { rng.float() }
}

// Half are the usual one.
fn any_reach(edit rng: random.Rng) -> Reach {
  steps = if rng.chance(0.5) { 3 } else { 1 + rng.below(8) }
  Reach { tracks: steps, sectors: steps }
}

// The first two arms are one scratch's, and the others are the other's.
data Cross { scratches: List<Segment>, arms: List<F64> }

fn any_cross(edit rng: random.Rng) -> Cross {
  loop {
    center = Polar { radius: 20.0 + 26.0 * rng.float(), turn: rng.float() }
    slant = any_slant(edit rng, center)
    between = if rng.chance(0.2) { 0.25 } else { 0.25 * rng.float() }
    (size, evenness) = ([3.0, 6.0, 15.0, 40.0][rng.below(4)], [0.0, 0.0, 0.8][rng.below(3)])
    var arms = List<F64>()
    for _ in 0..4 { arms.push(size * mix(0.01 + rng.float(), 0.6, evenness)) }
    scratches = List.filled_by(2, i => Segment {
      from: moved(center.point(), slant + F64(i) * between, arms[2 * i]),
      to: moved(center.point(), slant + F64(i) * between, -arms[2 * i + 1]),
    })

    if scratches.all(it => it.is_on_the_tracks()) { return Cross { scratches, arms } }
  }
}

test "any cross is no longer than its two longest arms, and its line follows them" (seed: u32) {
  set_time_limit(120s)
  var rng = random.new(seed)
  (cross, reach) = (any_cross(edit rng), any_reach(edit rng))
  errors = cross.scratches.flat_map(it => drawn([it.from, it.to]))
  shape = measure(usual, Sectors.of(errors), reach)
  arms = cross.arms.sorted_by(arm => -arm)
  expect shape.length <= arms[0] + arms[1] + 1.0

  // Of arms that are nearly alike the trail may take the shorter, and a tiny V is measured across.
  longer = max(cross.arms[0] + cross.arms[1], cross.arms[2] + cross.arms[3])
  expect shape.length >= 0.85 * longer - 2.0

  // The line may pass between arms that are within the gap of each other, or cut their corner.
  leeway = if reach.sectors <= 3 { 1.5 } else { 2.0 }
  for point in points_on(shape.spine) {
    expect cross.scratches.any(it => it.distance_to(point) <= leeway)
  }

  expect_same_when_turned(usual, errors, reach, rng.below(120), 120)
}

// The sectors whose middles are in a rectangle, or none if some of it is off the tracks.
fn rectangle(center: Polar, slant: F64, length: F64, width: F64) -> List<Int>? {
  corners = [(0.5, 0.5), (0.5, -0.5), (-0.5, -0.5), (-0.5, 0.5), (0.5, 0.5)].map(
    ((along, across)) => moved(
      moved(center.point(), slant, along * length),
      slant + 0.25,
      across * width,
    )
  )
  for i in 0..4 {
    if not Segment { from: corners[i], to: corners[i + 1] }.is_on_the_tracks() { return none }
  }

  (middle, axis, extent) =
    (center.point(), Polar { radius: 1.0, turn: slant }.point(), length.hypot(width) / 2.0)
  var errors = List<Int>()
  for track in track_at(usual, center.radius + extent)..=track_at(usual, center.radius - extent) {
    sectors = usual.sectors_on(track)

    // No sector is under 0.2 mm long.
    steps = (extent / 0.2).to_int_clamped() + 2
    for step in -steps..=steps {
      position = ((center.turn * F64(sectors)).to_int_clamped() + step).floor_mod(sectors)
      place = Place { surface: 0, track, position }
      point = middle_of(usual, place).point()
      (x, y) = (point.x - middle.x, point.y - middle.y)
      if (x * axis.x + y * axis.y).abs() <= length / 2.0
          and (x * axis.y - y * axis.x).abs() <= width / 2.0 {
        errors.push(usual.sector_at(place))
      }
    }
  }

  errors
}

fn expect_rectangle_measured(edit rng: random.Rng, width: F64, slimness: F64) {
  (reach, length) = (any_reach(edit rng), width * slimness)
  loop {
    center = Polar { radius: 20.0 + 26.0 * rng.float(), turn: rng.float() }
    errors = rectangle(center, any_slant(edit rng, center), length, width) else continue
    shape = measure(usual, Sectors.of(errors), reach)
    expect if slimness <= 3.5 { shape.kind == :spot } else { shape.kind != :spot }
    expect length - 1.0 <= shape.length <= length.hypot(width) + 1.0
    return expect_same_when_turned(usual, errors, reach, rng.below(120), 120)
  }
}

// The narrowest and those at the limits are the likeliest to go wrong.
test "any solid rectangle is of the right kind, and between its long side and its diagonal" (
  seed: u32,
) {
  set_time_limit(120s)
  var rng = random.new(seed)
  width = if rng.chance(0.4) { 2.0 } else { 2.0 + 4.0 * rng.float() * rng.float() }
  slimness = [3.5, 4.5, 1.0 + 2.5 * rng.float(), 4.5 + 2.0 * rng.float()][rng.below(4)]
  expect_rectangle_measured(edit rng, width, slimness)
}

test "the largest solid rectangles are of the right kind, and between long side and diagonal" {
  set_time_limit(120s)
  (width, slimness) = each((22.0, 1.0), (20.0, 1.8), (14.0, 3.5), (12.0, 4.5))
  var rng = random.new(each(1..=2))
  expect_rectangle_measured(edit rng, width, slimness)
}

test "a sweep is the fewest slices of the platter that hold every error" (
  first: SmallSector,
  more: List<SmallSector>,
) {
  errors = Sectors.of((more + [first]).map(error => Int(error)))

  // A sector of the small drive takes two or three of 96 slices.
  var spoiled = List<Int>()
  for place in errors.numbers.map(error => small.place_of(error)) {
    width = if place.track < 3 { 2 } else { 3 }
    spoiled.append(List.filled_by(width, i => place.position * width + i))
  }

  needed =
    List.filled_by(96, start => 1 + (spoiled.map(it => (it - start).floor_mod(96)).max() else 0))
  sweep = measure(small, errors, Reach { tracks: 1, sectors: 1 }).sweep
  fewest = needed.min() else 0
  expect (sweep.size * 96.0).is_near(F64(fewest), 1e-9)
  expect needed[(sweep.start * 96.0).round().to_int_clamped()] == fewest
}
