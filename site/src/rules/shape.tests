// The kinds, lengths and sweeps of plain defects. The other shapes have files of their own.
import math { tau }
import random
import ./damage { sectors_along, spiral_path }
import ./geometry { radius_at, track_pitch }
import ./helpers { SmallSector, small, usual }
import ./layout { Place }
import ./shape_helpers { drawn, shape_of, usual_reach }

// Measures the same positions on each of several tracks.
fn band(first_track: Int, tracks: Int, first_position: Int, positions: Int) -> Shape {
  var places = List<Place>()
  for track in first_track..first_track + tracks {
    for position in first_position..first_position + positions {
      places.push(Place {
        surface: 0,
        track,
        position: position.floor_mod(usual.sectors_on(track)),
      })
    }
  }

  shape_of(places.map(place => usual.sector_at(place)))
}

test "one error is a spot as long as its sector" {
  shape = band(0, 1, 7, 1)
  expect shape.kind == :spot and shape.length.is_near(0.2406, 0.0001)
}

test "a quarter of a track is an arc" {
  shape = band(0, 1, 100, 300)
  expect shape.kind == :arc and shape.length.is_near(72.17, 0.01)
  expect shape.sweep.size.is_near(0.25, 1e-9) and not shape.sweep.crosses_zero()
}

test "an arc over the zero angle measures the same as it does anywhere else" (shift: u16) {
  start = Int(shift) % 1200
  shape = band(0, 2, start, 100)
  expect shape.kind == :arc and shape.length.is_near(24.03, 0.01)
  expect shape.sweep.start.is_near(F64(start) / 1200.0, 1e-9)
  expect shape.sweep.crosses_zero() == (start > 1100)
}

test "an arc that only ends or begins at the zero angle doesn't cross it" {
  expect not band(0, 1, 1100, 100).sweep.crosses_zero()
    and not band(0, 1, 0, 9).sweep.crosses_zero()
  expect band(0, 1, 1101, 100).sweep.crosses_zero()
}

test "a whole track is an arc that closes" {
  shape = band(0, 1, 0, 1200)
  expect shape.kind == :arc and shape.length.is_near(288.69, 0.01) and shape.sweep.is_whole_turn()
}

test "a line toward the hub is a scratch" {
  shape = band(5, 30, 0, 1)
  expect shape.kind == :scratch and shape.length.is_near(3.25, 0.001)
  expect (shape.outer_track, shape.inner_track) == (5, 34)
}

test "a spot becomes a scratch or an arc at 2 mm" {
  expect band(0, 18, 0, 1).kind == :spot and band(0, 19, 0, 1).kind == :scratch
  expect band(0, 1, 0, 8).kind == :spot and band(0, 1, 0, 9).kind == :arc
}

test "a long patch is still a spot while it's a quarter as wide" {
  // Ten tracks are 1.083 mm, and a sector there is 0.238 mm.
  expect band(0, 10, 0, 18).kind == :spot and band(0, 10, 0, 19).kind == :scratch
}

test "a band is an arc once it's ten times as long as it's deep" {
  expect band(0, 10, 0, 45).kind == :scratch and band(0, 10, 0, 46).kind == :arc
}

test "a straight scratch has its true length, whichever way it's turned" (degrees: u16, slant: u8) {
  turn = F64(degrees) / 360.0
  from = Polar { radius: 44.0, turn }.point()
  to = Polar { radius: 24.0, turn: turn + F64(slant % 50) / 360.0 }.point()
  shape = shape_of(drawn([from, to]))

  // Each end may be out by a sector, which is about a quarter of a millimeter.
  expect shape.kind == :scratch and shape.length.is_near(from.distance_to(to), 0.5)
}

test "a spiral is measured through all its turns" {
  path = spiral_path(Polar { radius: 42.0, turn: 0.3 }, Polar { radius: 38.0, turn: 2.8 })

  // That's two and a half turns at a mean radius of 40 mm.
  expect shape_of(drawn(path)).length.is_near(628.3, 1.0)
}

test "a spiral from the rim to the hub is an arc" {
  // It goes 1,037 mm along the tracks and 24 mm across them.
  path = spiral_path(Polar { radius: 45.0, turn: 0.1 }, Polar { radius: 21.0, turn: 5.1 })
  expect shape_of(drawn(path)).kind == :arc
}

test "a rub of any number of turns is an arc just if it goes ten times as far along as across" (
  seed: u32,
) {
  var rng = random.new(seed)
  (turns, drift) = (0.05 + 3.0 * rng.float(), 2.0 + 23.0 * rng.float())
  from = Polar { radius: 45.5 - (25.0 - drift) * rng.float(), turn: rng.float() }
  to = Polar { radius: from.radius - drift, turn: from.turn + turns }
  slimness = turns * tau * (from.radius + to.radius) / 2.0 / drift

  // Within a tenth of the boundary, it's the edges of the sectors that decide.
  kind = shape_of(drawn(spiral_path(from, to))).kind
  expect if kind == :arc { slimness > 9.0 } else { kind == :scratch and slimness < 11.0 }
}

test "on a coarse layout, a length doesn't zigzag from sector to sector" {
  coarse = Layout { surfaces: 1, zones: 4, tracks_per_zone: 2, inner_sectors: 32, zone_step: 10 }

  // The outer four tracks lie from 33 to 46 mm, so their middle is 248 mm round.
  errors = Sectors.of(List.filled_by(2 * 62 + 2 * 52, i => Int(i)))
  expect measure(coarse, errors, usual_reach).length.is_near(248.0, 5.0)
}

// Most of these are far coarser than the usual layout.
fn any_layout(edit rng: random.Rng) -> Layout {
  Layout {
    surfaces: 1,
    zones: 2 + rng.below(8),
    tracks_per_zone: 1 + rng.below(1 + rng.below(40)),
    inner_sectors: 32 + rng.below(1 + rng.below(400)),
    zone_step: 1 + rng.below(1 + rng.below(200)),
  }
}

// From corner to corner of the layout's largest sector.
fn widest_sector(layout: Layout) -> F64 {
  lengths = List.filled_by(
    layout.track_count(),
    track => tau * radius_at(layout, F64(track)) / F64(layout.sectors_on(track)),
  )
  track_pitch(layout).hypot(lengths.max() else 0.0)
}

test "on any layout, a straight scratch has its true length to within a sector at each end" (
  seed: u32,
) {
  var rng = random.new(seed)
  (layout, gap) = (any_layout(edit rng), rng.below(8))

  // The line comes closest to the spindle at `nearest`, and its ends are anywhere on the tracks.
  (nearest, turn) = (20.1 + 25.0 * rng.float(), rng.float())
  room = (45.9 * 45.9 - nearest * nearest).sqrt()
  ends = List.filled_by(2, _ => {
    along = room * (2.0 * rng.float() - 1.0)
    Polar { radius: nearest.hypot(along), turn: turn + along.atan2(nearest) / tau }.point()
  })

  errors = Sectors.of(sectors_along(layout, 0, ends))
  length = measure(layout, errors, Reach { tracks: gap + 1, sectors: gap + 1 }).length
  expect length.is_near(ends[0].distance_to(ends[1]), 2.0 * widest_sector(layout) + 0.5)
}

test "on any layout, a band round the platter is as long as some circle inside it" (seed: u32) {
  var rng = random.new(seed)
  (layout, gap) = (any_layout(edit rng), rng.below(8))
  outer = rng.below(layout.track_count())
  inner = min(outer + rng.below(6), layout.track_count() - 1)
  (start, end) = (layout.lap(0, outer).start, layout.lap(0, inner).end)
  errors = Sectors.of(List.filled_by(end - start, i => start + i))
  radius = measure(layout, errors, Reach { tracks: gap + 1, sectors: gap + 1 }).length / tau
  expect radius_at(layout, F64(inner + 1)) <= radius <= radius_at(layout, F64(outer))
}

test "any errors have a length" (layout: Layout, first: u32, more: List<u32>) {
  numbers = Set.of((more + [first]).map(number => Int(number) % layout.sector_count()))
  shape = measure(layout, Sectors.of(numbers.keys()), Reach { tracks: 1, sectors: 1 })
  expect shape.length.is_finite() and shape.length > 0.0 and 0.0 < shape.sweep.size <= 1.0
}

test "a sweep is the fewest slices of the platter that hold every error" (
  first: SmallSector,
  more: List<SmallSector>,
) {
  errors = Sectors.of((more + [first]).map(error => Int(error)))

  // A sector of the small drive takes two or three of 96 slices.
  var spoiled = List<Int>()
  for place in errors.numbers.map(error => small.place_of(error)) {
    width = if place.track < 3 { 2 } else { 3 }
    spoiled.append(List.filled_by(width, i => place.position * width + i))
  }

  needed =
    List.filled_by(96, start => 1 + (spoiled.map(it => (it - start).floor_mod(96)).max() else 0))
  sweep = measure(small, errors, Reach { tracks: 1, sectors: 1 }).sweep
  fewest = needed.min() else 0
  expect (sweep.size * 96.0).is_near(F64(fewest), 1e-9)
  expect needed[(sweep.start * 96.0).round().to_int_clamped()] == fewest
}
