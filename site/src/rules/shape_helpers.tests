// Draws defects on surface 0 of the usual layout, and measures them. Lengths are in millimeters,
// and angles and slants are in turns.
import random
import ./damage { sectors_along, spiral_path }
import ./geometry { Point, Polar, middle_of, track_at }
import ./helpers { usual }
import ./layout { Layout, Place }
import ./reach { Reach }
import ./sectors { Sectors }
import ./shape { Shape, measure }
import ./spine { length_of }

pub const usual_reach = Reach { tracks: 3, sectors: 3 }

pub fn shape_of(errors: [Int]) -> Shape { measure(usual, Sectors.of(errors), usual_reach) }

pub fn drawn(path: [Point]) -> List<Int> { sectors_along(usual, 0, path) }

pub fn stroke(from_radius: F64, to_radius: F64, turn: F64, slant: F64) -> List<Int> {
  drawn([
    Polar { radius: from_radius, turn }.point(),
    Polar { radius: to_radius, turn: turn + slant }.point(),
  ])
}

pub fn arc_at(radius: F64, turn: F64, turns: F64) -> List<Int> {
  drawn(spiral_path(Polar { radius, turn }, Polar { radius, turn: turn + turns }))
}

pub fn ring_at(radius: F64) -> List<Int> { arc_at(radius, 0.0, 1.0) }

pub fn moved(from: Point, slant: F64, distance: F64) -> Point {
  step = Polar { radius: distance, turn: slant }.point()
  Point { x: from.x + step.x, y: from.y + step.y }
}

pub data Segment { from: Point, to: Point }

pub fn Segment.distance_to(self, point: Point) -> F64 {
  (x, y) = (@to.x - @from.x, @to.y - @from.y)
  share = ((point.x - @from.x) * x + (point.y - @from.y) * y) / (x * x + y * y)
  point.distance_to(@from.toward(@to, share.clamp(0.0, 1.0)))
}

pub fn Segment.is_on_the_tracks(self) -> Bool {
  max(@from.polar().radius, @to.polar().radius) < 46.0
    and @distance_to(Point { x: 0.0, y: 0.0 }) > 20.0
}

// Its long sides lie at `slant`.
pub data Rectangle { center: Polar, slant: F64, length: F64, width: F64 }

pub fn Rectangle.is_on_the_tracks(self) -> Bool {
  corners = [(0.5, 0.5), (0.5, -0.5), (-0.5, -0.5), (-0.5, 0.5)].map(((along, across)) => {
    moved(moved(@center.point(), @slant, along * @length), @slant + 0.25, across * @width)
  })

  [0, 1, 2, 3].all(i => Segment { from: corners[i], to: corners[(i + 1) % 4] }.is_on_the_tracks())
}

// The sectors whose middles are in it. With steps, it has only those on a grid.
pub fn Rectangle.sectors(self, track_step: Int = 1, sector_step: Int = 1) -> List<Int> {
  (middle, axis) = (@center.point(), Polar { radius: 1.0, turn: @slant }.point())
  half_diagonal = @length.hypot(@width) / 2.0
  outer_track = track_at(usual, @center.radius + half_diagonal)

  // No sector is under 0.2 mm long.
  steps = (half_diagonal / 0.2).to_int_clamped() + 2
  var found = List<Int>()
  for track in outer_track..=track_at(usual, @center.radius - half_diagonal) by track_step {
    sectors = usual.sectors_on(track)
    for step in -steps..=steps by sector_step {
      position = ((@center.turn * F64(sectors)).to_int_clamped() + step).floor_mod(sectors)
      place = Place { surface: 0, track, position }
      point = middle_of(usual, place).point()
      (x, y) = (point.x - middle.x, point.y - middle.y)
      if (x * axis.x + y * axis.y).abs() <= @length / 2.0
          and (x * axis.y - y * axis.x).abs() <= @width / 2.0 {
        found.push(usual.sector_at(place))
      }
    }
  }

  found
}

// Lying square to the tracks is a case of its own, which chance would never give.
pub fn any_slant(edit rng: random.Rng, center: Polar) -> F64 {
  if rng.chance(0.3) { center.turn + F64(rng.below(4)) / 4.0 } else { rng.float() }
}

// Half are the usual one.
pub fn any_reach(edit rng: random.Rng) -> Reach {
  steps = if rng.chance(0.5) { 3 } else { 1 + rng.below(8) }
  Reach { tracks: steps, sectors: steps }
}

// Turns errors clockwise by `steps` of `per_turn`, which has to be whole sectors on each track.
pub fn turned(layout: Layout, errors: [Int], steps: Int, per_turn: Int) -> List<Int> {
  errors.map(error => {
    place = layout.place_of(error)
    sectors = layout.sectors_on(place.track)
    layout.sector_at(Place {
      ..place,
      position: (place.position + steps * sectors / per_turn) % sectors,
    })
  })
}

pub fn expect_same_when_turned(
  layout: Layout,
  errors: [Int],
  reach: Reach,
  steps: Int,
  per_turn: Int,
) {
  before = measure(layout, Sectors.of(errors), reach)
  after = measure(layout, Sectors.of(turned(layout, errors, steps, per_turn)), reach)
  expect (after.length, after.kind, after.sweep.size)
    == (before.length, before.kind, before.sweep.size)
  expect length_of(after.spine).is_near(after.length, 1e-9)
}
