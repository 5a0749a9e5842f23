// Turns marks on a platter into the sectors that they spoil.
import ./geometry { Point, Polar, mix, place_under, shortest_sector, track_pitch }
import ./layout { Layout }

// The sectors that a line through these points passes over, in that order. A part of the line
// that's off the tracks spoils nothing.
pub fn sectors_along(layout: Layout, surface: Int, path: [Point]) -> List<Int> {
  stride = min(track_pitch(layout), shortest_sector(layout)) / 3.0
  var found = Set<Int>()
  for i, to in path {
    from = path[max(i - 1, 0)]
    steps = (from.distance_to(to) / stride).ceil().to_int_clamped(1, 1_000_000)
    for step in 1..=steps {
      spot = from.toward(to, F64(step) / F64(steps)).polar()
      if place_under(layout, surface, spot) is some(place) { found.add(layout.sector_at(place)) }
    }
  }

  found.keys()
}

// A line that's straight but for a bow, which is a share of its length.
pub fn bowed_path(from: Point, to: Point, bow: F64) -> List<Point> {
  middle = from.toward(to, 0.5)
  pull = Point { x: middle.x - (to.y - from.y) * bow, y: middle.y + (to.x - from.x) * bow }
  List.filled_by(41, i => {
    share = F64(i) / 40.0
    from.toward(pull, share).toward(pull.toward(to, share), share)
  })
}

// The line that a head leaves if it touches the platter while that spins.
pub fn spiral_path(from: Polar, to: Polar) -> List<Point> {
  List.filled_by(401, i => {
    share = F64(i) / 400.0
    radius = mix(from.radius, to.radius, share)
    Polar { radius, turn: mix(from.turn, to.turn, share) }.point()
  })
}

test "a line toward the spindle spoils a sector of each track, thousands of numbers apart" {
  path = [Point { x: 0.1, y: -50.0 }, Point { x: 0.1, y: -45.7 }]
  expect sectors_along(Layout {}, 1, path) == [1200, 6000, 10_800]
}

test "a single point spoils one sector, or none if it's off the tracks" {
  expect sectors_along(Layout {}, 0, [Point { x: 0.1, y: -45.95 }]) == [0]
  expect sectors_along(Layout {}, 0, [Point { x: 0.0, y: 0.0 }]) == []
}
