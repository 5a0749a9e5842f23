// Where the sectors are on a platter. Lengths are in millimeters, and angles are in turns,
// clockwise from the top.
import math { tau }
import ./layout { Layout, Place }

// The tracks fill this ring, whatever the layout. It's about that of a 3.5 inch drive.
pub const rim_radius = 46.0
pub const hub_radius = 20.0

// The origin is at the spindle, and `y` goes down.
pub data Point { x: F64, y: F64 }

pub data Polar { radius: F64, turn: F64 }

pub fn Point.distance_to(self, other: Point) -> F64 { (other.x - @x).hypot(other.y - @y) }

pub fn Point.toward(self, other: Point, share: F64) -> Point {
  Point { x: mix(@x, other.x, share), y: mix(@y, other.y, share) }
}

pub fn Point.polar(self) -> Polar {
  Polar { radius: @x.hypot(@y), turn: (@x.atan2(-@y) / tau).floor_mod(1.0) }
}

pub fn Polar.point(self) -> Point {
  Point { x: @radius * (@turn * tau).sin(), y: -@radius * (@turn * tau).cos() }
}

pub fn mix(from: F64, to: F64, share: F64) -> F64 { from + (to - from) * share }

pub fn track_pitch(layout: Layout) -> F64 { (rim_radius - hub_radius) / F64(layout.track_count()) }

// A whole number gives that track's outer edge.
pub fn radius_at(layout: Layout, track: F64) -> F64 { rim_radius - track * track_pitch(layout) }

// The track at a radius, or the nearest to it.
pub fn track_at(layout: Layout, radius: F64) -> Int {
  ((rim_radius - radius) / track_pitch(layout)).floor().to_int_clamped(0, layout.track_count() - 1)
}

// No sector is shorter than it would be if the fullest track were at the hub.
pub fn shortest_sector(layout: Layout) -> F64 { tau * hub_radius / F64(layout.sectors_on(0)) }

// The angle at which a sector begins, or with a `share` of 1, at which it ends.
pub fn turn_at(layout: Layout, place: Place, share: F64) -> F64 {
  (F64(place.position) + share) / F64(layout.sectors_on(place.track))
}

pub fn middle_of(layout: Layout, place: Place) -> Polar {
  Polar { radius: radius_at(layout, F64(place.track) + 0.5), turn: turn_at(layout, place, 0.5) }
}

// The sector at a point of a surface, or none if the point is off the tracks.
pub fn place_under(layout: Layout, surface: Int, spot: Polar) -> Place? {
  tracks_in = ((rim_radius - spot.radius) / track_pitch(layout)).floor()
  track = try tracks_in.to_int(0, layout.track_count() - 1)
  sectors = layout.sectors_on(track)
  position = try (spot.turn * F64(sectors)).floor().to_int()
  Place { surface, track, position: position.floor_mod(sectors) }
}

test "the zero angle is at the top, and positions go clockwise" {
  point = middle_of(Layout {}, Place { surface: 0, track: 0, position: 300 }).point()
  expect point.x.is_near(45.95, 0.01) and point.y.is_near(0.12, 0.01)
}

test "there's no sector beyond the rim or inside the hub" {
  expect place_under(Layout {}, 0, Polar { radius: 46.01, turn: 0.0 }) is none
  expect place_under(Layout {}, 0, Polar { radius: 19.99, turn: 0.0 }) is none
}

test "each sector is found under its own middle" (layout: Layout, number: u32) {
  place = layout.place_of(Int(number) % layout.sector_count())
  expect place_under(layout, place.surface, middle_of(layout, place).point().polar()) == place
}
