// How the number line turns into a platter: it's cut into tracks, which are stacked, and then bent.
import math { pi, tau }
import ../rules/geometry { Point, middle_of, mix, turn_at }
import ../rules/layout { Layout, Place }
import ./paths { coordinates }

// `progress` goes from 0 to 2, and is whole at each of these.
pub table Form | label: Str | caption: Str {
  line         | "Line"     | "This surface's errors, in order of sector number"
  tracks       | "Tracks"   | "Cut into tracks and stacked. Outer tracks hold more sectors."
  platter      | "Platter"  | "Each track bends round until its ends meet at 0°."
}

const flat_width = 96.0
const stack_height = 56.0

// So many tracks and errors are enough to show the idea, and few enough to move smoothly.
const most_tracks = 48
const most_dots = 2000

// Where a sector is drawn.
pub fn point_at(layout: Layout, place: Place, progress: F64) -> Point {
  depth = (F64(place.track) + 0.5) / F64(layout.track_count())
  if progress > 1.0 { return bent(layout, place, depth, progress - 1.0) }
  share = (F64(layout.sector_at(place)) + 0.5) / F64(layout.sector_count())
  on_line = Point { x: (share - 0.5) * flat_width, y: 0.0 }

  // The outer tracks leave the line first.
  on_line.toward(bent(layout, place, depth, 0.0), (progress * 1.6 - depth * 0.6).clamp(0.0, 1.0))
}

// A track is a part of a circle that goes `bend` of the way round, and so is straight at 0.
fn bent(layout: Layout, place: Place, depth: F64, bend: F64) -> Point {
  radius = middle_of(layout, place).radius
  flat_length = flat_width * F64(layout.sectors_on(place.track)) / F64(layout.sectors_on(0))
  length = mix(flat_length, tau * radius, bend * bend)
  angle = max(bend * tau, 1e-6)
  swing = (turn_at(layout, place, 0.5) - 0.5) * angle
  x = (flat_length - flat_width) / 2.0 * (1.0 - bend) + length / angle * swing.sin()
  y = mix((depth - 0.5) * stack_height, -radius, bend) + length / angle * (1.0 - swing.cos())

  // The ends meet at the bottom, so the platter also spins half a turn to bring them to the top.
  spin = pi * bend.powi(3)
  Point { x: x * spin.cos() - y * spin.sin(), y: x * spin.sin() + y * spin.cos() }
}

pub fn tracks_path(layout: Layout, surface: Int, progress: F64) -> Text {
  var path = ""
  pieces = if progress > 1.0 { 60 } else { 1 }
  for track in 0..layout.track_count() by layout.track_count().ceil_div(most_tracks) {
    for piece in 0..=pieces {
      place = Place { surface, track, position: (layout.sectors_on(track) - 1) * piece / pieces }
      path.add(
        "{if piece == 0 { "M" } else { "L" }}{coordinates(point_at(layout, place, progress))}"
      )
    }
  }

  path
}

// Of very many sectors, this keeps an even share.
pub fn thinned(sectors: [Int]) -> List<Int> {
  sectors.chunks(max(sectors.size.ceil_div(most_dots), 1)).map(chunk => chunk[0])
}

pub fn dots_path(layout: Layout, places: [Place], progress: F64) -> Text {
  places.map(place => "M{coordinates(point_at(layout, place, progress))}h0").join("")
}

test "a sector starts on the line, and ends just where the platter has it" (
  layout: Layout,
  number: u32,
) {
  sector = Int(number) % layout.sector_count()
  place = layout.place_of(sector)
  start = point_at(layout, place, 0.0)
  expect start.y == 0.0
    and (start.x / 96.0 + 0.5).is_near((F64(sector) + 0.5) / F64(layout.sector_count()), 1e-9)
  expect point_at(layout, place, 2.0).distance_to(middle_of(layout, place).point()) < 1e-6

  // It doesn't jump between the two moves.
  expect point_at(layout, place, 1.0).distance_to(point_at(layout, place, 1.0001)) < 0.1
}

test "stacked, a track at the hub is half as long as one at the rim" {
  end = point_at(Layout {}, Place { surface: 0, track: 239, position: 599 }, 1.0)
  expect end.distance_to(Point { x: 0.0, y: 28.0 }) < 0.2
}
