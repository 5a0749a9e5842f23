// The finer things on a platter: the edges of its sectors, and the line that a defect is measured
// by.
import math { tau }
import ../rules/fill { Fill }
import ../rules/geometry { Point, Polar, mix, radius_at, shortest_sector, track_at, track_pitch }
import ../rules/layout { Layout }
import ./paths { arc_path, coordinates, line_path }

// Lines are left out if they'd be closer than this, in millimeters of the picture at its first
// size.
const finest_spacing = 1.0

fn shows_tracks(layout: Layout, scale: F64) -> Bool {
  track_pitch(layout) * scale >= finest_spacing
}

// Whether every sector is large enough to be seen at its true size.
pub fn shows_sectors(layout: Layout, scale: F64) -> Bool {
  shows_tracks(layout, scale) and shortest_sector(layout) * scale >= finest_spacing
}

// The edges of the tracks and sectors that are within `reach` of `center`.
pub fn grid_path(layout: Layout, center: Polar, reach: F64, scale: F64) -> Text {
  if not shows_tracks(layout, scale) { return "" }
  half = if reach < center.radius { (reach / center.radius).asin() / tau } else { 0.5 }
  (from, to) = (center.turn - half, center.turn + half)
  first = track_at(layout, center.radius + reach)
  last = track_at(layout, center.radius - reach)
  var path = ""
  for track in first..=last + 1 { path.add(arc_path(radius_at(layout, F64(track)), from, to)) }
  for zone in layout.zone_of(first)..=layout.zone_of(last) {
    path.add(sector_edges(layout, zone, from, to, scale))
  }

  path
}

// All the tracks of a zone have their sectors' edges at the same angles.
fn sector_edges(layout: Layout, zone: Int, from: F64, to: F64, scale: F64) -> Text {
  sectors = F64(layout.sectors_in_zone_track(zone))
  outer = radius_at(layout, F64(zone * layout.tracks_per_zone))
  inner = radius_at(layout, F64((zone + 1) * layout.tracks_per_zone))
  if tau * inner / sectors * scale < finest_spacing { return "" }
  var path = ""
  for position in (from * sectors).ceil().to_int_clamped()..(to * sectors).ceil().to_int_clamped() {
    turn = F64(position) / sectors
    path.add("M{coordinates(Polar { radius: outer, turn }.point())}")
    path.add("L{coordinates(Polar { radius: inner, turn }.point())}")
  }

  path
}

// Each step bends round the spindle, as it does when it's measured.
pub fn spine_path(spine: [Polar]) -> Text {
  var points = List<Point>()
  for i, to in spine {
    from = spine[max(i - 1, 0)]
    pieces = ((to.turn - from.turn).abs() * 720.0).ceil().to_int_clamped(1, 720)
    for piece in 1..=pieces {
      share = F64(piece) / F64(pieces)
      points.push(
        Polar {
          radius: mix(from.radius, to.radius, share),
          turn: mix(from.turn, to.turn, share),
        }.point()
      )
    }
  }

  line_path(points)
}

// The line that a fill follows, whether or not that stays on the tracks.
pub fn fill_path(layout: Layout, fill: Fill) -> Text {
  (from, to) = fill.ends(layout)
  match fill.form {
    :straight => line_path([from.point(), to.point()])
    :round => spine_path([from, to])
  }
}

// A point that's `distance` past the start of a spine, where a label hides none of the defect.
pub fn beyond_start(spine: [Polar], distance: F64) -> Point {
  (start, further) = (spine[0].point(), spine[min(2, spine.size - 1)].point())
  start.toward(further, -distance / max(start.distance_to(further), 0.001))
}

test "the grid has the edges of each track and sector, once there's room for them" {
  layout = Layout { zones: 2, tracks_per_zone: 3, inner_sectors: 32, zone_step: 16 }
  whole = grid_path(layout, Polar { radius: 0.0, turn: 0.0 }, 60.0, 1.0)
  expect whole.bytes.count(c => c == 'M') == 7 + 48 + 32
  expect whole.contains("M0 -46L0 -33") and whole.contains("M0 -33L0 -20")
  expect grid_path(Layout {}, Polar { radius: 0.0, turn: 0.0 }, 60.0, 1.0) == ""
}

test "a spine is drawn through its points, and its label goes past its start" {
  spine = [Polar { radius: 30.0, turn: 0.25 }, Polar { radius: 40.0, turn: 0.25 }]
  expect spine_path(spine) == "M30 0L40 0" and beyond_start(spine, 2.0).x.is_near(28.0, 1e-9)
}
