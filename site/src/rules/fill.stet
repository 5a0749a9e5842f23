// A line that a technician draws between two bad sectors, and the sectors that it passes over.
import json { Json }
import math { tau }
import ./geometry { Polar, hub_radius, middle_of, radius_at, track_at }
import ./layout { Layout, Place }
import ./sectors { Sectors }
import ./walk { Crossing, walk }

pub const max_fills = 100

pub table FillForm | label: Str {
  straight         | "Straight"
  round            | "Round"
}

// The lower number always comes first, so a fill is the same from either end.
pub data Fill { low: Int, high: Int, form: FillForm } where 0 <= low < high

pub Fill is Json

// Gives none unless these are two different sectors' numbers.
pub fn fill_between(a: Int, b: Int, form: FillForm) -> Fill? {
  (low, high) = (min(a, b), max(a, b))
  if 0 <= low < high { Fill { low, high, form } } else { none }
}

pub fn Fill.is_on_one_surface(self, layout: Layout) -> Bool {
  layout.has_sector(@high) and layout.place_of(@low).surface == layout.place_of(@high).surface
}

// The middles of its ends. The second's angle counts on from the first's, even over the zero angle.
pub fn Fill.ends(self, layout: Layout) -> (Polar, Polar) {
  (from, to) = (layout.place_of(@low), layout.place_of(@high))
  start = middle_of(layout, from)
  (start, Polar { ..middle_of(layout, to), turn: start.turn + short_turn(layout, from, to) })
}

// The sectors that it passes over, with its ends, or none if it leaves the tracks.
pub fn Fill.path(self, layout: Layout) -> Sectors? {
  require @is_on_one_surface(layout)

  // On one surface, the lower number is never further in.
  (from, to) = (layout.place_of(@low), layout.place_of(@high))
  crossings = match @form {
    :straight => try straight_crossings(layout, from, to)
    :round => round_crossings(layout, from, to)
  }

  Sectors.of(walk(layout, from, crossings, to))
}

// How far it is clockwise from one middle to the other, the short way round. This goes by whole
// numbers, so that exactly half a turn is always clockwise.
fn short_turn(layout: Layout, from: Place, to: Place) -> F64 {
  (here, there) = (layout.sectors_on(from.track), layout.sectors_on(to.track))
  half = here * there
  ahead = ((2 * to.position + 1) * here - (2 * from.position + 1) * there).floor_mod(2 * half)
  F64(if ahead > half { ahead - 2 * half } else { ahead }) / F64(2 * half)
}

fn round_crossings(layout: Layout, from: Place, to: Place) -> List<Crossing> {
  (turn, count) = (short_turn(layout, from, to), to.track - from.track)
  List.filled_by(count, i => Crossing {
    track: from.track + i + 1,
    turn: turn * (F64(i) + 0.5) / F64(count),
  })
}

// A straight line goes inward until it's nearest to the spindle, and outward if it goes on past
// there. `start` and `start + length` are how far its ends are past that point.
fn straight_crossings(layout: Layout, from: Place, to: Place) -> List<Crossing>? {
  (outer, inner) = (middle_of(layout, from).radius, middle_of(layout, to).radius)
  angle = short_turn(layout, from, to) * tau
  length = (inner * angle.cos() - outer).hypot(inner * angle.sin())
  nearest = outer * inner * angle.sin().abs() / length
  start = outer * (inner * angle.cos() - outer) / length
  turns_back = start + length > 0.0
  if turns_back and nearest < hub_radius { return none }

  deepest = if turns_back { max(track_at(layout, nearest), to.track) } else { to.track }
  var crossings = List<Crossing>()
  for track in from.track + 1..=deepest {
    past = -half_chord(radius_at(layout, F64(track)), nearest)
    crossings.push(Crossing { track, turn: turn_along(start, past, nearest, angle) })
  }

  for track in reverse to.track..deepest {
    past = half_chord(radius_at(layout, F64(track + 1)), nearest)
    crossings.push(Crossing { track, turn: turn_along(start, past, nearest, angle) })
  }

  crossings
}

// A line that only touches a circle may seem by rounding to miss it.
fn half_chord(radius: F64, nearest: F64) -> F64 {
  max(radius * radius - nearest * nearest, 0.0).sqrt()
}

// The angle between two points of a straight line, which goes the same way round as `direction`.
fn turn_along(from: F64, to: F64, nearest: F64, direction: F64) -> F64 {
  turn = (to.atan2(nearest) - from.atan2(nearest)) / tau
  if direction < 0.0 { -turn } else { turn }
}
