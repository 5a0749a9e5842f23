// A line that a technician draws between two bad sectors, and the sectors that it passes over.
import json { Json }
import math { tau }
import ./geometry { Polar, hub_radius, middle_of, radius_at, track_at }
import ./grouping { are_on, is_clean_cut }
import ./layout { Layout, Place, numbers_go_inward }
import ./sectors { Sectors }
import ./walk { Crossing, holds_together, is_route, touching, walk }

pub const max_fills = 100

pub table FillForm | label: Str {
  straight         | "Straight"
  round            | "Round"
}

// The lower number always comes first, so a fill is the same from either end.
pub data Fill { low: Int, high: Int, form: FillForm } where 0 <= low < high

pub Fill is Json

// Gives none unless these are two different sectors' numbers.
pub fn fill_between(a: Int, b: Int, form: FillForm) -> Fill? {
  claim (result is none) == (a == b or a < 0 or b < 0)
  claim if result is some(fill) {
    fill.form == form and ((fill.low, fill.high) == (a, b) or (fill.low, fill.high) == (b, a))
  }

  (low, high) = (min(a, b), max(a, b))
  if 0 <= low < high { Fill { low, high, form } } else { none }
}

pub fn Fill.is_on_one_surface(self, layout: Layout) -> Bool {
  layout.has_sector(@high) and layout.place_of(@low).surface == layout.place_of(@high).surface
}

// The middles of its ends. The second's angle counts on from the first's, even over the zero angle.
pub fn Fill.ends(self, layout: Layout) -> (Polar, Polar) {
  (from, to) = (layout.place_of(@low), layout.place_of(@high))
  start = middle_of(layout, from)
  (start, Polar { ..middle_of(layout, to), turn: start.turn + short_turn(layout, from, to) })
}

// The sectors that it passes over, with its ends, or none if it leaves the tracks.
pub fn Fill.path(self, layout: Layout) -> Sectors? {
  require @is_on_one_surface(layout)
  claim if result is some(path) { @is_joined_by(layout, path.numbers) }

  (from, to) = (layout.place_of(@low), layout.place_of(@high))
  proof numbers_go_inward(layout, from, to)
  crossings = match @form {
    :straight => try straight_crossings(layout, from, to)
    :round => round_crossings(layout, from, to)
  }

  sectors = walk(layout, from, crossings, to)
  spec walked = sectors
  path = Sectors.of(sectors)
  prove walked[0] == @low and every sector in path.numbers { walked.has(sector) }
  prove every side: List<Int> {
    if is_clean_cut(layout, path.numbers, touching, side) {
      every sector in path.numbers { side.has(sector) == side.has(@low) }
    }
  } by {
    if is_clean_cut(layout, path.numbers, touching, side) {
      holds_together(layout, walked, path.numbers, side, walked.size)
    }
  }

  path
}

// The path has both ends, and can't be cut in two without parting sectors that touch.
pub spec fn Fill.is_joined_by(self, layout: Layout, path: [Int]) -> Bool {
  are_on(layout, path) and path.has(@low) and path.has(@high) and every side: List<Int> {
    if is_clean_cut(layout, path, touching, side) {
      every sector in path { side.has(sector) == side.has(@low) }
    }
  }
}

// How far it is clockwise from one middle to the other, the short way round. This goes by whole
// numbers, so that exactly half a turn is always clockwise.
fn short_turn(layout: Layout, from: Place, to: Place) -> F64 {
  (here, there) = (layout.sectors_on(from.track), layout.sectors_on(to.track))
  half = here * there
  ahead = ((2 * to.position + 1) * here - (2 * from.position + 1) * there).floor_mod(2 * half)
  F64(if ahead > half { ahead - 2 * half } else { ahead }) / F64(2 * half)
}

fn round_crossings(layout: Layout, from: Place, to: Place) -> List<Crossing> {
  proved require 0 <= from.track <= to.track < layout.track_count()
  claim is_route(layout, from.track, result, to.track)

  (turn, count) = (short_turn(layout, from, to), to.track - from.track)
  List.filled_by(count, i => Crossing {
    track: from.track + i + 1,
    turn: turn * (F64(i) + 0.5) / F64(count),
  })
}

// A straight line comes within `nearest` of the spindle, and begins `start` past that point.
data Chord { nearest: F64, start: F64, is_clockwise: Bool }

// The line goes inward until it's nearest to the spindle, and outward if it goes on past there.
fn straight_crossings(layout: Layout, from: Place, to: Place) -> List<Crossing>? {
  proved require 0 <= from.track <= to.track < layout.track_count()
  claim if result is some(route) { is_route(layout, from.track, route, to.track) }

  (outer, inner) = (middle_of(layout, from).radius, middle_of(layout, to).radius)
  angle = short_turn(layout, from, to) * tau
  (outward, sideways) = (inner * angle.cos() - outer, inner * angle.sin().abs())
  length = outward.hypot(sideways)
  chord = Chord {
    nearest: outer * sideways / length,
    start: outer * outward / length,
    is_clockwise: angle >= 0.0,
  }

  turns_back = chord.start + length > 0.0
  if turns_back and chord.nearest < hub_radius { return none }
  deepest = if turns_back { max(track_at(layout, chord.nearest), to.track) } else { to.track }
  chord.crossings(layout, from.track, deepest, to.track)
}

fn Chord.crossings(self, layout: Layout, first: Int, deepest: Int, last: Int) -> List<Crossing> {
  proved require 0 <= first <= last <= deepest < layout.track_count()
  claim is_route(layout, first, result, last)

  var crossings = List<Crossing>()
  for track in first..deepest {
    // So far they lead to `track`, on the way in and on the way out alike.
    invariant is_route(layout, first, crossings, track)

    crossings.push(Crossing { track: track + 1, turn: @turn_to(-@half_within(layout, track)) })
  }

  for track in reverse last..deepest {
    invariant is_route(layout, first, crossings, track)

    crossings.push(Crossing { track, turn: @turn_to(@half_within(layout, track)) })
  }

  crossings
}

// Half the length of the line that's within a track's inner edge. One that only touches that edge
// may seem by rounding to miss it.
fn Chord.half_within(self, layout: Layout, track: Int) -> F64 {
  radius = radius_at(layout, F64(track + 1))
  max(radius * radius - @nearest * @nearest, 0.0).sqrt()
}

// How far it is clockwise from the line's start to the point that's this far past its nearest.
fn Chord.turn_to(self, past: F64) -> F64 {
  turn = (past.atan2(@nearest) - @start.atan2(@nearest)) / tau
  if @is_clockwise { turn } else { -turn }
}
