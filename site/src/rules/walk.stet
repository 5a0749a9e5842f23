// Follows a line over a surface from sector to sector. Floating point says only where the line
// crosses from track to track. The steps go by whole numbers, so rounding can't leave a hole.
import ./grouping { are_neighbors, are_on, is_clean_cut }
import ./layout { Layout, Place }
import ./reach { Reach, is_near, overlaps }

// Angles are rounded to this many ticks for each sector of the first track.
const ticks_per_sector = 1 << 20

// The line comes onto `track` from the one beside it, `turn` clockwise from where it began.
pub data Crossing { track: Int, turn: F64 }

// What joins errors when the gap is 0.
pub const touching = Reach { tracks: 1, sectors: 1 }

// Whether the crossings lead from one track to another, a track at a time.
pub spec fn is_route(layout: Layout, from: Int, crossings: [Crossing], to: Int) -> Bool {
  track_after(from, crossings, crossings.size) == to and every i in 0..crossings.size {
    0 <= crossings[i].track < layout.track_count()
      and (crossings[i].track - track_after(from, crossings, i)).abs() == 1
  }
}

pub spec fn track_after(from: Int, crossings: [Crossing], count: Int) -> Int {
  if count == 0 { from } else { crossings[count - 1].track }
}

pub spec fn is_unbroken(layout: Layout, sectors: [Int]) -> Bool {
  are_on(layout, sectors)
    and every i in 1..sectors.size { are_neighbors(layout, sectors[i - 1], sectors[i], touching) }
}

// The sectors from the middle of one place to another, in order. One may come twice.
pub fn walk(layout: Layout, from: Place, crossings: [Crossing], to: Place) -> List<Int> {
  proved require layout.has_place(from) and layout.has_place(to) and from.surface == to.surface
  proved require is_route(layout, from.track, crossings, to.track)
  claim result.first() == layout.sector_at(from) and result.last() == layout.sector_at(to)
  claim is_unbroken(layout, result)

  whole_turn = layout.sectors_on(from.track) * ticks_per_sector
  start = from.position * ticks_per_sector + ticks_per_sector / 2
  var sectors = List<Int>(), place = from
  for at, crossing in crossings {
    invariant place.track == track_after(from.track, crossings, at)
    invariant is_unbroken(layout, sectors) and leads_to(layout, sectors, place)

    ticks = (crossing.turn * F64(whole_turn)).round().to_int() else panic("an angle is a number")
    tick = (start + ticks).floor_mod(whole_turn)
    (exit, position) = positions_at(
      tick,
      whole_turn,
      layout.sectors_on(place.track),
      layout.sectors_on(crossing.track),
    )
    go_along(layout, place, exit, edit sectors)
    place = Place { surface: from.surface, track: crossing.track, position }
  }

  go_along(layout, place, to.position, edit sectors)
  sectors
}

// The sectors at one angle on two tracks, which hold `here` and `there` sectors.
fn positions_at(tick: Int, whole_turn: Int, here: Int, there: Int) -> (Int, Int) {
  proved require 0 <= tick < whole_turn and here > 0 and there > 0
  claim 0 <= result.0 < here and 0 <= result.1 < there
  claim overlaps(result.0 - 1, result.0 + 2, here, result.1, there)

  (ours, theirs) = (tick * here / whole_turn, tick * there / whole_turn)
  proof begins_before_end(tick, whole_turn, ours, here, theirs, there)
  (ours, theirs)
}

// Of two sectors that hold one angle, the first begins before the second ends.
proof fn begins_before_end(tick: Int, whole_turn: Int, a: Int, here: Int, b: Int, there: Int) {
  require whole_turn > 0 and here > 0 and there > 0
  require a * whole_turn <= tick * here and tick * there < (b + 1) * whole_turn
  claim a * there < (b + 1) * here
}

spec fn leads_to(layout: Layout, sectors: [Int], place: Place) -> Bool {
  if sectors.last() is some(last) { is_near(layout, layout.place_of(last), place, touching) }
}

// Adds the sectors from a place to another position on its track, the short way round. Half a turn
// goes clockwise.
fn go_along(layout: Layout, from: Place, to: Int, edit sectors: List<Int>) {
  proved require layout.has_place(from) and 0 <= to < layout.sectors_on(from.track)
  proved require is_unbroken(layout, sectors) and leads_to(layout, sectors, from)
  claim is_unbroken(layout, sectors)
  claim sectors.first() == ((old sectors).first() else layout.sector_at(from))
  claim sectors.last() is some(last) and layout.place_of(last) == Place { ..from, position: to }

  lap = layout.lap(from.surface, from.track)
  step = if 2 * (to - from.position).floor_mod(lap.size()) <= lap.size() { 1 } else { -1 }
  var position = from.position
  sectors.push(lap.start + position)
  while position != to {
    invariant 0 <= position < lap.size() and sectors.last() == lap.start + position

    proof next_touches(layout, Place { ..from, position }, step)
    position = (position + step).floor_mod(lap.size())
    sectors.push(lap.start + position)
  }
}

proof fn next_touches(layout: Layout, place: Place, step: Int) {
  require layout.has_place(place) and step.abs() == 1

  spec size = layout.sectors_on(place.track)
  spec next = (place.position + step).floor_mod(size)
  claim is_near(layout, place, Place { ..place, position: next }, touching)

  prove next == place.position + step
    or next == place.position + step - size
    or next == place.position + step + size
}

// No cut goes through a walk without parting two sectors that touch.
pub proof fn holds_together(layout: Layout, sectors: [Int], among: [Int], side: [Int], count: Int) {
  require is_unbroken(layout, sectors)
    and are_on(layout, among)
    and is_clean_cut(layout, among, touching, side)
  require every sector in sectors { among.has(sector) }
  require 0 <= count <= sectors.size
  claim every i in 0..count { side.has(sectors[i]) == side.has(sectors[0]) }
  decreases count

  if count > 0 { holds_together(layout, sectors, among, side, count - 1) }
}
