// Follows a line over a surface from sector to sector. Floating point says only where the line
// crosses from track to track. The steps go by whole numbers, so rounding can't leave a hole.
import ./layout { Layout, Place }

// Angles are rounded to this many ticks for each sector of the first track.
const ticks_per_sector = 1 << 20

// The line comes onto `track` from the one beside it, `turn` clockwise from where it began.
pub data Crossing { track: Int, turn: F64 }

// The sectors from the middle of one place to another, in order. One may come twice.
pub fn walk(layout: Layout, from: Place, crossings: [Crossing], to: Place) -> List<Int> {
  whole_turn = layout.sectors_on(from.track) * ticks_per_sector
  start = from.position * ticks_per_sector + ticks_per_sector / 2
  var sectors = List<Int>(), place = from
  for crossing in crossings {
    ticks = (crossing.turn * F64(whole_turn)).round().to_int() else panic("an angle is a number")
    tick = (start + ticks).floor_mod(whole_turn)
    go_along(layout, place, tick * layout.sectors_on(place.track) / whole_turn, edit sectors)
    position = tick * layout.sectors_on(crossing.track) / whole_turn
    place = Place { surface: from.surface, track: crossing.track, position }
  }

  go_along(layout, place, to.position, edit sectors)
  sectors
}

// Adds the sectors from a place to another position on its track, the short way round. Half a turn
// goes clockwise.
fn go_along(layout: Layout, from: Place, to: Int, edit sectors: List<Int>) {
  lap = layout.lap(from.surface, from.track)
  step = if 2 * (to - from.position).floor_mod(lap.size()) <= lap.size() { 1 } else { -1 }
  var position = from.position
  sectors.push(lap.start + position)
  while position != to {
    position = (position + step).floor_mod(lap.size())
    sectors.push(lap.start + position)
  }
}
