import ./clockwise { turn_from }
import ./geometry { turn_at }
import ./layout { Layout, Place }

// The smallest angle that holds a defect, in turns. It may go on past 1, over the zero angle.
pub data Sweep { start: F64, size: F64 }

// The allowance is for rounding, and is far smaller than any sector.
pub fn Sweep.crosses_zero(self) -> Bool { @start + @size > 1.0 + 1e-9 or @is_whole_turn() }

pub fn Sweep.is_whole_turn(self) -> Bool { @size >= 1.0 }

// `origin` is the first of the places in their clockwise order.
pub fn sweep_of(layout: Layout, origin: Place, places: [Place]) -> Sweep {
  size = places.map(place => turn_from(layout, origin, place, 2)).max() else 1.0
  if size >= 1.0 { return Sweep { start: 0.0, size: 1.0 } }
  Sweep { start: turn_at(layout, origin, 0.0), size }
}
