import ./geometry { Polar, turn_at }
import ./layout { Layout, Place }

// The smallest angle that holds a defect, in turns. It may go on past 1, over the zero angle.
pub data Sweep { start: F64, size: F64 }

// The allowance is for rounding, and is far smaller than any sector.
pub fn Sweep.crosses_zero(self) -> Bool { @start + @size > 1.0 + 1e-9 or @is_whole_turn() }

pub fn Sweep.is_whole_turn(self) -> Bool { @size >= 1.0 }

// The defect lies in what's left of the circle once its widest gap is taken out.
pub fn sweep_of(layout: Layout, places: [Place]) -> Sweep {
  spans = places
    .map(place => (turn_at(layout, place, 0.0), turn_at(layout, place, 1.0)))
    .sorted_by(span => span.0)

  var start = 0.0, widest_gap = 0.0
  var reached = (spans.map(span => span.1).max() else 1.0) - 1.0
  for (from, to) in spans {
    if from - reached > widest_gap { (start, widest_gap) = (from, from - reached) }
    reached = max(reached, to)
  }

  Sweep { start, size: 1.0 - widest_gap }
}

// Counts on past a whole turn, so that angles rise steadily from one end of the sweep to the other.
pub fn Sweep.unwrap(self, spot: Polar) -> Polar {
  if spot.turn < @start { Polar { ..spot, turn: spot.turn + 1.0 } } else { spot }
}
