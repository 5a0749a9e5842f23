// Measures a defect, and says what kind it is.
import ./extent { extent_of }
import ./geometry { Polar, turn_at }
import ./grouping { are_on }
import ./kind { Kind, arc_slimness, kind_of, slim_length, spot_length }
import ./layout { Layout }
import ./reach { Reach }
import ./sectors { Sectors }
import ./spine { length_of }
import ./sweep { Sweep }
import ./white_line { white_line_of }

// `spine` is the defect's white line, and `length` is that line's length.
pub data Shape {
  kind: Kind,
  length: F64,
  outer_track: Int,
  inner_track: Int,
  sweep: Sweep,
  spine: List<Polar>,
}

// `sectors` has the defect's bad and filled sectors, and `reach` is the one that joined them.
pub fn measure(layout: Layout, sectors: Sectors, reach: Reach) -> Shape {
  proved require are_on(layout, sectors.numbers)

  extent = extent_of(layout, sectors, reach)
  line = white_line_of(layout, sectors, reach, extent)
  length = length_of(line)
  is_spot = sectors.size() == 1 or length < max(spot_length, slim_length(extent.area))
  along = max(extent.sweep.size, turns_of(line)) * extent.full_turn
  origin_turn = turn_at(layout, extent.origin, 0.0)
  Shape {
    kind: kind_of(is_spot, along >= arc_slimness * extent.across),
    length,
    outer_track: extent.outer_track,
    inner_track: extent.inner_track,
    sweep: extent.sweep,
    spine: line.map(point => Polar { ..point, turn: point.turn + origin_turn }),
  }
}

// A sweep stops at one turn, and a spiral's line goes on.
fn turns_of(line: [Polar]) -> F64 {
  turns = line.map(point => point.turn)
  (turns.max() else 0.0) - (turns.min() else 0.0)
}
