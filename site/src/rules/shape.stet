// Measures a group of errors, and says what kind of defect it is.
import math { tau }
import ./block { block_axis }
import ./clockwise { clockwise_order, turn_from }
import ./footprint { footprint_of }
import ./geometry { Polar, middle_of, radius_at, track_pitch, turn_at }
import ./grouping { are_on }
import ./layout { Layout, Place }
import ./reach { Reach }
import ./sectors { Sectors }
import ./spine { circling_spine, has_kink, length_of, mean, radial_spine }
import ./sweep { Sweep, sweep_of }
import ./trail { longest_trail }

// A defect that's shorter than this many millimeters is a spot.
pub const spot_length = 2.0

// So is one that's less than this many times as long as it's wide.
pub const spot_slimness = 4.0

// An arc goes at least this many times as far along the tracks as across them.
pub const arc_slimness = 10.0

pub table Kind | label: Str | singular: Str | plural: Str {
  scratch      | "Scratch"  | "scratch"     | "scratches"
  arc          | "Arc"      | "arc"         | "arcs"
  spot         | "Spot"     | "spot"        | "spots"
}

// `spine` is a line down the middle of the defect from end to end, and `length` is its length.
pub data Shape {
  kind: Kind,
  length: F64,
  outer_track: Int,
  inner_track: Int,
  sweep: Sweep,
  spine: List<Polar>,
}

// `reach` is the one that joined these errors.
pub fn measure(layout: Layout, errors: Sectors, reach: Reach) -> Shape {
  proved require are_on(layout, errors.numbers)

  numbered = errors.numbers.map(error => layout.place_of(error))
  order = clockwise_order(layout, numbered)
  places = order.map(index => numbered[index])
  origin = places.first() else panic("a defect has at least one error")
  tracks = places.map(place => place.track)
  (outer_track, inner_track) = (tracks.min() else origin.track, tracks.max() else origin.track)
  sweep = sweep_of(layout, origin, places)

  // Until the spine is put in its place at the end, angles count from the defect's own origin.
  middles = places.map(place => Polar {
    radius: radius_at(layout, F64(place.track) + 0.5),
    turn: turn_from(layout, origin, place, 1).floor_mod(1.0),
  })

  (outer, inner) = (radius_at(layout, F64(outer_track)), radius_at(layout, F64(inner_track + 1)))
  across = outer - inner
  full_turn = tau * mean(middles.map(middle => middle.radius))
  along = sweep.size * full_turn
  span = max(across, along)
  widest_turn = F64(reach.sectors + 1) / F64(layout.sectors_on(inner_track))
  widest_depth = F64(reach.tracks + 1) * track_pitch(layout)
  least_step = least_step_of(layout, places)
  (middle, widest_gap) = if across > along {
    (radial_spine(middles, inner, outer, least_step), widest_turn)
  } else {
    (circling_spine(middles, sweep.size, along, least_step), widest_depth)
  }

  // Anything shorter than this is too wide for a scratch or an arc.
  area = if places.size == 1 { 0.0 } else { footprint_of(layout, places, reach) }
  compact_length = (spot_slimness * area).sqrt()
  is_ring = sweep.size + widest_turn > 1.0
  is_forked = middle.has_branch or middle.widest_split > widest_gap
  is_broad = not is_ring and spot_length <= span < compact_length
  var line = middle.points

  // Arms that are too short to be seen as forks still pull a thin defect's middle line aside.
  is_pulled = not is_ring and area < spot_length * length_of(line) and has_kink(line)
  may_be_block = not is_ring and spot_length <= span
  if may_be_block and block_axis(middles, area, span, least_step / 2.0) is some(axis) {
    if length_of(axis) < length_of(line) { line = axis }
  } else if is_forked or is_broad or is_pulled {
    trail = longest_trail(layout, errors, reach, order, middles, least_step)
    if is_broad and spot_length <= length_of(trail) < compact_length {
      // A patch's middle line may hook out to a corner at each end, and its trail may wander.
      direct: List<Polar> = [trail[0], trail[trail.size - 1]]
      if is_forked or length_of(direct) + least_step < length_of(line) { line = direct }
    } else if is_forked or (is_pulled and length_of(trail) + least_step < length_of(line)) {
      if is_thorough(trail, line, span, is_ring) { line = trail }
    }
  }

  length = length_of(line)
  is_spot = places.size == 1 or length < max(spot_length, compact_length)
  follows_tracks = max(sweep.size, turns_of(line)) * full_turn >= arc_slimness * across
  kind = kind_of(is_spot, follows_tracks)
  spine = line.map(point => Polar { ..point, turn: point.turn + turn_at(layout, origin, 0.0) })
  Shape { kind, length, outer_track, inner_track, sweep, spine }
}

// A line whose corners were closer than two sectors would zigzag from one sector to the next.
fn least_step_of(layout: Layout, places: [Place]) -> F64 {
  2.0 * max(track_pitch(layout), places.map(place => sector_length(layout, place)).max() else 0.0)
}

// A trail goes only halfway round a closed loop, so one that's far shorter than the defect's `span`
// has missed much of it. A ring round the spindle is never shorter than its middle line, but that
// line is no guide to other forked defects, since it zigzags between their arms.
fn is_thorough(trail: [Polar], middle: [Polar], span: F64, is_ring: Bool) -> Bool {
  length_of(trail) >= if is_ring { length_of(middle) } else { 0.75 * span }
}

// A sweep stops at one turn, and a spiral's line goes on.
fn turns_of(line: [Polar]) -> F64 {
  turns = line.map(point => point.turn)
  (turns.max() else 0.0) - (turns.min() else 0.0)
}

table kind_of(is_small_or_round: Bool, follows_tracks: Bool) -> Kind {
  true  | _     => :spot
  false | true  => :arc
  false | false => :scratch
}

fn sector_length(layout: Layout, place: Place) -> F64 {
  tau * middle_of(layout, place).radius / F64(layout.sectors_on(place.track))
}
