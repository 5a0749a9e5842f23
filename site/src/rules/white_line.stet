// Chooses the line that a defect is measured along, which is drawn in white when it's selected.
import ./block { block_axis }
import ./extent { Extent }
import ./geometry { Polar, radius_at, track_pitch }
import ./grouping { are_on }
import ./kind { slim_length, spot_length }
import ./layout { Layout }
import ./reach { Reach }
import ./sectors { Sectors }
import ./spine { Spine, circling_spine, has_kink, length_of, radial_spine }
import ./trail { longest_trail }

// A defect is thin if its mean width is under this many millimeters. On a wider one, a kink may be
// only a ragged edge, and the trail goes from corner to corner and not down the middle.
const thin_width = 2.0

// A trail goes only halfway round a closed loop, so one that's under this share of its defect's
// span has missed much of it.
const least_trail_share = 0.75

// The middle line suits a plain defect. Each of the others misleads it in some way, and comes with
// another line to try. A defect is the first of these that fits it.
type Build =
  // It's solid and straight, and the middle line hooks out to a corner at each end.
  | block(axis: List<Polar>)
  // It's a broad spot, whose middle line may hook too, and whose trail may wander.
  | patch(end_to_end: List<Polar>)
  // It branches or has several strands, and the middle line runs between them.
  | forked(trail: List<Polar>)
  // It's thin, and has arms that are too short to be seen as forks but pull the middle line aside.
  | kinked(trail: List<Polar>)
  | plain

// The line's angles count from the extent's origin.
pub fn white_line_of(
  layout: Layout,
  sectors: Sectors,
  reach: Reach,
  extent: Extent,
) -> List<Polar> {
  proved require are_on(layout, sectors.numbers)

  middle = middle_line_of(layout, reach, extent)
  is_ring = extent.sweep.size + bridged_turns(layout, reach, extent) > 1.0
  match take build_of(layout, sectors, reach, extent, middle, is_ring) {
    :block(axis) if length_of(axis) < length_of(middle.points) => axis
    :patch(line) if middle.is_forked or saves_a_step(line, middle, extent) => line
    :forked(trail) if is_thorough(trail, middle, extent, is_ring) => trail
    :kinked(trail)
      if saves_a_step(trail, middle, extent) and is_thorough(trail, middle, extent, is_ring) =>
        trail
    else => middle.points
  }
}

fn middle_line_of(layout: Layout, reach: Reach, extent: Extent) -> Spine {
  if extent.across > extent.along() {
    outer = radius_at(layout, F64(extent.outer_track))
    inner = radius_at(layout, F64(extent.inner_track + 1))
    gap_turns = bridged_turns(layout, reach, extent)
    radial_spine(extent.middles, inner, outer, extent.least_step(), gap_turns)
  } else {
    gap_depth = F64(reach.tracks + 1) * track_pitch(layout)
    circling_spine(
      extent.middles,
      extent.sweep.size,
      extent.along(),
      extent.least_step(),
      gap_depth,
    )
  }
}

// The widest angle that there can be between the middles of two neighbors.
fn bridged_turns(layout: Layout, reach: Reach, extent: Extent) -> F64 {
  F64(reach.sectors + 1) / F64(layout.sectors_on(extent.inner_track))
}

// A ring goes all round the spindle, and so can only be forked or plain.
fn build_of(
  layout: Layout,
  sectors: Sectors,
  reach: Reach,
  extent: Extent,
  middle: Spine,
  is_ring: Bool,
) -> Build {
  proved require are_on(layout, sectors.numbers)

  (area, span) = (extent.area, extent.span())
  if not is_ring
      and span >= spot_length
      and block_axis(extent.middles, area, span, extent.sector_size) is some(axis) {
    return :block(axis)
  }

  // A trail is slow to find, so it's only looked for where it may be needed.
  may_be_patch = not is_ring and is_broad(span, area)
  is_kinked =
    not is_ring and area < thin_width * length_of(middle.points) and has_kink(middle.points)
  if not (may_be_patch or middle.is_forked or is_kinked) { return :plain }
  trail = longest_trail(layout, sectors, reach, extent.order, extent.middles, extent.least_step())
  if may_be_patch and is_broad(length_of(trail), area) {
    :patch([trail[0], trail[trail.size - 1]])
  } else if middle.is_forked {
    :forked(trail)
  } else if is_kinked {
    :kinked(trail)
  } else {
    :plain
  }
}

// Whether a defect of this length and area would be a spot for its width alone.
fn is_broad(length: F64, area: F64) -> Bool { spot_length <= length < slim_length(area) }

// A line that's shorter by less than a step may only have cut the sectors' corners.
fn saves_a_step(line: [Polar], middle: Spine, extent: Extent) -> Bool {
  length_of(line) + extent.least_step() < length_of(middle.points)
}

// A ring is never shorter than its middle line. That line is no guide to other defects, since it
// zigzags between their arms.
fn is_thorough(trail: [Polar], middle: Spine, extent: Extent, is_ring: Bool) -> Bool {
  least = if is_ring { length_of(middle.points) } else { least_trail_share * extent.span() }
  length_of(trail) >= least
}
