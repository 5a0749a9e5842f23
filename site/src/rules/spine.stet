// Draws a line down the middle of a defect, by cutting it into slices and joining their centers.
import math { tau }
import ./geometry { Polar }

// The line has a corner about every this many millimeters, or every `least_step` if that's longer.
const slice_length = 2.0

// A slice has a branch in it if it's three times as deep as most, and this many millimeters more.
// No round or tapering patch has one.
const branch_depth = 1.0

// A corner is a kink if cutting it would save more than this many millimeters.
const kink_detour = 0.1

// A defect is forked if it has a branch, which the line passes by, or if a slice has several
// strands, which the line runs between.
pub data Spine { points: List<Polar>, is_forked: Bool }

// For a defect that runs mostly from the rim toward the hub. Its strands are more than `gap_turns`
// apart.
pub fn radial_spine(
  middles: [Polar],
  inner: F64,
  outer: F64,
  least_step: F64,
  gap_turns: F64,
) -> Spine {
  marks = middles.map(middle => Mark { main: middle.radius, side: middle.turn })
  slices = slices_of(marks, inner, outer, outer - inner, least_step)
  trunk = without_branches(slices, branch_depth / (tau * outer))
  Spine {
    points: middle_line(trunk, inner, outer).map(it => Polar { radius: it.main, turn: it.side }),
    is_forked: trunk.size < slices.size or widest_split_of(slices) > gap_turns,
  }
}

// For one that runs mostly round the spindle, from angle 0 for `turns`, which is `along`
// millimeters. Its strands are more than `gap_depth` millimeters apart.
pub fn circling_spine(
  middles: [Polar],
  turns: F64,
  along: F64,
  least_step: F64,
  gap_depth: F64,
) -> Spine {
  marks = middles.map(middle => Mark { main: middle.turn, side: middle.radius })
  slices = slices_of(marks, 0.0, turns, along, least_step)
  trunk = without_branches(slices, branch_depth)
  Spine {
    points: middle_line(trunk, 0.0, turns).map(it => Polar { radius: it.side, turn: it.main }),
    is_forked: trunk.size < slices.size or widest_split_of(slices) > gap_depth,
  }
}

// A sector's two coordinates: the one in which the defect mostly runs, and the other.
data Mark { main: F64, side: F64 }

fn slices_of(marks: [Mark], from: F64, to: F64, length: F64, least_step: F64) -> List<List<Mark>> {
  count = (length / max(slice_length, least_step)).ceil().to_int_clamped(1, 1000)
  var slices = List.filled(count, List<Mark>())
  for mark in marks {
    share = (mark.main - from) / (to - from)
    slices[(share * F64(count)).floor().to_int_clamped(0, count - 1)].push(mark)
  }

  slices.retain(slice => not slice.is_empty())
  slices
}

fn without_branches(slices: [List<Mark>], allowance: F64) -> List<List<Mark>> {
  usual = slices.map(slice => depth_of(slice)).sorted_by(depth => depth)[slices.size / 2]
  slices.filter(slice => depth_of(slice) <= 3.0 * usual + allowance)
}

fn depth_of(slice: [Mark]) -> F64 {
  sides = slice.map(mark => mark.side)
  (sides.max() else 0.0) - (sides.min() else 0.0)
}

fn middle_line(slices: [List<Mark>], from: F64, to: F64) -> List<Mark> {
  (first, last) = (slices[0], slices[slices.size - 1])
  start = first.map(mark => mark.main).min() else from
  end = last.map(mark => mark.main).max() else to
  var line: List<Mark> = [Mark { main: from, side: side_at(first, start) }]
  for slice in slices { line.push(center_of(slice)) }
  line.push(Mark { main: to, side: side_at(last, end) })
  line
}

fn widest_split_of(slices: [List<Mark>]) -> F64 {
  slices.map(slice => split_of(slice)).max() else 0.0
}

fn split_of(slice: [Mark]) -> F64 {
  sides = slice.map(mark => mark.side).sorted_by(side => side)
  List.filled_by(sides.size - 1, i => sides[i + 1] - sides[i]).max() else 0.0
}

fn side_at(marks: [Mark], main: F64) -> F64 {
  center_of(marks.filter(mark => mark.main == main)).side
}

fn center_of(marks: [Mark]) -> Mark {
  Mark { main: mean(marks.map(mark => mark.main)), side: mean(marks.map(mark => mark.side)) }
}

pub fn mean(numbers: [F64]) -> F64 { math.sum(numbers) / F64(numbers.size) }

// Each step bends round the spindle, so a track's length comes out exactly.
pub fn length_of(line: [Polar]) -> F64 {
  var length = 0.0
  for i in 1..line.size {
    (a, b) = (line[i - 1], line[i])
    length += (b.radius - a.radius).hypot((b.turn - a.turn) * tau * (a.radius + b.radius) / 2.0)
  }

  length
}

pub fn has_kink(line: [Polar]) -> Bool {
  for i in 2..line.size {
    detour = length_of(line[i - 2..=i]) - length_of([line[i - 2], line[i]])
    if detour > kink_detour { return true }
  }

  false
}
