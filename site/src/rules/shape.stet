// Measures a group of errors, and says what kind of defect it is.
import math { tau }
import ./geometry { Polar, middle_of, radius_at, track_pitch, turn_at }
import ./layout { Layout, Place }

// A defect that's shorter than this many millimeters is a spot.
pub const spot_length = 2.0

// So is one that's less than this many times as long as it's wide.
pub const spot_slimness = 4.0

// An arc goes at least this many times as far along the tracks as across them.
pub const arc_slimness = 10.0

// The line that's measured has a corner about every this many millimeters.
const slice_length = 2.0

pub table Kind | label: Str | singular: Str | plural: Str {
  scratch      | "Scratch"  | "scratch"     | "scratches"
  arc          | "Arc"      | "arc"         | "arcs"
  spot         | "Spot"     | "spot"        | "spots"
}

// The smallest angle that holds a defect, in turns. It may go on past 1, over the zero angle.
pub data Sweep { start: F64, size: F64 }

// `spine` is a line down the middle of the defect from end to end, and `length` is its length.
pub data Shape {
  kind: Kind,
  length: F64,
  outer_track: Int,
  inner_track: Int,
  sweep: Sweep,
  spine: List<Polar>,
}

// The allowance is for rounding, and is far smaller than any sector.
pub fn Sweep.crosses_zero(self) -> Bool { @start + @size > 1.0 + 1e-9 or @is_whole_turn() }

pub fn Sweep.is_whole_turn(self) -> Bool { @size >= 1.0 }

pub fn measure(layout: Layout, places: [Place]) -> Shape {
  tracks = places.map(place => place.track)
  outer_track = tracks.min() else panic("a defect has at least one error")
  inner_track = tracks.max() else outer_track
  sweep = sweep_of(layout, places)
  middles = places.map(place => middle_of(layout, place)).map(middle => unwrapped(middle, sweep))
  (outer, inner) = (radius_at(layout, F64(outer_track)), radius_at(layout, F64(inner_track + 1)))
  across = outer - inner
  along = sweep.size * tau * mean(middles.map(middle => middle.radius))
  spine = if across > along {
    radial_spine(middles, inner, outer)
  } else {
    circling_spine(middles, sweep, along)
  }

  length = length_of(spine)
  is_compact = length * length < spot_slimness * area_of(layout, places)
  kind =
    kind_of(places.size == 1 or length < spot_length or is_compact, along >= arc_slimness * across)
  Shape { kind, length, outer_track, inner_track, sweep, spine }
}

table kind_of(is_small_or_round: Bool, follows_tracks: Bool) -> Kind {
  true  | _     => :spot
  false | true  => :arc
  false | false => :scratch
}

// The defect lies in what's left of the circle once its widest gap is taken out.
fn sweep_of(layout: Layout, places: [Place]) -> Sweep {
  spans = places
    .map(place => (turn_at(layout, place, 0.0), turn_at(layout, place, 1.0)))
    .sorted_by(span => span.0)

  var start = 0.0, widest_gap = 0.0
  var reached = (spans.map(span => span.1).max() else 1.0) - 1.0
  for (from, to) in spans {
    if from - reached > widest_gap { (start, widest_gap) = (from, from - reached) }
    reached = max(reached, to)
  }

  Sweep { start, size: 1.0 - widest_gap }
}

// Counts on past a whole turn, so that angles rise steadily from one end of the sweep to the other.
fn unwrapped(middle: Polar, sweep: Sweep) -> Polar {
  if middle.turn < sweep.start { Polar { ..middle, turn: middle.turn + 1.0 } } else { middle }
}

fn radial_spine(middles: [Polar], inner: F64, outer: F64) -> List<Polar> {
  marks = middles.map(middle => Mark { main: middle.radius, side: middle.turn })
  middle_line(marks, inner, outer, outer - inner)
    .map(it => Polar { radius: it.main, turn: it.side })
}

fn circling_spine(middles: [Polar], sweep: Sweep, along: F64) -> List<Polar> {
  marks = middles.map(middle => Mark { main: middle.turn, side: middle.radius })
  line = middle_line(marks, sweep.start, sweep.start + sweep.size, along)
  line.map(it => Polar { radius: it.side, turn: it.main })
}

// An error's two coordinates: the one in which the defect mostly runs, and the other.
data Mark { main: F64, side: F64 }

// Cuts the marks into slices between `from` and `to`, and joins the slices' centers.
fn middle_line(marks: [Mark], from: F64, to: F64, length: F64) -> List<Mark> {
  count = (length / slice_length).ceil().to_int_clamped(1, 1000)
  var slices = List.filled(count, List<Mark>())
  for mark in marks {
    share = (mark.main - from) / (to - from)
    slices[(share * F64(count)).floor().to_int_clamped(0, count - 1)].push(mark)
  }

  mains = marks.map(mark => mark.main)
  var line: List<Mark> = [Mark { main: from, side: side_at(marks, mains.min() else from) }]
  for slice in slices {
    if not slice.is_empty() { line.push(center_of(slice)) }
  }

  line.push(Mark { main: to, side: side_at(marks, mains.max() else to) })
  line
}

fn side_at(marks: [Mark], main: F64) -> F64 {
  center_of(marks.filter(mark => mark.main == main)).side
}

fn center_of(marks: [Mark]) -> Mark {
  Mark { main: mean(marks.map(mark => mark.main)), side: mean(marks.map(mark => mark.side)) }
}

fn mean(numbers: [F64]) -> F64 { math.sum(numbers) / F64(numbers.size) }

// Each step bends round the spindle, so a track's length comes out exactly.
fn length_of(spine: [Polar]) -> F64 {
  var length = 0.0
  for i in 1..spine.size {
    (a, b) = (spine[i - 1], spine[i])
    length += (b.radius - a.radius).hypot((b.turn - a.turn) * tau * (a.radius + b.radius) / 2.0)
  }

  length
}

fn area_of(layout: Layout, places: [Place]) -> F64 {
  track_pitch(layout) * math.sum_of(places, place => {
    tau * middle_of(layout, place).radius / F64(layout.sectors_on(place.track))
  })
}
