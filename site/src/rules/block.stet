// Finds the long axis of a defect that's a straight, solid block. Slices cut across a block's ends
// at a slant, so its middle line hooks out to a corner at each, and is longer than the block is.
import ./geometry { Point, Polar }

// A block fills at least this share of a frame round it. No round patch does.
const least_fill = 0.8

// A frame is tried at this many slants in a quarter turn.
const slants = 90

// A line that's drawn with a corner every this many millimeters looks straight.
const spacing = 1.0

// Slices do well enough for a defect that's fewer than this many sectors wide.
const least_width = 4.0

// Gives none for any other defect. `area` is its footprint, `span` is about how far it reaches, and
// `sector` is the size of its largest sector.
pub fn block_axis(middles: [Polar], area: F64, span: F64, sector: F64) -> List<Polar>? {
  if area < least_width * sector * span { return none }
  points = middles.map(middle => middle.point())
  frames = List.filled_by(slants, i => frame_round(points, F64(i) / F64(4 * slants), sector))
  tightest = try frames.min_by(it => it.length * it.width)
  if area < least_fill * tightest.length * tightest.width { return none }
  tightest.axis()
}

// A rectangle, whose `heading` is a step of one millimeter along its length.
data Frame { center: Point, heading: Point, length: F64, width: F64 }

// The frame goes half a sector past the outermost points.
fn frame_round(points: [Point], slant: F64, sector: F64) -> Frame {
  one = Polar { radius: 1.0, turn: slant }.point()
  other = Point { x: -one.y, y: one.x }
  ((a, one_size), (b, other_size)) = (extent_along(points, one), extent_along(points, other))
  Frame {
    center: Point { x: a * one.x + b * other.x, y: a * one.y + b * other.y },
    heading: if one_size >= other_size { one } else { other },
    length: max(one_size, other_size) + sector,
    width: min(one_size, other_size) + sector,
  }
}

// Where the middle of the points' spread is in a direction, and how far they spread.
fn extent_along(points: [Point], heading: Point) -> (F64, F64) {
  var low = F64.infinity(), high = -F64.infinity()
  for point in points {
    distance = point.x * heading.x + point.y * heading.y
    (low, high) = (min(low, distance), max(high, distance))
  }

  ((low + high) / 2.0, high - low)
}

// Angles go on past the zero angle, without a jump.
fn Frame.axis(self) -> List<Polar> {
  (steps, middle_turn) = ((@length / spacing).ceil().to_int_clamped(1, 1000), @center.polar().turn)
  List.filled_by(steps + 1, i => {
    along = (F64(i) / F64(steps) - 0.5) * @length
    spot = Point { x: @center.x + along * @heading.x, y: @center.y + along * @heading.y }.polar()
    Polar { ..spot, turn: spot.turn - (spot.turn - middle_turn).round() }
  })
}
