// The kinds and lengths of broad defects, whether they're solid or only partly spoiled.
import random
import ./geometry { Point, Polar }
import ./helpers { usual }
import ./reach { Reach }
import ./sectors { Sectors }
import ./shape { measure }
import ./shape_helpers {
  Rectangle, any_reach, any_slant, drawn, expect_same_when_turned, shape_of, usual_reach,
}

test "a round patch is a spot though only some of its sectors are bad" {
  // Every third sector of every other track, over 4.2 mm by 4.4 mm.
  errors = List.filled_by(20 * 7, i => 4800 * 2 * (i / 7) + 3 * (i % 7))
  expect shape_of(errors).kind == :spot
}

test "a square patch that's a little askew is no longer than from corner to corner" {
  // Its sides are 10 mm, and it leans by 2.5 mm.
  errors = List.filled_by(92, row => {
    y = -35.0 - F64(row) * 0.108
    left = F64(row) * 0.027 - 5.0
    drawn([Point { x: left, y }, Point { x: left + 10.0, y }])
  })

  expect 10.0 <= shape_of(errors.flat_map(row => row)).length <= 16.3
}

// The errors in a rectangle that lies at any slant, about 33 mm from the spindle. They're on a grid
// whose steps are within reach, so the patch holds together with as few as one bad sector in 64.
fn sparse_patch(edit rng: random.Rng, length: F64, width: F64, reach: Reach) -> Sectors {
  (center, slant) = (Polar { radius: 33.0, turn: rng.float() }, 0.25 + rng.float())
  (track_step, sector_step) = (1 + rng.below(reach.tracks), 1 + rng.below(reach.sectors))
  Sectors.of(Rectangle { center, slant, length, width }.sectors(track_step, sector_step))
}

test "a patch's outline decides whether it's a spot, however thinly it's spoiled" (seed: u32) {
  var rng = random.new(seed)
  steps = 1 + rng.below(8)
  (reach, length) = (Reach { tracks: steps, sectors: steps }, 8.0 + 4.0 * rng.float())
  squat = sparse_patch(edit rng, length, length * (0.7 + 0.3 * rng.float()), reach)
  expect measure(usual, squat, reach).kind == :spot

  // A slim one would fall to pieces on a wide grid, but mustn't be widened by a long reach.
  slim = sparse_patch(edit rng, length, length * (0.05 + 0.15 * rng.float()), Reach {
    tracks: 2,
    sectors: 1,
  })

  expect measure(usual, slim, Reach { tracks: max(steps, 2), sectors: max(steps, 2) }).kind != :spot
}

test "a spot is about as long as its long side, and no longer than its diagonal" (seed: u32) {
  var rng = random.new(seed)
  (reach, length) = (usual_reach, 4.0 + 8.0 * rng.float())
  width = length * (0.5 + 0.5 * rng.float())

  // The grid may stop a step short of each end, and a way across it isn't quite straight.
  measured = measure(usual, sparse_patch(edit rng, length, width, reach), reach).length
  expect length - 1.5 <= measured <= 1.05 * length.hypot(width) + 0.5
}

fn expect_rectangle_measured(edit rng: random.Rng, width: F64, slimness: F64) {
  (reach, length) = (any_reach(edit rng), width * slimness)
  loop {
    center = Polar { radius: 20.0 + 26.0 * rng.float(), turn: rng.float() }
    rectangle = Rectangle { center, slant: any_slant(edit rng, center), length, width }
    if not rectangle.is_on_the_tracks() { continue }
    errors = rectangle.sectors()
    shape = measure(usual, Sectors.of(errors), reach)
    expect if slimness <= 3.5 { shape.kind == :spot } else { shape.kind != :spot }
    expect length - 1.0 <= shape.length <= length.hypot(width) + 1.0
    return expect_same_when_turned(usual, errors, reach, rng.below(120), 120)
  }
}

// The narrowest and those at the limits are the likeliest to go wrong.
test "any solid rectangle is of the right kind, and between its long side and its diagonal" (
  seed: u32,
) {
  set_time_limit(120s)
  var rng = random.new(seed)
  width = if rng.chance(0.4) { 2.0 } else { 2.0 + 4.0 * rng.float() * rng.float() }
  slimness = [3.5, 4.5, 1.0 + 2.5 * rng.float(), 4.5 + 2.0 * rng.float()][rng.below(4)]
  expect_rectangle_measured(edit rng, width, slimness)
}

test "the largest solid rectangles are of the right kind, and between long side and diagonal" {
  set_time_limit(120s)
  (width, slimness) = each((22.0, 1.0), (20.0, 1.8), (14.0, 3.5), (12.0, 4.5))
  var rng = random.new(each(1..=2))
  expect_rectangle_measured(edit rng, width, slimness)
}
