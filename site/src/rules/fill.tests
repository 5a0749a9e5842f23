import ./geometry { Point, mix, place_under, turn_at }
import ./helpers { at, small, usual }

fn path_between(layout: Layout, a: Int, b: Int, form: FillForm) -> List<Int>? {
  fill = fill_between(a, b, form) else panic("the ends are different")
  fill.path(layout)?.numbers
}

fn numbers_from(first: Int, last: Int) -> List<Int> {
  List.filled_by(last - first + 1, i => first + i)
}

test "a fill is the same from either end, and needs two" {
  expect fill_between(9, 4, :round) == Fill { low: 4, high: 9, form: :round }
  expect fill_between(4, 9, :round) == Fill { low: 4, high: 9, form: :round }
  expect fill_between(4, 4, :round) is none and fill_between(-1, 4, :round) is none
}

test "toward the spindle, either form passes over a sector of each track" (form: FillForm) {
  expect path_between(usual, 163_500, 24_300, form) == List.filled_by(30, i => 24_300 + 4800 * i)
}

test "a round fill goes the short way, over the zero angle" {
  expect path_between(usual, 49_249, 50_350, :round)
    == numbers_from(49_200, 49_249) + numbers_from(50_350, 50_399)
}

test "half a turn goes clockwise from the lower number, even into another zone" {
  expect path_between(usual, 24_900, 24_300, :round) == numbers_from(24_300, 24_900)

  // The middles of position 1 of 96 and position 16 of 32 are opposite.
  layout = Layout { ..small, zone_step: 64 }
  expect path_between(layout, at(layout, 0, 2, 1), at(layout, 0, 3, 16), :round)
    == numbers_from(at(layout, 0, 2, 1), at(layout, 0, 2, 25))
      + numbers_from(at(layout, 0, 3, 8), at(layout, 0, 3, 16))
  expect path_between(layout, at(layout, 0, 2, 49), at(layout, 0, 3, 0), :round)
    == numbers_from(at(layout, 0, 2, 49), at(layout, 0, 2, 73))
      + [at(layout, 0, 3, 0)]
      + numbers_from(at(layout, 0, 3, 24), at(layout, 0, 3, 31))
}

// The middle of track 0 is 45.946 mm out, so a chord of 128.39° just touches the hub.
test "a straight fill may come close to the hub, but not cross it" {
  expect path_between(usual, 0, 427, :straight)?.any(it => usual.place_of(it).track == 239) == true
  expect path_between(usual, 0, 428, :straight) is none
  expect path_between(usual, 24_300, 24_900, :straight) is none
}

// A point on the line from middle to middle, which is straight across the platter, or else changes
// evenly in radius and angle, the short way round. This model knows nothing of crossings.
fn point_on(layout: Layout, fill: Fill, share: F64) -> Polar {
  from = middle_of(layout, layout.place_of(fill.low))
  to = middle_of(layout, layout.place_of(fill.high))
  if fill.form == :straight { return from.point().toward(to.point(), share).polar() }
  ahead = (to.turn - from.turn).floor_mod(1.0)
  turn = if ahead > 0.5 + 1e-12 { ahead - 1.0 } else { ahead }
  Polar { radius: mix(from.radius, to.radius, share), turn: from.turn + turn * share }
}

// The sectors that are within a fiftieth of a sector of a point.
fn sectors_at(layout: Layout, surface: Int, spot: Polar) -> List<Int> {
  pitch = geometry.track_pitch(layout)
  [(-1.0, -1.0), (-1.0, 1.0), (1.0, -1.0), (1.0, 1.0)].filter_map(((across, along)) => {
    radius = spot.radius + across * pitch / 50.0
    turn = spot.turn + along / F64(50 * layout.sectors_on(track_at(layout, radius)))
    layout.sector_at(try place_under(layout, surface, Polar { radius, turn }))
  })
}

fn expect_path_of_model(layout: Layout, fill: Fill, steps: Int) {
  spots = List.filled_by(steps + 1, i => point_on(layout, fill, F64(i) / F64(steps)))
  nearest = spots.map(spot => spot.radius).min() else 0.0
  if nearest.is_near(hub_radius, 1e-4) { return }
  expect (fill.path(layout) is none) == (nearest < hub_radius)
  path = Set.of(fill.path(layout)?.numbers else return)
  var grazed = Set<Int>()
  for spot in spots {
    nearby = sectors_at(layout, layout.place_of(fill.low).surface, spot)
    expect nearby.any(sector => path.has(sector))
    for sector in nearby { grazed.add(sector) }
  }

  for sector in path { expect grazed.has(sector) }
}

type Few = Int where 1 <= it <= 12

test "a path has each sector that its line goes through, and none that it misses" (
  tracks_per_zone: Few,
  zone_step: Few,
  ends: (u16, u16),
  form: FillForm,
) {
  set_time_limit(120s)
  layout = Layout { surfaces: 1, zones: 3, tracks_per_zone, inner_sectors: 32, zone_step }
  total = layout.sector_count()
  fill = fill_between(Int(ends.0) * 37 % total, Int(ends.1) * 41 % total, form) else return
  expect_path_of_model(layout, fill, 4000)
}

test "long paths on the usual layout follow their lines through the zones" (form: FillForm) {
  set_time_limit(120s)
  (from, to) = each(((3, 1100), (200, 40)), ((30, 200), (45, 1050)), ((100, 5), (100, 300)))
  fill = Fill { low: at(usual, 2, from.0, from.1), high: at(usual, 2, to.0, to.1), form }
  expect_path_of_model(usual, fill, 30_000)
}

test "the zero angle plays no part in a path, even one that goes through corners" (
  shift: u16,
  form: FillForm,
) {
  turned = Int(shift) % 1200
  expected = path_between(usual, at(usual, 0, 2, 0), at(usual, 0, 22, 20), form) else []
  path = path_between(usual, at(usual, 0, 2, turned), at(usual, 0, 22, (turned + 20) % 1200), form)
  expect path == expected.map(it => it - it % 1200 + (it + turned) % 1200).sorted()
}
