import random
import ./damage { sectors_along }
import ./fill { FillForm, fill_between }
import ./geometry { Point }
import ./helpers { SmallSector, across, at, down, faint, small }
import ./runs { Run }
import ./survey { Gap, MarginWidth, Settings, Survey, survey_of }

fn surveyed(errors: [Int], fills: [Fill], settings: Settings = Settings {}) -> Survey {
  survey_of(settings, Sectors.of(errors), fills: fills)
}

// The counts of defects, bad sectors, filled sectors and spares.
fn figures(survey: Survey) -> (Int, Int, Int, Int) {
  (survey.defects.size, survey.errors.size(), survey.filling.filled.size, survey.spare_count)
}

test "a fill makes one scratch of five spots, at any gap" {
  survey = surveyed(faint, [down])
  expect figures(surveyed(faint, [])) == (5, 5, 0, 75) and figures(survey) == (1, 5, 25, 160)
  defect = survey.defects[0]
  expect defect.shape.kind == :scratch and defect.shape.length.is_near(3.25, 1e-6)
  expect defect.errors == faint and defect.filled_count() == 25
  expect survey.spares_within(Run { start: 29_100, end: 33_901 }) == 20
  tight = Settings { gap: 0, margin_tracks: 0, margin_sectors: 0 }
  expect figures(surveyed(faint, [down], tight)) == (1, 5, 25, 30)
}

test "a fill from end to end of a faint scratch leaves none of it in use" (seed: u32) {
  whole = sectors_along(Layout {}, 0, [Point { x: 14.0, y: -43.0 }, Point { x: -0.4, y: -23.8 }])
  (first, last) = (whole[0], whole[whole.size - 1])
  var rng = random.new(seed)
  errors = whole.filter(_ => rng.chance(0.3)) + [first, last]
  survey = surveyed(errors, [Fill { low: first, high: last, form: :straight }])
  expect survey.defects.size == 1 and survey.defects[0].shape.kind == :scratch
  expect survey.defects[0].shape.length.is_near(24.0, 0.5)
  expect whole.all(sector => survey.spares.has(sector))
}

test "a sector where two fills cross is filled once, and by either" {
  errors = faint + [77_080, 77_120]
  expect figures(surveyed(errors, [down, across])) == (1, 7, 63, 280)
  expect figures(surveyed(errors, [across])) == (6, 7, 39, 210)
  expect surveyed(errors, [across]).filling.filled.has(77_100)
}

test "a fill that doesn't fit fills nothing, and has its reason" {
  fills = [24_900, 25_500, 864_000].map(high => Fill { low: 24_300, high, form: :straight })
  survey = surveyed([24_300, 24_900, 25_500, 864_000], fills)
  expect survey.filling.misfits
    == [some(:leaves_the_tracks), some(:two_surfaces), some(:off_the_drive)]
  expect figures(survey) == (3, 3, 0, 45)
}

fn misfits_beside(extra: Int, first: Int, fills: [Fill]) -> List<Misfit?> {
  errors = faint + [77_080, 77_120] + List.filled_by(extra, i => first + i)
  filling_of(Layout {}, Sectors.of(errors), fills).misfits
}

// The seven errors and both fills make 70 sectors, of which `down` fills 25 and `across` 39. Errors
// from 900,000 on have no place, but they're in the list.
test "fills take up the 50,000 in the order made, and one that's too large leaves room" {
  first = each(300_000, 900_000)
  expect misfits_beside(49_930, first, [down, across]) == [none, none]
  expect misfits_beside(49_931, first, [down, across]) == [none, some(:too_many)]
  expect misfits_beside(49_931, first, [across, down]) == [none, some(:too_many)]
  expect misfits_beside(49_968, first, [across, down]) == [some(:too_many), none]
}

test "a fill that doesn't fit holds back a pass, and changes no other verdict" {
  (errors, three) = (Sectors.of(faint), Layout { surfaces: 3 })
  expect surveyed(faint, [down], Settings { layout: three }).verdict() == :unfit_fills
  expect surveyed(faint, [down], Settings { layout: three, spare_pool: 74 }).verdict()
    == :too_few_spares(1)
  expect surveyed(faint + [900_000], [down], Settings { layout: three }).verdict() == :wrong_layout
  expect survey_of(Settings { layout: three }, errors, 1, [down]).verdict() == :incomplete_list
}

test "filled sectors give the defects and spares that errors would, and stay good" (
  lines: List<(SmallSector, SmallSector, FillForm)>,
  gap: Gap,
  margin: MarginWidth,
) {
  settings = Settings { layout: small, gap, margin_tracks: margin, margin_sectors: margin }
  fills = lines.filter_map(((a, b, form)) => fill_between(a, b, form))
  errors = fills.map(fill => fill.low) + fills.map(fill => fill.high)
  survey = surveyed(errors, fills, settings)
  var passed = List<Int>()
  for index, fill in fills {
    path = if fill.is_on_one_surface(small) { fill.path(small) } else { none }
    expect (survey.filling.misfits[index] is none) == (path is not none)
    passed.extend(path?.numbers else continue)
    expect survey.owners[fill.low] == survey.owners[fill.high]
  }

  as_errors = surveyed(errors + passed, [], settings)
  expect survey.errors == Sectors.of(errors) and survey.spares == as_errors.spares
  expect Sectors.of(survey.filling.filled.keys())
    == Sectors.of(passed.filter(it => not errors.has(it)))
  expect survey.defects.map(it => (it.sectors, it.shape, it.spares))
    == as_errors.defects.map(it => (it.errors, it.shape, it.spares))
}

test "a fill that fits joins its ends with no gap, on any layout" (
  layout: Layout,
  ends: (u32, u32),
  form: FillForm,
) {
  set_time_limit(120s)
  (a, b) = (
    layout.place_of(Int(ends.0) * 7919 % layout.sector_count()),
    layout.place_of(Int(ends.1) * 104_729 % layout.sector_count()),
  )
  fill =
    fill_between(layout.sector_at(a), at(layout, a.surface, b.track, b.position), form) else return
  survey = surveyed([fill.low, fill.high], [fill], Settings { layout, gap: 0 })
  expect survey.misfit_count() == 0 or form == :straight
  if survey.misfit_count() == 0 { expect survey.defects.size == 1 }
}
