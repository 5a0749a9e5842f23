import ./helpers { SmallSector, at, is_near_by_slices, small, usual }

// Two lone errors, four sectors apart, and an arc of ten on the next surface.
fn three_defects() -> Sectors {
  var errors: List<Int> = [at(usual, 0, 5, 100), at(usual, 0, 5, 104)]
  for position in 100..110 { errors.push(at(usual, 1, 5, position)) }
  Sectors.of(errors)
}

test "defects come longest first, and margins that meet are counted once" {
  survey = survey_of(Settings {}, three_defects())
  summary = survey.defects.map(it => (it.shape.kind, it.surface, it.errors.size, it.spares))
  expect summary == [(:arc, 1, 10, 42), (:spot, 0, 1, 15), (:spot, 0, 1, 15)]
  expect survey.spare_count == 69 and survey.overlap() == 3
  expect survey.kind_at(at(usual, 1, 5, 109)) == :arc and survey.kind_at(0) is none
}

test "a gap of three joins errors that have three good sectors between them" {
  expect survey_of(Settings { gap: 3 }, three_defects()).defects.size == 2
}

test "a drive passes while its spares are just enough" {
  expect survey_of(Settings { spare_pool: 69 }, three_defects()).verdict() == :passes(0)
  expect survey_of(Settings { spare_pool: 68 }, three_defects()).verdict() == :too_few_spares(1)
}

test "a drive doesn't pass if some errors are beyond its last sector" {
  survey = survey_of(Settings {}, Sectors.of([863_999, 864_000]))
  expect survey.errors.numbers == [863_999] and survey.strays == 1
  expect survey.verdict() == :wrong_layout
}

test "unread lines hold back a pass, and change no other verdict" {
  for (spare_pool, verdict) in [(69, Verdict.incomplete_list), (68, :too_few_spares(1))] {
    expect survey_of(Settings { spare_pool }, three_defects(), unread_lines: 1).verdict() == verdict
  }

  expect survey_of(Settings {}, Sectors.of([864_000]), unread_lines: 1).verdict() == :wrong_layout
}

test "any numbers can be surveyed with any settings" (settings: Settings, numbers: List<Int>) {
  survey = survey_of(settings, Sectors.of(numbers))
  expect survey.overlap() >= 0 and survey.spare_count >= survey.errors.size()
  expect survey.errors.numbers.all(error => survey.kind_at(error) is not none)
}

test "errors before the first sector and after the last are strays, and belong to no defect" {
  survey = survey_of(Settings {}, Sectors.of([-1, 0, 1, 500, 864_000, 900_000]))
  expect survey.strays == 3 and survey.reported.size() == 6
  expect survey.reported.numbers.map(it => survey.owners.get(it) else -1) == [-1, 0, 0, 1, -1, -1]
}

// The claims take `reach` and `margin` on trust, so this goes by the settings' own numbers.
test "the sliders mean what they say" (
  a: SmallSector,
  b: SmallSector,
  gap: Gap,
  margin_tracks: MarginWidth,
  margin_sectors: MarginWidth,
) {
  survey =
    survey_of(Settings { layout: small, gap, margin_tracks, margin_sectors }, Sectors.of([a, b]))
  joining = Reach { tracks: gap + 1, sectors: gap + 1 }
  expect (survey.defects.size == 1)
    == (is_near_by_slices(a, b, joining) or is_near_by_slices(b, a, joining))
  margin = Reach { tracks: margin_tracks, sectors: margin_sectors }
  expect survey.spare_count == List
    .filled_by(480, sector => Int(sector))
    .count(sector => is_near_by_slices(a, sector, margin) or is_near_by_slices(b, sector, margin))
}

test "each defect is measured as it would be alone, and the longest comes first" (
  errors: List<SmallSector>,
  gap: Gap,
) {
  settings = Settings { layout: small, gap }
  defects = survey_of(settings, Sectors.of(errors.map(error => Int(error)))).defects
  for index, defect in defects {
    expect survey_of(settings, Sectors.of(defect.errors)).defects == [defect]
    if index > 0 {
      expect defects[index - 1].shape.length >= defect.shape.length - 0.001
    }
  }
}
