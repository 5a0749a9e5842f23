import ./helpers { SmallSector, small }
import ./sectors { Sectors }
import ./survey { MarginWidth, Settings, survey_of }

test "the spares that are shown are those that the fill then adds" (
  lines: List<(SmallSector, SmallSector, FillForm)>,
  margin: MarginWidth,
) {
  settings = Settings { layout: small, margin_tracks: margin, margin_sectors: margin }
  errors = Sectors.of(lines.map(it => Int(it.0)) + lines.map(it => Int(it.1)))
  var before = survey_of(settings, errors)
  for (from, to, form) in lines[..min(lines.size, 10)] {
    :fits(fill, more_spares) = propose(before, from, to, form) else continue
    after = survey_of(settings, errors, fills: before.fills + [fill])
    expect after.misfit_count() == 0 and after.spare_count == before.spare_count + more_spares
    expect before.spares.runs.all(
      run => after.spares.has(run.start) and after.spares.has(run.end - 1)
    )
    expect propose(after, to, from, form) == :repeated
    before = after
  }
}

test "the 100th fill is the last, and a repeat is still called one" {
  errors = Sectors.of(List.filled_by(102, i => Int(i)))
  fills = List.filled_by(100, i => Fill { low: 0, high: i + 1, form: :round })
  expect propose(survey_of(Settings {}, errors, fills: fills[..99]), 0, 101, :round) is :fits(_, 0)
  full = survey_of(Settings {}, errors, fills: fills)
  expect propose(full, 0, 101, :round) == :list_is_full and propose(full, 0, 7, :round) == :repeated
}

test "a fill that would take a list past 50,000 sectors is refused" {
  errors = Sectors.of(List.filled_by(49_971, i => 300_000 + i) + [24_300, 163_500])
  expect propose(survey_of(Settings {}, errors), 24_300, 163_500, :straight) == :misfit(:too_many)
}
