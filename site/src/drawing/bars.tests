import ../rules/fill { Fill }
import ../rules/survey { Settings, survey_of }

test "each error is counted in the column that holds it, under its kind" {
  errors = Sectors.of(List.filled_by(15, i => Int(i) + 5) + [12, 28, 4799])
  survey = survey_of(Settings {}, errors)
  columns = columns_of(survey, errors, Stretch.new(7.0, 4000.0, 864_000))
  expect columns.map(it => (it.run.start, it.counts))
    == [(0, [0, 0, 5, 0]), (10, [0, 0, 10, 0]), (20, [0, 0, 0, 1])]
}

test "a bar with an eighth of the errors is half as tall, and its kinds are stacked" {
  column = Column { run: Run { start: 10, end: 20 }, counts: [0, 1, 0, 1] }
  paths = bars_of([column], Stretch.whole(100), 16).map(bar => bar.path)
  expect paths == ["", "M110 100V81.5H190V100Z", "", "M110 81.5V63H190V81.5Z"]
}

test "filled sectors are counted apart from their defect's errors, and drawn thinner" {
  survey =
    survey_of(Settings {}, Sectors.of([18, 21]), fills: [Fill { low: 18, high: 21, form: :round }])
  columns = columns_of(survey, survey.damaged, Stretch.new(0.0, 4000.0, 864_000))
  expect columns.map(it => (it.run.start, it.counts)) == [(10, [1, 0, 0, 1]), (20, [1, 0, 0, 1])]
  paths = bars_of(columns[..1], Stretch.whole(100), 16).map(bar => bar.path)
  expect paths == ["M130 100V81.5H170V100Z", "", "", "M110 81.5V63H190V81.5Z"]
}

test "the line is marked in zones from afar, and in tracks from close by" {
  zones = bands_of(Layout {}, Stretch.whole(864_000), 0)
  expect zones.map(band => band.start) == [0, 192_000, 364_800, 518_400, 652_800, 768_000]
  tracks = bands_of(Layout {}, Stretch.new(4200.0, 2400.0, 864_000), 0)
  expect tracks.map(it => ("{it.title} {it.detail}", it.left, it.width, it.is_shaded)) == [
    ("Track 0 surface 3", 0.0, 0.25, false),
    ("Track 1 surface 0", 0.25, 0.5, true),
    ("Track 1 surface 1", 0.75, 0.25, false),
  ]
}
