import ./survey { Settings, survey_of }

// Sectors 0 and 1,199 meet at the top of surface 0, and 1,200 is under them on surface 1.
fn sample() -> Survey { survey_of(Settings {}, Sectors.of([0, 1199, 1200])) }

fn selected(pick: Pick) -> List<Int> { selection_of(sample(), pick).sectors(sample()).numbers }

test "a bad sector selects its defect, and a range only the errors that are in it" {
  expect selected(:sector(1199)) == [0, 1199] and selected(:sector(5)) == []
  expect selected(:range(Run { start: 1, end: 1201 })) == [1199, 1200]
}

test "a pick from a larger layout is cut short or dropped" {
  expect selection_of(sample(), :sector(864_000)) == :nothing
  expect selection_of(sample(), :range(Run { start: 864_000, end: 864_009 })) == :nothing
  expect selection_of(sample(), :range(Run { start: 7, end: 864_009 }))
    == :range(Run { start: 7, end: 864_000 })
}

test "a pick snaps to the nearest error that's close enough" {
  expect snap_on_line(sample().errors, 1190, 10) == 1199
  expect snap_on_line(sample().errors, 1190, 8) == 1190

  off_the_rim = Point { x: -0.3, y: -46.5 }
  expect snap_on_platter(Layout {}, sample().errors, 0, off_the_rim, 1.0) == 1199
  expect snap_on_platter(Layout {}, sample().errors, 1, off_the_rim, 1.0) == 1200
  expect snap_on_platter(Layout {}, sample().errors, 2, off_the_rim, 1.0) is none
  expect snap_on_platter(Layout {}, sample().errors, 0, Point { x: 45.95, y: 0.1 }, 1.0) == 300
}
