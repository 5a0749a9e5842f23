type Few = Int where 1 <= it <= 4

test "the usual layout has the size and the corners that were worked out by hand" {
  layout = Layout {}
  expect layout.sector_count() == 4 * 40 * (1200 + 1080 + 960 + 840 + 720 + 600)
  expect layout.place_of(0) == Place { surface: 0, track: 0, position: 0 }
  expect layout.place_of(1200) == Place { surface: 1, track: 0, position: 0 }
  expect layout.place_of(4805) == Place { surface: 0, track: 1, position: 5 }
  expect layout.place_of(191_999) == Place { surface: 3, track: 39, position: 1199 }
  expect layout.place_of(193_080) == Place { surface: 1, track: 40, position: 0 }
  expect layout.place_of(863_999) == Place { surface: 3, track: 239, position: 599 }
  expect not layout.has_sector(864_000) and not layout.has_sector(-1)
}

test "numbers count up along each track, surface by surface" (
  surfaces: Few,
  width: Few,
  step: Few,
) {
  layout = Layout { surfaces, zones: 3, tracks_per_zone: width, inner_sectors: 32, zone_step: step }
  var sector = 0
  for track in 0..3 * width {
    for surface in 0..surfaces {
      for position in 0..32 + (2 - track / width) * step {
        place = Place { surface, track, position }
        expect layout.place_of(sector) == place and layout.sector_at(place) == sector
        sector += 1
      }
    }
  }

  expect layout.sector_count() == sector
}

test "the last sector of any layout is at the hub of the last surface" (layout: Layout) {
  expect layout.place_of(layout.sector_count() - 1) == Place {
    surface: layout.surfaces - 1,
    track: layout.track_count() - 1,
    position: layout.inner_sectors - 1,
  }
}
