// SVG paths for what's on a platter, in millimeters from the spindle.
import ../rules/geometry { Point, Polar, mix, radius_at, turn_at }
import ../rules/layout { Layout }
import ../rules/runs { Run, RunSet }
import ../rules/sectors { Sectors }
import ../rules/survey { Survey }
import ./ink { Ink, ink_at }

// What's drawn in one ink.
pub data Marks { key ink: Ink, path: Text }

pub fn coordinates(point: Point) -> Text { "{point.x.round_to(4)} {point.y.round_to(4)}" }

pub fn line_path(points: [Point]) -> Text { "M{points.map(point => coordinates(point)).join("L")}" }

// One arc of a path can't close a circle, so this goes a quarter turn at most at a time.
pub fn arc_path(radius: F64, from: F64, to: F64) -> Text {
  var path = "M{coordinates(Polar { radius, turn: from }.point())}"
  pieces = ((to - from) * 4.0).ceil().to_int_clamped(1, 8)
  for piece in 1..=pieces {
    end = Polar { radius, turn: mix(from, to, F64(piece) / F64(pieces)) }.point()
    path.add("A{radius.round_to(4)} {radius.round_to(4)} 0 0 1 {coordinates(end)}")
  }

  path
}

// A line down the middle of those of the sectors that are on one surface. Drawn as wide as a track,
// it covers just those sectors.
pub fn runs_path(layout: Layout, surface: Int, runs: [Run]) -> Text {
  var path = ""
  for run in runs {
    var start = run.start
    while start < run.end {
      place = layout.place_of(start)
      count = min(run.end - start, layout.sectors_on(place.track) - place.position)
      if place.surface == surface {
        radius = radius_at(layout, F64(place.track) + 0.5)
        path.add(arc_path(radius, turn_at(layout, place, 0.0), turn_at(layout, place, F64(count))))
      }

      start += count
    }
  }

  path
}

fn sectors_path(layout: Layout, surface: Int, sectors: [Int]) -> Text {
  runs_path(layout, surface, RunSet.of_sectors(sectors).runs)
}

// Gives each surface a layer for each ink, in which to draw these bad and filled sectors.
pub fn marks_by_surface(survey: Survey, sectors: Sectors) -> List<List<Marks>> {
  layout = survey.settings.layout
  layers = layers_of(survey, sectors)
  List.filled_by(layout.surfaces, surface => {
    Ink.all.map(ink => Marks {
      ink,
      path: sectors_path(layout, surface, layers[surface][Int(ink)]),
    })
  })
}

// Each sector is in the layer of its own surface and ink, and nothing else is in any.
fn layers_of(survey: Survey, sectors: Sectors) -> List<List<List<Int>>> {
  claim are_layers_of(survey, sectors.numbers, result)

  var layers = List.filled(survey.settings.layout.surfaces, Ink.all.map(_ => List<Int>()))
  for at, sector in sectors.numbers {
    invariant are_layers_of(survey, sectors.numbers[..at], layers)

    defect = survey.defects[survey.owners[sector]]
    ink = ink_at(survey, sector) else panic("a sector that has a defect has an ink")
    prove survey.settings.layout.place_of(sector).surface == defect.surface
    layers[defect.surface][Int(ink)].push(sector)
  }

  layers
}

spec fn are_layers_of(survey: Survey, sectors: [Int], layers: [List<List<Int>>]) -> Bool {
  layout = survey.settings.layout
  layers.size == layout.surfaces and every surface in 0..layout.surfaces {
    layers[surface].size == Ink.all.size and every ink: Ink {
      every sector: Int {
        layers[surface][Int(ink)].has(sector)
          == (sectors.has(sector)
            and ink_at(survey, sector) == ink
            and layout.place_of(sector).surface == surface)
      }
    }
  }
}

test "a run that goes on to the next surface is drawn on each, up to the zero angle" {
  runs = [Run { start: 900, end: 1500 }]
  expect runs_path(Layout {}, 0, runs) == "M-45.9458 0A45.9458 45.9458 0 0 1 0 -45.9458"
  expect runs_path(Layout {}, 1, runs) == "M0 -45.9458A45.9458 45.9458 0 0 1 45.9458 0"
  expect runs_path(Layout {}, 2, runs) == ""
}
