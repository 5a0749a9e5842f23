// What a person has picked, and which sectors that selects. Both pictures draw the same answer.
import ./geometry { Point, middle_of, place_under, track_at }
import ./layout { Layout }
import ./runs { Run }
import ./sectors { Sectors }
import ./survey { Survey }

// A pick names sectors and not defects, so it still makes sense when the errors are regrouped.
pub type Pick = nothing | sector(Int) | range(Run)

// A bad or filled sector brings its whole defect, which is given by its index.
pub type Selection =
  | nothing
  | good_sector(sector: Int)
  | defect(index: Int, sector: Int)
  | range(Run)

// A selection is on the drive, never calls a bad or filled sector good, and names the right defect.
pub spec fn Selection.is_of(self, survey: Survey) -> Bool {
  match self {
    :nothing => true
    :good_sector(sector) => survey.settings.layout.has_sector(sector)
      and not survey.reported.numbers.has(sector)
      and not survey.filling.filled.has(sector)
    :defect(index, sector) =>
      0 <= index < survey.defects.size and survey.defects[index].sectors.has(sector)
    :range(run) => run.end <= survey.settings.layout.sector_count()
  }
}

pub fn selection_of(survey: Survey, pick: Pick) -> Selection {
  spec layout = survey.settings.layout
  claim result.is_of(survey)
  claim match pick {
    :nothing => result == :nothing
    :sector(sector) => if layout.has_sector(sector) {
      result.cursor() == sector
    } else {
      result == :nothing
    }
    :range(picked) => if result is :range(run) {
      every sector: Int {
        run.has(sector) == (picked.has(sector) and layout.has_sector(sector))
      }
    } else {
      result == :nothing and not layout.has_sector(picked.start)
    }
  }

  total = survey.settings.layout.sector_count()
  match pick {
    :sector(sector) if survey.owners.get(sector) is some(index) => :defect(index, sector)
    :sector(sector) if 0 <= sector < total => :good_sector(sector)
    :range(run) if run.start < total => :range(Run { start: run.start, end: min(run.end, total) })
    else => :nothing
  }
}

// The bad and filled sectors that are selected.
pub fn Selection.sectors(self, survey: Survey) -> Sectors {
  claim if @is_of(survey) {
    every sector: Int {
      result.numbers.has(sector)
        == (survey.damaged.numbers.has(sector) and match self {
          :defect(_, picked) => survey.owners.get(sector) == survey.owners.get(picked)
          :range(run) => run.has(sector)
          :nothing | :good_sector(_) => false
        })
    }
  }

  match self {
    :defect(index, _) => Sectors.of(survey.defects[index].sectors)
    :range(run) => survey.damaged.within(run)
    :nothing | :good_sector(_) => Sectors.of([])
  }
}

// The indexes of the defects that have any of these sectors.
pub fn defects_met(survey: Survey, sectors: Sectors) -> Set<Int> {
  claim every index: Int {
    result.has(index)
      == (0 <= index < survey.defects.size
        and any sector in sectors.numbers { survey.defects[index].sectors.has(sector) })
  }

  Set.of(sectors.numbers.filter_map(sector => survey.owners.get(sector)))
}

// The one sector that was pointed out, if there was one.
pub fn Selection.cursor(self) -> Int? {
  match self {
    :good_sector(sector) | :defect(_, sector) => sector
    :nothing | :range(_) => none
  }
}

// The nearest mark within `slack` sectors on the number line, or else `sector` itself.
pub fn snap_on_line(marks: Sectors, sector: Int, slack: Int) -> Int {
  nearby = marks.within(Run { start: max(sector - slack, 0), end: sector + slack + 1 })
  nearby.numbers.min_by(mark => (mark - sector).abs()) else sector
}

// The nearest mark within `slack` millimeters on a surface, or else the sector under the point.
pub fn snap_on_platter(
  layout: Layout,
  marks: Sectors,
  surface: Int,
  point: Point,
  slack: F64,
) -> Int? {
  spot = point.polar()
  var found = place_under(layout, surface, spot).map(place => layout.sector_at(place))
  if found is some(sector) and marks.has(sector) { return sector }
  var nearest = slack
  for track in track_at(layout, spot.radius + slack)..=track_at(layout, spot.radius - slack) {
    for mark in marks.within(layout.lap(surface, track)).numbers {
      distance = middle_of(layout, layout.place_of(mark)).point().distance_to(point)
      if distance < nearest { (found, nearest) = (some(mark), distance) }
    }
  }

  found
}
