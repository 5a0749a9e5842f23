// What's drawn on the number line, in a picture that's `line_width` by `line_height`.
import ../rules/layout { Layout }
import ../rules/runs { Run }
import ../rules/sectors { Sectors }
import ../rules/survey { Survey }
import ./ink { Ink, ink_at }
import ./paths { Marks }
import ./stretch { Stretch }

pub const line_width = 1000.0
pub const line_height = 100.0

const most_columns = 400.0
const tallest_bar = 74.0

// Closer in than this many tracks, the line is marked off in tracks and not in zones.
const most_laps = 60

// The bad and filled sectors in one run. `counts` has a number for each ink.
pub data Column { run: Run, counts: List<Int> }

// How many sectors each column stands for.
pub fn column_size(view: Stretch) -> Int { (view.span / most_columns).ceil().to_int_clamped(1) }

// Columns begin at multiples of their size, so they hold still while the line slides.
pub fn columns_of(survey: Survey, sectors: Sectors, view: Stretch) -> List<Column> {
  (size, shown) = (column_size(view), view.shown())
  reach = Run { start: shown.start / size * size, end: shown.end.ceil_div(size) * size }
  count_in_columns(survey, sectors.within(reach), size)
}

fn count_in_columns(survey: Survey, sectors: Sectors, size: Int) -> List<Column> {
  require size > 0
  claim are_columns_of(survey, sectors.numbers, result)

  var columns = List<Column>()
  for at, sector in sectors.numbers {
    invariant are_columns_of(survey, sectors.numbers[..at], columns)
    invariant every column in columns {
      column.run.end % size == 0
        and every next in sectors.numbers[at..] { column.run.start <= next }
    }

    ink = ink_at(survey, sector) else continue
    if columns.last()?.run.has(sector) != true {
      columns.push(Column { run: run_holding(sector, size), counts: Ink.all.map(_ => 0) })
    }

    columns[columns.size - 1].counts[Int(ink)] += 1
  }

  columns
}

fn run_holding(sector: Int, size: Int) -> Run {
  require sector >= 0 and size > 0
  claim result.has(sector) and result.size() == size and result.end % size == 0
  claim every edge in 0..=sector {
    if edge % size == 0 { edge <= result.start }
  }

  start = sector / size * size
  Run { start, end: start + size }
}

// Each sector is in a column, no two columns overlap, and each counts just its own, by their inks.
spec fn are_columns_of(survey: Survey, sectors: [Int], columns: [Column]) -> Bool {
  (every sector in sectors {
    ink_at(survey, sector) is none or any column in columns { column.run.has(sector) }
  })
    and (every later in 0..columns.size {
      every earlier in 0..later { columns[earlier].run.end <= columns[later].run.start }
    })
    and every column in columns {
      column.counts.size == Ink.all.size and every ink: Ink {
        column.counts[Int(ink)]
          == sectors.count(sector => column.run.has(sector) and ink_at(survey, sector) == ink)
      }
    }
}

pub fn fullest(columns: [Column]) -> Int { columns.map(column => column.counts.sum()).max() else 1 }

// A bar's height goes by the cube root of its count, so that one error shows beside a hundred.
// The inks share it in proportion, and the filled sectors' part is thinner.
pub fn bars_of(columns: [Column], view: Stretch, fullest_count: Int) -> List<Marks> {
  var bars = Ink.all.map(ink => Marks { ink, path: "" })
  for column in columns {
    count = F64(column.counts.sum())
    height = max(tallest_bar * (count / F64(fullest_count)).cbrt(), 6.0)
    var bottom = line_height
    for i, part in column.counts {
      if part == 0 { continue }
      top = bottom - height * F64(part) / count
      width_share = if bars[i].ink == :filled { 0.4 } else { 0.8 }
      bars[i].path.add(box_path(view, column.run, top, bottom, width_share: width_share))
      bottom = top
    }
  }

  bars
}

// A rectangle that's centered on a run, and takes up `width_share` of it.
pub fn box_path(view: Stretch, run: Run, top: F64, bottom: F64, width_share: F64 = 1.0) -> Text {
  (from, to) = (view.share_of(run.start), view.share_of(run.end))
  inset = (to - from) * (1.0 - width_share) / 2.0
  (left, right) = (x_of(from + inset), x_of(to - inset))
  "M{left} {bottom.round_to(1)}V{top.round_to(1)}H{right}V{bottom.round_to(1)}Z"
}

// A browser draws badly what's far outside its picture, so this stops just beyond the edges.
fn x_of(share: F64) -> F64 { (share.clamp(-0.01, 1.01) * line_width).round_to(2) }

// A zone or a track. `left` and `width` are shares of the view.
pub data Band { key start: Int, left: F64, width: F64, title: Text, detail: Text, is_shaded: Bool }

// Among tracks, those of `surface` are shaded.
pub fn bands_of(layout: Layout, view: Stretch, surface: Int) -> List<Band> {
  shown = view.shown()
  shows_tracks = shown.size() <= most_laps * layout.sectors_on(layout.place_of(shown.end - 1).track)
  var bands = List<Band>(), next = shown.start
  while next < shown.end {
    place = layout.place_of(next)
    (zone, lap) = (layout.zone_of(place.track), layout.lap(place.surface, place.track))
    run = if shows_tracks {
      lap
    } else {
      Run { start: layout.zone_start(zone), end: layout.zone_start(zone + 1) }
    }

    (title, detail, is_shaded) = if shows_tracks {
      ("Track {place.track}", "surface {place.surface}", place.surface == surface)
    } else {
      ("Zone {zone}", "{lap.size().with_commas()} a track", zone % 2 == 1)
    }

    left = max(view.share_of(run.start), 0.0)
    width = min(view.share_of(run.end), 1.0) - left
    bands.push(Band { start: run.start, left, width, title, detail, is_shaded })
    next = run.end
  }

  bands
}
