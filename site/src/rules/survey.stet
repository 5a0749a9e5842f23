// All that the page works out from a list of errors: the defects, and the spares that they need.
import json { Json }
import ./fill { Fill }
import ./filling { Filling, filling_of }
import ./grouping { are_neighbors, are_on, group_sectors, is_clean_cut }
import ./kind { Kind }
import ./layout { Layout }
import ./reach { Reach }
import ./report { LineCount }
import ./runs { Run, RunSet, covers }
import ./sectors { Sectors }
import ./shape { Shape, measure }
import ./spares { needs_spare, spares_for }

part survey_lemmas

pub type Gap = Int where 0 <= it <= 7
pub type MarginWidth = Int where 0 <= it <= 5
pub type Pool = Int where it >= 0, "The number of spares can't be negative."

// `gap` is how many good tracks or sectors may lie between two errors of one defect.
pub data Settings {
  layout: Layout = Layout {},
  gap: Gap = 2,
  margin_tracks: MarginWidth = 1,
  margin_sectors: MarginWidth = 2,
  spare_pool: Pool = 10_000,
}

pub Settings is Json

pub fn Settings.reach(self) -> Reach { Reach { tracks: @gap + 1, sectors: @gap + 1 } }

pub fn Settings.margin(self) -> Reach { Reach { tracks: @margin_tracks, sectors: @margin_sectors } }

// `sectors` has both its errors and its filled sectors. `spares` is what the defect would need if
// it were the only one.
pub data Defect { surface: Int, sectors: List<Int>, errors: List<Int>, shape: Shape, spares: Int }

pub fn Defect.filled_count(self) -> Int { @sectors.size - @errors.size }

pub fn Defect.middle_error(self) -> Int { @errors[@errors.size / 2] }

// Three words for sets of sectors mean the same all through the code:
// - `reported` has all that the list gives as bad.
// - `errors` has those of them that are on the drive, and `strays` counts the others.
// - `damaged` has the errors and the filled sectors, which count alike for defects and spares.
//
// The longest defect comes first, and `owners` gives each damaged sector's defect by its index.
// `unread_lines` counts the lines of the list that couldn't be read, whose errors `reported` lacks.
//
// No other file can make or change a Survey, so whatever is read from one fits the rest of it.
pub type Survey {
  pub readonly settings: Settings,
  pub readonly reported: Sectors,
  pub readonly unread_lines: LineCount,
  pub readonly fills: List<Fill>,
  pub readonly errors: Sectors,
  pub readonly strays: Int,
  pub readonly filling: Filling,
  pub readonly damaged: Sectors,
  pub readonly defects: List<Defect>,
  pub readonly owners: Map<Int, Int>,
  pub readonly spares: RunSet,
  pub readonly spare_count: Int,
}
  claim every sector: Int {
    @errors.numbers.has(sector)
      == (@reported.numbers.has(sector) and @settings.layout.has_sector(sector))
  }
  claim @strays == @reported.numbers.count(sector => not @settings.layout.has_sector(sector))
  claim @filling.is_of(@settings.layout, @reported.numbers, @fills)
  claim every sector: Int {
    @damaged.numbers.has(sector) == (@errors.numbers.has(sector) or @filling.filled.has(sector))
  }
  claim are_defects_of(@settings, @damaged, @defects)
  claim every defect in @defects {
    defect.errors == defect.sectors.filter(sector => @reported.numbers.has(sector))
  }
  claim @defects.sum(defect => defect.errors.size) == @errors.size()
  claim are_owners_of(@defects, @owners)
  claim every sector: Int { @owners.has(sector) == @damaged.numbers.has(sector) }
  claim every sector: Int {
    covers(@spares.runs, sector)
      == needs_spare(@settings.layout, @damaged.numbers, @settings.margin(), sector)
  }
  claim every sector in @damaged.numbers { covers(@spares.runs, sector) }
  claim @spare_count == spares_needed(@settings, @damaged.numbers)
  claim @spare_count == @spares.runs.sum(run => run.end - run.start)
  claim every defect in @defects { defect.spares == spares_needed(@settings, defect.sectors) }

pub fn survey_of(
  settings: Settings,
  reported: Sectors,
  unread_lines: LineCount = 0,
  fills: [Fill] = [],
) -> Survey {
  claim result.is_of(settings, reported, unread_lines, fills)

  errors = reported.within(Run { start: 0, end: settings.layout.sector_count() })
  strays = reported.size() - errors.size()
  prove strays == reported.numbers.count(sector => not settings.layout.has_sector(sector))
  filling = filling_of(settings.layout, reported, fills)
  damaged = Sectors.of(errors.numbers + filling.filled.keys())
  defects = find_defects(settings, damaged, reported)
  prove every sector in damaged.numbers {
    any defect in defects { defect.sectors.has(sector) }
  } by {
    count_range(defects, defect => defect.sectors.has(sector))
  }

  proof filter_is(damaged.numbers, sector => reported.numbers.has(sector))
  prove every error in errors.numbers { damaged.numbers.has(error) and reported.numbers.has(error) }
  proof same_members_sorted(
    damaged.numbers.filter(sector => reported.numbers.has(sector)),
    errors.numbers,
    (a, b) => a < b,
  )
  spares = spares_for(settings.layout, damaged.numbers, settings.margin())
  Survey {
    settings,
    reported,
    unread_lines,
    fills,
    errors,
    strays,
    filling,
    damaged,
    owners: owners_of(defects),
    defects,
    spare_count: spares.size(),
    spares,
  }
}

pub spec fn Survey.is_of(
  self,
  settings: Settings,
  reported: Sectors,
  unread_lines: Int,
  fills: [Fill],
) -> Bool {
  @settings == settings
    and @reported == reported
    and @unread_lines == unread_lines
    and @fills == fills
}

// The defects and the spares are those that the readable lines alone would give.
pub proof fn unread_lines_change_no_figure(
  settings: Settings,
  reported: Sectors,
  count: LineCount,
  fills: [Fill],
) {
  claim if survey_of(settings, reported, count, fills) returns partial {
    if survey_of(settings, reported, 0, fills) returns whole {
      identical(partial.defects, whole.defects)
        and partial.spares == whole.spares
        and partial.spare_count == whole.spare_count
    }
  }
}

// Each defect's sectors lead back to it, and no other sector leads anywhere.
pub spec fn are_owners_of(defects: [Defect], owners: Map<Int, Int>) -> Bool {
  (every index in 0..defects.size {
    every sector in defects[index].sectors { owners.get(sector) == index }
  })
    and every sector, index in owners {
      0 <= index < defects.size and defects[index].sectors.has(sector)
    }
}

// Asks of each sector of the drive, once, whether it's in any damaged sector's margin.
pub spec fn spares_needed(settings: Settings, damaged: [Int]) -> Int {
  range_list(0, settings.layout.sector_count())
    .count(sector => needs_spare(settings.layout, damaged, settings.margin(), sector))
}

// Each damaged sector is in exactly one defect, which has all that a chain of neighbors links to
// it, and nothing else.
pub spec fn are_defects_of(settings: Settings, damaged: Sectors, defects: [Defect]) -> Bool {
  defects.sum(defect => defect.sectors.size) == damaged.size()
    and (every sector in damaged.numbers {
      defects.count(defect => defect.sectors.has(sector)) == 1
    })
    and every defect in defects {
      is_whole_on_one_surface(settings, damaged, defect) and is_one_chain(settings, damaged, defect)
    }
}

// A defect has only damaged sectors, and can't be cut in two without parting two neighbors.
pub spec fn is_one_chain(settings: Settings, damaged: Sectors, defect: Defect) -> Bool {
  not defect.sectors.is_empty()
    and defect.sectors.all(sector => damaged.numbers.has(sector))
    and every side: List<Int> {
      if is_clean_cut(settings.layout, damaged.numbers, settings.reach(), side) {
        every a in defect.sectors {
          every b in defect.sectors { side.has(a) == side.has(b) }
        }
      }
    }
}

pub spec fn is_whole_on_one_surface(settings: Settings, damaged: Sectors, defect: Defect) -> Bool {
  layout = settings.layout
  (every sector in defect.sectors {
    layout.has_sector(sector) and layout.place_of(sector).surface == defect.surface
  })
    and every a in damaged.numbers {
      every b in damaged.numbers {
        if are_neighbors(layout, a, b, settings.reach()) {
          defect.sectors.has(a) == defect.sectors.has(b)
        }
      }
    }
}

fn find_defects(settings: Settings, damaged: Sectors, bad: Sectors) -> List<Defect> {
  proved require are_on(settings.layout, damaged.numbers)
  claim are_defects_of(settings, damaged, result)
  claim every defect in result { defect.spares == spares_needed(settings, defect.sectors) }
  claim every defect in result {
    defect.errors == defect.sectors.filter(sector => bad.numbers.has(sector))
  }

  claim result.sum(defect => defect.errors.size)
    == damaged.numbers.count(sector => bad.numbers.has(sector))

  groups = group_sectors(settings.layout, damaged, settings.reach())
  var defects = List<Defect>()
  for at, group in groups {
    invariant defects.size == at and every i in 0..at {
      defects[i].sectors == groups[i]
        and defects[i].surface == settings.layout.place_of(groups[i][0]).surface
    }

    invariant defects.sum(defect => defect.sectors.size) == groups[..at].sum(it => it.size)
    invariant defects.sum(defect => defect.errors.size)
      == groups[..at].sum(it => it.count(sector => bad.numbers.has(sector)))

    defects.push(defect_from(settings, group, bad))
  }

  // Lengths are compared to the micrometer, so that rounding doesn't decide a tie.
  defects.sort_by(defect => -(defect.shape.length * 1000.0).round().to_int_clamped(0))
  defects
}

fn defect_from(settings: Settings, sectors: [Int], bad: Sectors) -> Defect {
  proved require are_on(settings.layout, sectors) and not sectors.is_empty()
  claim result.sectors == sectors and result.surface == settings.layout.place_of(sectors[0]).surface
  claim result.spares == spares_needed(settings, sectors)
  claim result.errors == sectors.filter(sector => bad.numbers.has(sector))

  layout = settings.layout
  Defect {
    surface: layout.place_of(sectors[0]).surface,
    sectors,
    errors: sectors.filter(sector => bad.has(sector)),
    shape: measure(layout, Sectors.of(sectors), settings.reach()),
    spares: spares_for(layout, sectors, settings.margin()).size(),
  }
}

fn owners_of(defects: [Defect]) -> Map<Int, Int> {
  proved require every defect in defects {
    every sector in defect.sectors { defects.count(it => it.sectors.has(sector)) == 1 }
  }

  claim are_owners_of(defects, result)

  var owners = Map<Int, Int>()
  for index, defect in defects {
    for sector in defect.sectors { owners[sector] = index }
  }

  owners
}

// The kind of defect that a sector is part of, or none if it's neither bad nor filled.
pub fn Survey.kind_at(self, sector: Int) -> Kind? {
  claim (result is none) == not @damaged.numbers.has(sector)
  claim every defect in @defects {
    if defect.sectors.has(sector) { result == defect.shape.kind }
  }

  @defects[try @owners.get(sector)].shape.kind
}

pub fn Survey.count_of(self, kind: Kind) -> Int {
  @defects.count(defect => defect.shape.kind == kind)
}

// How many spares the bad and filled sectors in a run need, with their margins.
pub fn Survey.spares_within(self, run: Run) -> Int {
  claim result == spares_needed(@settings, @damaged.within(run).numbers)

  spares_for(@settings.layout, @damaged.within(run).numbers, @settings.margin()).size()
}

// What adding up the defects' own needs would count too many times.
pub fn Survey.overlap(self) -> Int {
  claim result >= 0 and @spare_count + result == @defects.sum(defect => defect.spares)

  proof sharing_saves_spares(@settings, @damaged.numbers, @defects)
  @defects.sum(defect => defect.spares) - @spare_count
}

pub fn Survey.misfit_count(self) -> Int { @filling.misfits.count(misfit => misfit is not none) }

pub type Verdict =
  | passes(left: Int)
  | too_few_spares(missing: Int)
  | wrong_layout
  | incomplete_list
  | unfit_fills

pub fn Survey.verdict(self) -> Verdict {
  spec needed = spares_needed(@settings, @damaged.numbers)
  claim (result == :wrong_layout) == not are_on(@settings.layout, @reported.numbers)
  claim if result is :passes(left) { left >= 0 and needed + left == @settings.spare_pool }
  claim if result is :too_few_spares(missing) {
    missing > 0 and needed - missing == @settings.spare_pool
  }

  claim if result == :incomplete_list { @unread_lines > 0 and needed <= @settings.spare_pool }
  claim if result == :unfit_fills {
    @misfit_count() > 0 and @unread_lines == 0 and needed <= @settings.spare_pool
  }

  claim (result is :passes(_))
    == (@unread_lines == 0
      and @filling.misfits.all(misfit => misfit is none)
      and are_on(@settings.layout, @reported.numbers)
      and needed <= @settings.spare_pool)

  // A drive never passes with a reported error left in use, or with more to swap than it has
  // spares.
  claim if result is :passes(_) {
    @spares.size() <= @settings.spare_pool
      and every error in @reported.numbers { covers(@spares.runs, error) }
  }

  left = @settings.spare_pool - @spare_count
  if @strays > 0 {
    :wrong_layout
  } else if left < 0 {
    :too_few_spares(-left)
  } else if @unread_lines > 0 {
    :incomplete_list
  } else if @misfit_count() > 0 {
    :unfit_fills
  } else {
    :passes(left)
  }
}
