// All that the page works out from a list of errors: the defects, and the spares that they need.
import json { Json }
import ./error_list { LineCount }
import ./grouping { are_neighbors, are_on, group_errors, is_clean_cut }
import ./layout { Layout }
import ./reach { Reach }
import ./runs { Run, RunSet, covers }
import ./sectors { Sectors }
import ./shape { Kind, Shape, measure }
import ./spares { needs_spare, spares_for }

part survey_lemmas

pub type Gap = Int where 0 <= it <= 7
pub type MarginWidth = Int where 0 <= it <= 5
pub type Pool = Int where it >= 0, "The number of spares can't be negative."

// `gap` is how many good tracks or sectors may lie between two errors of one defect.
pub data Settings {
  layout: Layout = Layout {},
  gap: Gap = 2,
  margin_tracks: MarginWidth = 1,
  margin_sectors: MarginWidth = 2,
  spare_pool: Pool = 10_000,
}

pub Settings is Json

pub fn Settings.reach(self) -> Reach { Reach { tracks: @gap + 1, sectors: @gap + 1 } }

pub fn Settings.margin(self) -> Reach { Reach { tracks: @margin_tracks, sectors: @margin_sectors } }

// `spares` is what the defect would need if it were the only one.
pub data Defect { surface: Int, errors: List<Int>, shape: Shape, spares: Int }

pub fn Defect.middle_error(self) -> Int { @errors[@errors.size / 2] }

// `errors` has those of `reported` that are on the drive, and `strays` counts the others. The
// longest defect comes first, and `owners` gives each error's defect by its index. `unread_lines`
// counts the lines of the list that couldn't be read, whose errors `reported` lacks.
//
// No other file can make or change a Survey, so whatever is read from one fits the rest of it.
pub type Survey {
  pub readonly settings: Settings,
  pub readonly reported: Sectors,
  pub readonly unread_lines: LineCount,
  pub readonly errors: Sectors,
  pub readonly strays: Int,
  pub readonly defects: List<Defect>,
  pub readonly owners: Map<Int, Int>,
  pub readonly spares: RunSet,
  pub readonly spare_count: Int,
}
  claim every sector: Int {
    @errors.numbers.has(sector)
      == (@reported.numbers.has(sector) and @settings.layout.has_sector(sector))
  }
  claim @strays == @reported.numbers.count(sector => not @settings.layout.has_sector(sector))
  claim are_defects_of(@settings, @errors, @defects)
  claim are_owners_of(@defects, @owners)
  claim every sector: Int { @owners.has(sector) == @errors.numbers.has(sector) }
  claim every sector: Int {
    covers(@spares.runs, sector)
      == needs_spare(@settings.layout, @errors.numbers, @settings.margin(), sector)
  }
  claim every error in @errors.numbers { covers(@spares.runs, error) }
  claim @spare_count == spares_needed(@settings, @errors.numbers)
  claim @spare_count == @spares.runs.sum(run => run.end - run.start)
  claim every defect in @defects { defect.spares == spares_needed(@settings, defect.errors) }

pub fn survey_of(settings: Settings, reported: Sectors, unread_lines: LineCount = 0) -> Survey {
  claim result.is_of(settings, reported, unread_lines)

  errors = reported.within(Run { start: 0, end: settings.layout.sector_count() })
  defects = find_defects(settings, errors)
  prove every error in errors.numbers {
    any defect in defects { defect.errors.has(error) }
  } by {
    count_range(defects, defect => defect.errors.has(error))
  }

  spares = spares_for(settings.layout, errors.numbers, settings.margin())
  strays = reported.size() - errors.size()
  Survey {
    settings,
    reported,
    unread_lines,
    errors,
    strays,
    owners: owners_of(defects),
    defects,
    spare_count: spares.size(),
    spares,
  }
}

pub spec fn Survey.is_of(self, settings: Settings, reported: Sectors, unread_lines: Int) -> Bool {
  @settings == settings and @reported == reported and @unread_lines == unread_lines
}

// The defects and the spares are those that the readable lines alone would give.
pub proof fn unread_lines_change_no_figure(
  settings: Settings,
  reported: Sectors,
  count: LineCount,
) {
  claim if survey_of(settings, reported, count) returns partial {
    if survey_of(settings, reported, 0) returns whole {
      identical(partial.defects, whole.defects)
        and partial.spares == whole.spares
        and partial.spare_count == whole.spare_count
    }
  }
}

// Each defect's errors lead back to it, and no other sector leads anywhere.
pub spec fn are_owners_of(defects: [Defect], owners: Map<Int, Int>) -> Bool {
  (every index in 0..defects.size {
    every error in defects[index].errors { owners.get(error) == index }
  })
    and every error, index in owners {
      0 <= index < defects.size and defects[index].errors.has(error)
    }
}

// Asks of each sector of the drive, once, whether it's in any of these errors' margins.
pub spec fn spares_needed(settings: Settings, errors: [Int]) -> Int {
  range_list(0, settings.layout.sector_count())
    .count(sector => needs_spare(settings.layout, errors, settings.margin(), sector))
}

// Each error is in exactly one defect, which has all that a chain of neighbors links to it, and
// nothing else.
pub spec fn are_defects_of(settings: Settings, errors: Sectors, defects: [Defect]) -> Bool {
  defects.sum(defect => defect.errors.size) == errors.size()
    and (every error in errors.numbers { defects.count(defect => defect.errors.has(error)) == 1 })
    and every defect in defects {
      is_whole_on_one_surface(settings, errors, defect) and is_one_chain(settings, errors, defect)
    }
}

// A defect has only errors, and there's no way to cut it in two without parting two neighbors.
pub spec fn is_one_chain(settings: Settings, errors: Sectors, defect: Defect) -> Bool {
  not defect.errors.is_empty()
    and defect.errors.all(error => errors.numbers.has(error))
    and every side: List<Int> {
      if is_clean_cut(settings.layout, errors.numbers, settings.reach(), side) {
        every a in defect.errors {
          every b in defect.errors { side.has(a) == side.has(b) }
        }
      }
    }
}

pub spec fn is_whole_on_one_surface(settings: Settings, errors: Sectors, defect: Defect) -> Bool {
  layout = settings.layout
  (every error in defect.errors {
    layout.has_sector(error) and layout.place_of(error).surface == defect.surface
  })
    and every a in errors.numbers {
      every b in errors.numbers {
        if are_neighbors(layout, a, b, settings.reach()) {
          defect.errors.has(a) == defect.errors.has(b)
        }
      }
    }
}

fn find_defects(settings: Settings, errors: Sectors) -> List<Defect> {
  proved require are_on(settings.layout, errors.numbers)
  claim are_defects_of(settings, errors, result)
  claim every defect in result { defect.spares == spares_needed(settings, defect.errors) }

  groups = group_errors(settings.layout, errors, settings.reach())
  var defects = List<Defect>()
  for at, group in groups {
    invariant defects.size == at and every i in 0..at {
      defects[i].errors == groups[i]
        and defects[i].surface == settings.layout.place_of(groups[i][0]).surface
    }

    invariant defects.sum(defect => defect.errors.size) == groups[..at].sum(it => it.size)

    defects.push(defect_from(settings, group))
  }

  // Lengths are compared to the micrometer, so that rounding doesn't decide a tie.
  defects.sort_by(defect => -(defect.shape.length * 1000.0).round().to_int_clamped(0))
  defects
}

fn defect_from(settings: Settings, errors: [Int]) -> Defect {
  proved require are_on(settings.layout, errors) and not errors.is_empty()
  claim result.errors == errors and result.surface == settings.layout.place_of(errors[0]).surface
  claim result.spares == spares_needed(settings, errors)

  layout = settings.layout
  Defect {
    surface: layout.place_of(errors[0]).surface,
    errors,
    shape: measure(layout, Sectors.of(errors), settings.reach()),
    spares: spares_for(layout, errors, settings.margin()).size(),
  }
}

fn owners_of(defects: [Defect]) -> Map<Int, Int> {
  proved require every defect in defects {
    every error in defect.errors { defects.count(it => it.errors.has(error)) == 1 }
  }

  claim are_owners_of(defects, result)

  var owners = Map<Int, Int>()
  for index, defect in defects {
    for error in defect.errors { owners[error] = index }
  }

  owners
}

// The kind of defect that a sector is part of, or none if it's good.
pub fn Survey.kind_at(self, sector: Int) -> Kind? {
  claim (result is none) == not @errors.numbers.has(sector)
  claim every defect in @defects {
    if defect.errors.has(sector) { result == defect.shape.kind }
  }

  @defects[try @owners.get(sector)].shape.kind
}

pub fn Survey.count_of(self, kind: Kind) -> Int {
  @defects.count(defect => defect.shape.kind == kind)
}

// How many spares the errors in a run need, with their margins.
pub fn Survey.spares_within(self, run: Run) -> Int {
  claim result == spares_needed(@settings, @errors.within(run).numbers)

  spares_for(@settings.layout, @errors.within(run).numbers, @settings.margin()).size()
}

// What adding up the defects' own needs would count too many times.
pub fn Survey.overlap(self) -> Int {
  claim result >= 0 and @spare_count + result == @defects.sum(defect => defect.spares)

  proof sharing_saves_spares(@settings, @errors.numbers, @defects)
  @defects.sum(defect => defect.spares) - @spare_count
}

pub type Verdict = passes(left: Int) | too_few_spares(missing: Int) | wrong_layout | incomplete_list

pub fn Survey.verdict(self) -> Verdict {
  spec needed = spares_needed(@settings, @errors.numbers)
  claim (result == :wrong_layout) == not are_on(@settings.layout, @reported.numbers)
  claim if result is :passes(left) { left >= 0 and needed + left == @settings.spare_pool }
  claim if result is :too_few_spares(missing) {
    missing > 0 and needed - missing == @settings.spare_pool
  }

  claim if result == :incomplete_list { @unread_lines > 0 and needed <= @settings.spare_pool }
  claim (result is :passes(_))
    == (@unread_lines == 0
      and are_on(@settings.layout, @reported.numbers)
      and needed <= @settings.spare_pool)

  // A drive never passes with a reported error left in use, or with more to swap than it has
  // spares.
  claim if result is :passes(_) {
    @spares.size() <= @settings.spare_pool
      and every error in @reported.numbers { covers(@spares.runs, error) }
  }

  left = @settings.spare_pool - @spare_count
  if @strays > 0 {
    :wrong_layout
  } else if left < 0 {
    :too_few_spares(-left)
  } else if @unread_lines > 0 {
    :incomplete_list
  } else {
    :passes(left)
  }
}
