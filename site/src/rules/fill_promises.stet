// The rules that fills always keep. Each is proved of every Survey, and none is ever run.
import ./fill { Fill }
import ./filling { added_by, fits }
import ./grouping { are_neighbors, is_clean_cut }
import ./promises { neighbors_share_a_defect }
import ./proposal { propose }
import ./runs { covers }
import ./spares { needs_spare }
import ./survey { Survey, spares_needed }
import ./walk { touching }

// At any gap, all that a fill passes over is in one defect, and so are both its ends.
pub proof fn a_fill_that_fits_joins_its_ends(survey: Survey, index: Int) {
  require 0 <= index < survey.fills.size and survey.filling.misfits[index] is none

  spec fill = survey.fills[index]
  spec layout = survey.settings.layout
  claim survey.owners.has(fill.low) and survey.owners.get(fill.low) == survey.owners.get(fill.high)
  claim fill.path(layout) is some(path)
    and every sector in path.numbers { survey.owners.get(sector) == survey.owners.get(fill.low) }

  path = fill.path(layout) else return
  prove fill.is_joined_by(layout, path.numbers)
  prove every sector in path.numbers { survey.damaged.numbers.has(sector) }
  side = survey.defects[survey.owners[fill.low]].sectors
  prove every a in path.numbers {
    every b in path.numbers {
      if are_neighbors(layout, a, b, touching) { side.has(a) == side.has(b) }
    }
  } by {
    if are_neighbors(layout, a, b, touching) { touching_sectors_join(survey, a, b) }
  }

  prove every sector in path.numbers { side.has(sector) }
}

proof fn touching_sectors_join(survey: Survey, a: Int, b: Int) {
  require survey.damaged.numbers.has(a) and survey.damaged.numbers.has(b)
  require are_neighbors(survey.settings.layout, a, b, touching)
  claim survey.owners.get(a) == survey.owners.get(b)

  prove are_neighbors(survey.settings.layout, a, b, survey.settings.reach())

  neighbors_share_a_defect(survey, a, b)
}

pub proof fn a_filled_sector_is_good_and_gets_one_spare(survey: Survey, sector: Int) {
  require survey.filling.filled.has(sector)
  claim not survey.reported.numbers.has(sector) and not survey.errors.numbers.has(sector)
  claim survey.spares.runs.count(run => run.has(sector)) == 1
}

// `after` is of the same drive as `before`, with one more fill.
spec fn adds_fill(before: Survey, after: Survey, fill: Fill) -> Bool {
  after.settings == before.settings
    and after.reported == before.reported
    and after.fills == before.fills + [fill]
}

pub proof fn a_fill_changes_no_error_and_takes_no_spare_away(
  before: Survey,
  after: Survey,
  fill: Fill,
) {
  require adds_fill(before, after, fill)
  claim every sector: Int {
    after.errors.numbers.has(sector) == before.errors.numbers.has(sector)
  }

  claim every sector: Int {
    if covers(before.spares.runs, sector) { covers(after.spares.runs, sector) }
  }

  prove after.fills[..before.fills.size] == before.fills
  prove every sector in before.filling.filled { after.filling.filled.has(sector) }
  prove every sector in before.damaged.numbers { after.damaged.numbers.has(sector) }
}

// A fill that's offered does fit, and needs just as many more spares as were shown.
pub proof fn a_proposal_comes_true(
  before: Survey,
  after: Survey,
  fill: Fill,
  from: Int,
  to: Int,
  more_spares: Int,
) {
  require adds_fill(before, after, fill)
  claim if propose(before, from, to, fill.form) returns proposal {
    if proposal == :fits(fill, more_spares) {
      after.filling.misfits[before.fills.size] is none
        and after.spare_count == before.spare_count + more_spares
    }
  }

  (layout, margin) = (before.settings.layout, before.settings.margin())
  (bad, filled) = (before.reported.numbers, before.filling.filled.keys())
  prove after.fills[..before.fills.size] == before.fills
  if not fits(layout, bad, filled, fill) { return }
  added = added_by(layout, bad, filled, fill)
  prove after.filling.filled.keys() == filled + added
  prove every sector: Int {
    after.filling.filled.keys().has(sector) == (filled.has(sector) or added.has(sector))
  }

  prove every sector: Int {
    after.filling.filled.has(sector) == (before.filling.filled.has(sector) or added.has(sector))
  }

  prove every sector: Int {
    after.errors.numbers.has(sector) == before.errors.numbers.has(sector)
  }

  prove every sector: Int {
    after.damaged.numbers.has(sector) == (before.damaged.numbers.has(sector) or added.has(sector))
  }

  both = before.damaged.numbers + added
  prove every sector: Int { after.damaged.numbers.has(sector) == both.has(sector) }
  count_same(
    range_list(0, layout.sector_count()),
    sector => needs_spare(layout, after.damaged.numbers, margin, sector),
    sector => needs_spare(layout, both, margin, sector),
  )
  prove after.spare_count == spares_needed(before.settings, after.damaged.numbers)
  prove after.spare_count == spares_needed(before.settings, both)
  prove after.filling.misfits[before.fills.size] is none
}
