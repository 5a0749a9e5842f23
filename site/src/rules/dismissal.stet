// What's left of a list once a selection's bad sectors are dismissed as false alarms.
import ./fill { Fill }
import ./runs { covers }
import ./sectors { Sectors }
import ./selection { Selection }
import ./survey { Survey }

// `reported` and `fills` are those that stay, and `count` is how many bad sectors go.
pub data Dismissal { reported: Sectors, fills: List<Fill>, count: Int }

spec fn is_selected(survey: Survey, selection: Selection, sector: Int) -> Bool {
  match selection {
    :defect(index, _) => survey.defects[index].sectors.has(sector)
    :range(run) => run.has(sector)
    :nothing | :good_sector(_) => false
  }
}

// Gives none if no bad sector is selected.
pub fn dismissal_of(survey: Survey, selection: Selection) -> Dismissal? {
  spec bad = survey.reported.numbers
  claim if selection.is_of(survey) {
    (result is none) == not any error in bad { is_selected(survey, selection, error) }
  }

  claim if selection.is_of(survey) and result is some(left) {
    every sector: Int {
      left.reported.numbers.has(sector)
        == (bad.has(sector) and not is_selected(survey, selection, sector))
    }
  }

  claim if result is some(left) {
    left.count > 0
      and left.reported.size() + left.count == bad.size
      and left.fills == survey.fills.filter(fill => {
        left.reported.numbers.has(fill.low) and left.reported.numbers.has(fill.high)
      })
  }

  selected = selection.sectors(survey)
  reported = survey.reported.without(selected)
  count = survey.reported.size() - reported.size()
  if count == 0 { return none }

  // A fill that ended at a good sector couldn't be loaded again from the exported bad sectors.
  fills = survey.fills.filter(fill => reported.has(fill.low) and reported.has(fill.high))
  Dismissal { reported, fills, count }
}

// Whatever is dismissed, an error that wasn't selected keeps its spare, and one that the layout has
// no place for still keeps the drive from passing.
pub proof fn other_errors_still_count(
  before: Survey,
  selection: Selection,
  after: Survey,
  error: Int,
) {
  require selection.is_of(before) and after.settings == before.settings
  require before.reported.numbers.has(error)
  claim if dismissal_of(before, selection) returns dismissal {
    if dismissal is some(left) and after.reported == left.reported {
      if not before.settings.layout.has_sector(error) {
        after.reported.numbers.has(error) and after.verdict() == :wrong_layout
      } else if not is_selected(before, selection, error) {
        after.errors.numbers.has(error) and covers(after.spares.runs, error)
      }
    }
  }
}
