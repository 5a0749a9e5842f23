// What would come of adding a fill to a list, which the page shows before it's confirmed.
import ./fill { Fill, fill_between, FillForm, max_fills }
import ./filling { Misfit, added_by, fits, newly_filled }
import ./spares { spares_for }
import ./survey { Survey, spares_needed }

pub type Proposal =
  | fits(fill: Fill, more_spares: Int)
  | not_bad(sector: Int)
  | same_sector
  | repeated
  | list_is_full
  | misfit(Misfit)

pub fn propose(survey: Survey, from: Int, to: Int, form: FillForm) -> Proposal {
  spec bad = survey.reported.numbers
  spec filled = survey.filling.filled.keys()
  claim (result is :fits(_, _))
    == (bad.has(from)
      and bad.has(to)
      and survey.fills.size < 100
      and fill_between(from, to, form) is some(fill)
      and not survey.fills.has(fill)
      and fits(survey.settings.layout, bad, filled, fill))
  claim if result is :fits(fill, more_spares) {
    fill_between(from, to, form) == fill
      and survey.spare_count + more_spares == spares_needed(
        survey.settings,
        survey.damaged.numbers + added_by(survey.settings.layout, bad, filled, fill),
      )
  }

  for end in [from, to] {
    if not survey.reported.has(end) { return :not_bad(end) }
  }

  fill = fill_between(from, to, form) else return :same_sector
  if survey.fills.has(fill) { return :repeated }
  if survey.fills.size >= max_fills { return :list_is_full }
  layout = survey.settings.layout
  fresh = newly_filled(layout, survey.reported, survey.filling.filled, fill) catch misfit {
    return :misfit(misfit)
  }

  spares = spares_for(layout, survey.damaged.numbers + fresh, survey.settings.margin())
  :fits(fill, spares.size() - survey.spare_count)
}
