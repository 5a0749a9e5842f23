// What would come of adding a fill to a list, which the page shows before it's confirmed.
import ./fill { Fill, fill_between, FillForm, max_fills }
import ./filling { Misfit, newly_filled }
import ./spares { spares_for }
import ./survey { Survey }

pub type Proposal =
  | fits(fill: Fill, more_spares: Int)
  | not_bad(sector: Int)
  | same_sector
  | repeated
  | list_is_full
  | misfit(Misfit)

pub fn propose(survey: Survey, from: Int, to: Int, form: FillForm) -> Proposal {
  for end in [from, to] {
    if not survey.reported.has(end) { return :not_bad(end) }
  }

  fill = fill_between(from, to, form) else return :same_sector
  if survey.fills.has(fill) { return :repeated }
  if survey.fills.size >= max_fills { return :list_is_full }
  layout = survey.settings.layout
  fresh = newly_filled(layout, survey.reported, survey.filling.filled, fill) catch misfit {
    return :misfit(misfit)
  }

  spares = spares_for(layout, survey.damaged.numbers + fresh, survey.settings.margin())
  :fits(fill, spares.size() - survey.spare_count)
}
