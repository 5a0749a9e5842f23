// How the page puts its measurements into words.
import ../rules/fill { Fill, max_fills }
import ../rules/filling { Misfit }
import ../rules/layout { Layout }
import ../rules/proposal { Proposal }
import ../rules/report { max_errors }
import ../rules/shape { Shape }
import ../rules/sweep { Sweep }

pub fn millimeters(length: F64) -> Text { "{length.to_fixed(if length < 1.0 { 2 } else { 1 })} mm" }

pub fn degrees(turn: F64) -> Text { "{(turn * 360.0).to_fixed(1)}°" }

pub fn span_text(first: Int, last: Int) -> Text {
  if first == last { first.with_commas() } else { "{first.with_commas()} to {last.with_commas()}" }
}

pub fn sweep_text(sweep: Sweep) -> Text {
  if sweep.is_whole_turn() { return "All round" }
  end = sweep.start + sweep.size
  "{degrees(sweep.start)} to {degrees(if sweep.crosses_zero() { end - 1.0 } else { end })}"
}

pub fn place_text(layout: Layout, sector: Int) -> Text {
  place = layout.place_of(sector)
  "surface {place.surface}, track {place.track.with_commas()}, position {place.position.with_commas()}"
}

// People number the defects from 1.
pub fn defect_name(shape: Shape, index: Int) -> Text { "{shape.kind.label} {index + 1}" }

pub fn fill_name(fill: Fill) -> Text { "{span_text(fill.low, fill.high)}, {fill.form.name}" }

pub fn misfit_reason(misfit: Misfit) -> Text {
  match misfit {
    :off_the_drive => "The layout has no place for one of its ends."
    :two_surfaces => "Its ends are on different surfaces."
    :leaves_the_tracks => "Its path leaves the tracks, and crosses the hub."
    :too_many => "It would take bad and filled sectors past {max_errors.with_commas()}."
  }
}

pub fn proposal_text(proposal: Proposal) -> Text {
  match proposal {
    :fits(_, more_spares) => "The drive would need {more_spares.with_noun("more spare")}."
    :not_bad(sector) => "Sector {sector.with_commas()} isn't bad."
    :same_sector => "Its ends have to be two different sectors."
    :repeated => "The list has this fill already."
    :list_is_full => "A list has at most {max_fills} fills."
    :misfit(misfit) => misfit_reason(misfit)
  }
}

expect sweep_text(Sweep { start: 0.75, size: 0.5 }) == "270.0° to 90.0°"
expect sweep_text(Sweep { start: 0.75, size: 0.25 }) == "270.0° to 360.0°"
expect sweep_text(Sweep { start: 0.0, size: 1.0 }) == "All round"
expect millimeters(0.2406) == "0.24 mm" and millimeters(72.17) == "72.2 mm"
