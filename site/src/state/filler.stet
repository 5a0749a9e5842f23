// A tool for filling in a faint scratch between two of its errors.
import ../rules/fill { FillForm, fill_between }
import ../rules/proposal { propose }
import ./camera
import ./drive

// Nothing changes until the draft is confirmed. Its ends are as they stand in their fields.
pub data Draft { from: Text = "", to: Text = "", form: FillForm = :straight }

pub var draft = Draft {}

pub live from = read_sector(@draft.from)
pub live to = read_sector(@draft.to)

pub live fill = if (@from, @to) is (some(a), some(b)) {
  fill_between(a, b, @draft.form)
} else {
  none
}

pub live has_typo =
  [@draft.from, @draft.to].any(it => not it.is_blank() and read_sector(it) is none)

// This follows the survey, so it's still true after an Undo or a change of settings.
pub live proposal = if (@from, @to) is (some(a), some(b)) {
  some(propose(drive.survey, a, b, @draft.form))
} else {
  none
}

// The page writes numbers with commas, so they may be typed that way.
fn read_sector(text: Str) -> Int? { text.trim().replace(",", "").parse_digits(10) }

pub fn cancel() { @draft = Draft {} }

// A click beside the marks does nothing, and a third mark begins again.
pub fn click(sector: Int) {
  if not drive.reported.has(sector) { return }
  if @from is none {
    @draft.from = "{sector}"
  } else if @to is none {
    @draft.to = "{sector}"
  } else {
    (@draft.from, @draft.to) = ("{sector}", "")
  }
}

pub fn type_from(text: Str) {
  @draft.from = text
  bring_into_sight(@from)
}

pub fn type_to(text: Str) {
  @draft.to = text
  bring_into_sight(@to)
}

fn bring_into_sight(end: Int?) {
  if end is some(sector) and drive.survey.errors.has(sector) {
    camera.reveal_place(drive.layout.place_of(sector))
  }
}

pub fn set_form(form: FillForm) { @draft.form = form }
