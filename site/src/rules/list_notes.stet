// The comments that mean something in a list: how the page words each, and knows it again.
import ./fill { Fill }
import ./report { LineCount }

const bad_sectors_label = "Bad sectors: "
const incomplete_label = "Incomplete: "
const fill_label = "Fill:"
const unread_words = " of the list couldn't be read"
const cell_padding = ascii_set(",; \t")

pub fn bad_sectors_note(count: Int) -> Text { "{bad_sectors_label}{count}" }

pub fn incomplete_note(reason: Str) -> Text { "{incomplete_label}{reason}" }

pub fn unread_sentence(count: LineCount) -> Text { "{count.with_noun("line")}{unread_words}." }

pub fn fill_note(fill: Fill) -> Text { "{fill_label} {fill.low} {fill.high} {fill.form.name}" }

// What a case holds is as it was written, and may make no sense.
pub type Note =
  // "Bad sectors: 0", with which a clean drive's export begins.
  | clean
  // "Incomplete: 1,200 lines of the list couldn't be read."
  | unread_lines(count: Str)
  // "Fill: 24300 163500 straight"
  | fill(terms: Str)

// `comment` is what follows a line's #, once it's trimmed. Any other comment gives none.
pub fn note_in(comment: Str) -> Note? {
  if comment.strip_prefix(bad_sectors_label) is some(count) and without_padding(count) == "0" {
    :clean
  } else if comment.strip_prefix(incomplete_label) is some(reason)
      and reason.contains(unread_words) {
    :unread_lines(reason.cut(' ').0)
  } else {
    :fill(without_padding(try comment.strip_prefix(fill_label)))
  }
}

// A spreadsheet may add empty cells to the end of a line.
fn without_padding(text: Str) -> Str {
  text.first_bytes(text.size - text.bytes.reversed().skip(0, cell_padding))
}
