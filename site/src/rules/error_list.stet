// Reads and writes a list of sector numbers as text.
import ./list_format { reads_one_more_line, spans_in, spans_of, spans_on }
import ./runs { Run, RunSet }
import ./sectors { Sectors }

// A range takes only a few characters to type, so without a limit a slip could hang the page.
pub const max_errors = 50_000

// Test logs often put one of these before a number.
const labels: List<Text> = ["lba", "lba:", "sector", "sector:"]

const unread_words = " of the list couldn't be read"
const no_break_space = "\u{a0}"
const digits = ascii_set("0123456789")

pub table Mistake | advice: Str {
  not_a_number    | "isn't a sector number or a range"
  backward        | "is a range that runs backward"
  unclear_commas  | "could be one number or several, so drop its commas or put a space after each"
  unclear_space   | "could be one number or several, so drop its no-break spaces or retype them"
  unclear_comment | "could be a sector or a comment, so drop the # if it's a sector"
  not_a_count     | "isn't a count of lines that the page can hold"
}

pub type LineCount = Int where it >= 0

type Unreadable { word: Text, mistake: Mistake }

// Lines count from 1, and `size` is the whole line's.
pub data Problem { key line: Size, size: Size, word: Text, mistake: Mistake }

// A line that has a problem adds nothing to `found`, since its other numbers may be a date or a
// count. `lost_earlier` counts the lines that an exported list says were unread when it was
// written, and `crowded_lines` the readable ones that have more than one entry.
pub data Reading { found: RunSet, problems: List<Problem>, lost_earlier: Size, crowded_lines: Int }

pub fn read_list(text: Str) -> Reading {
  var runs = List<Run>(), problems = List<Problem>(), lost_earlier: Size = 0, crowded_lines = 0
  for index, line in text.replace("\r\n", "\n").replace("\r", "\n").lines() {
    (found, lost) = (read_line(line), plus_noted_lines(lost_earlier, line)) catch e {
      problems.push(Problem { line: index + 1, size: line.size, word: e.word, mistake: e.mistake })
      continue
    }

    if found.size > 1 { crowded_lines += 1 }
    runs.append(found)
    lost_earlier = lost
  }

  Reading { found: RunSet.of(runs), problems, lost_earlier, crowded_lines }
}

// Gives none if there are too many.
pub fn Reading.sectors(self) -> Sectors? {
  if @found.size() > max_errors { return none }
  Sectors.of(@found.runs.flat_map(run => List.filled_by(run.size(), i => run.start + i)))
}

pub fn Reading.unread_lines(self) -> LineCount { @problems.size + @lost_earlier }

pub fn unread_sentence(count: LineCount) -> Text { "{count.with_noun("line")}{unread_words}." }

// Adds the count from a comment such as "# Incomplete: 1,200 lines of the list couldn't be read."
fn plus_noted_lines(total: Size, line: Str) -> Size {
  comment = line.cut('#').1 else return total
  note = comment.trim().strip_prefix("Incomplete: ") else return total
  if not note.contains(unread_words) { return total }
  word = note.cut(' ').0
  if word.replace(",", "").parse_digits(10) is some(count)
      and Size.of(i128(total) + count) is some(sum) {
    return sum
  }

  fail Unreadable { word, mistake: :not_a_count }
}

fn read_line(line: Str) -> List<Run> {
  (content, comment) = line.cut('#')
  for word in content.words() {
    if may_have_spaced_thousands(word) { fail Unreadable { word, mistake: :unclear_space } }
  }

  tidied =
    content.replace("–", "-").replace(" - ", "-").replace(";", " ").replace(no_break_space, " ")
  words = tidied.words().list()

  // In "Sector #12", the # means "number".
  if words.last() is some(last)
      and is_label(last)
      and (comment else "").bytes.any(c => c.is_digit()) {
    fail Unreadable { word: "{last} #{comment else ""}", mistake: :unclear_comment }
  }

  var runs = List<Run>()
  for word in words {
    if is_label(word) { continue }
    if may_have_thousands(word) { fail Unreadable { word, mistake: :unclear_commas } }
    for entry in word.split(',') {
      if not entry.is_empty() { runs.push(read_entry(entry)) }
    }
  }

  runs
}

fn is_label(word: Str) -> Bool { labels.has(word.lower_ascii()) }

// "12,345" is one number to a person, and two to a spreadsheet, which may add empty cells.
fn may_have_thousands(word: Str) -> Bool {
  word.split('-').list().any(number => {
    groups = number.split(',').list().filter(group => not group.is_empty())
    groups.size > 1 and 1 <= groups[0].size <= 3 and groups[1..].all(group => group.size == 3)
  })
}

// Many countries mark thousands with a no-break space, and web pages put one between numbers.
fn may_have_spaced_thousands(word: Str) -> Bool {
  parts = word.split_text(no_break_space).list()
  for i in 1..parts.size {
    (before, after) =
      (parts[i - 1].bytes.reversed().skip(0, digits), parts[i].bytes.skip(0, digits))
    if 1 <= before <= 3 and after == 3 { return true }
  }

  false
}

fn read_entry(entry: Str) -> Run {
  (from, to) = entry.cut('-')
  (some(first), some(last)) = (read_number(from), read_number(to else from))
    else fail Unreadable { word: entry, mistake: :not_a_number }
  if last < first { fail Unreadable { word: entry, mistake: :backward } }
  Run { start: first, end: last + 1 }
}

fn read_number(text: Str) -> Int? {
  lower = text.lower_ascii()
  number = try if lower.strip_prefix("0x") is some(hex) {
    hex.parse_digits(16)
  } else {
    lower.parse_digits(10)
  }

  // A run ends one past its last number, so that has to fit too.
  if number < Int.max_value() { number } else { none }
}

// Writes a line for each run, which `read_list` can read back.
pub fn write_list(runs: [Run]) -> Text {
  claim spans_in(result) == spans_of(runs)

  var text = ""
  for at, run in runs {
    invariant spans_in(text) == spans_of(runs[..at])
    invariant text.is_empty() or text[text.size - 1] == '\n'

    entry = entry_for(run)
    proof reads_one_more_line(text, entry)
    text.add("{entry}\n")
  }

  text
}

fn entry_for(run: Run) -> Text {
  claim spans_on(result) == [(run.start, run.end - 1)] and not result.bytes.has('\n')

  if run.size() == 1 { "{run.start}" } else { "{run.start}-{run.end - 1}" }
}
