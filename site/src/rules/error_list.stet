// Reads and writes a list of sector numbers as text.
import ./fill { Fill, FillForm, fill_between, max_fills }
import ./list_format { reads_one_more_line, spans_in, spans_of, spans_on }
import ./report { LineCount, max_errors }
import ./runs { Run, RunSet }
import ./sectors { Sectors }

// Test logs often put one of these before a number.
const labels: List<Text> = ["lba", "lba:", "sector", "sector:"]

const unread_words = " of the list couldn't be read"
const no_break_space = "\u{a0}"
const digits = ascii_set("0123456789")
const cell_padding = ascii_set(",; \t")

pub table Mistake | advice: Str {
  not_a_number    | "isn't a sector number or a range"
  backward        | "is a range that runs backward"
  unclear_commas  | "could be one number or several, so drop its commas or put a space after each"
  unclear_space   | "could be one number or several, so drop its no-break spaces or retype them"
  unclear_comment | "could be a sector or a comment, so drop the # if it's a sector"
  not_a_count     | "isn't a count of lines that the page can hold"
  not_a_fill      | "should give two different sectors, then straight or round"
  not_bad         | "is the end of a fill, but isn't a bad sector in this list"
  too_many_fills  | "is a fill too many, since a list has at most 100"
}

type Unreadable { word: Text, mistake: Mistake }

// Lines count from 1, and `size` is the whole line's.
pub data Problem { key line: Size, size: Size, word: Text, mistake: Mistake }

// A line that has a problem adds nothing to `found`, since its other numbers may be a date or a
// count. `lost_earlier` counts the lines that an exported list says were unread when it was
// written, and `crowded_lines` the readable ones that have more than one entry. `says_clean` is for
// the comment that begins the export of a drive with no bad sectors.
pub data Reading {
  found: RunSet,
  fills: List<Fill>,
  problems: List<Problem>,
  lost_earlier: Size,
  crowded_lines: Int,
  says_clean: Bool = false,
}

// A line that makes sense by itself. It counts from 1.
data Line { number: Size, size: Size, runs: List<Run>, fill: Fill? }

pub fn read_list(text: Str) -> Reading {
  var lines = List<Line>(), problems = List<Problem>(), lost_earlier: Size = 0, says_clean = false
  for index, line in text.replace("\r\n", "\n").replace("\r", "\n").lines() {
    (runs, lost, fill) = (
      read_line(line),
      plus_noted_lines(lost_earlier, line),
      noted_fill(line),
    ) catch e {
      problems.push(Problem { line: index + 1, size: line.size, word: e.word, mistake: e.mistake })
      continue
    }

    if not runs.is_empty() or fill is not none {
      lines.push(Line { number: index + 1, size: line.size, runs, fill })
    }

    lost_earlier = lost
    if notes_no_errors(line) { says_clean = true }
  }

  // A line whose fill is refused takes any sectors on it away, and another fill may end at one.
  loop {
    found = RunSet.of(lines.flat_map(line => line.runs))
    var kept = List<Line>(), fills = List<Fill>(), has_lost_sectors = false
    for line in take lines {
      if line.fill is some(fill) {
        admit(fill, found, edit fills) catch e {
          problems.push(Problem {
            line: line.number,
            size: line.size,
            word: e.word,
            mistake: e.mistake,
          })

          if not line.runs.is_empty() { has_lost_sectors = true }
          continue
        }
      }

      kept.push(line)
    }

    lines = kept
    if not has_lost_sectors {
      problems.sort_by(problem => problem.line)
      crowded_lines = lines.count(line => line.runs.size > 1)
      return Reading { found, fills, problems, lost_earlier, crowded_lines, says_clean }
    }
  }
}

fn admit(fill: Fill, bad: RunSet, edit fills: List<Fill>) {
  for end in [fill.low, fill.high] {
    if not bad.has(end) { fail Unreadable { word: "{end}", mistake: :not_bad } }
  }

  if fills.has(fill) { return }
  if fills.size == max_fills {
    fail Unreadable { word: fill_entry(fill), mistake: :too_many_fills }
  }

  fills.push(fill)
}

// Gives none if there are too many.
pub fn Reading.sectors(self) -> Sectors? {
  if @found.size() > max_errors { return none }
  Sectors.of(@found.runs.flat_map(run => List.filled_by(run.size(), i => run.start + i)))
}

// A list with no sectors may be the wrong file, which mustn't pass for a clean drive.
pub fn Reading.can_load(self) -> Bool {
  @found.size() <= max_errors and (@found.size() > 0 or @says_clean)
}

pub fn Reading.unread_lines(self) -> LineCount { @problems.size + @lost_earlier }

pub fn unread_sentence(count: LineCount) -> Text { "{count.with_noun("line")}{unread_words}." }

// Adds the count from a comment such as "# Incomplete: 1,200 lines of the list couldn't be read."
fn plus_noted_lines(total: Size, line: Str) -> Size {
  comment = line.cut('#').1 else return total
  note = comment.trim().strip_prefix("Incomplete: ") else return total
  if not note.contains(unread_words) { return total }
  word = note.cut(' ').0
  if word.replace(",", "").parse_digits(10) is some(count)
      and Size.of(i128(total) + count) is some(sum) {
    return sum
  }

  fail Unreadable { word, mistake: :not_a_count }
}

// A spreadsheet may add empty cells to the end of a line.
fn without_padding(text: Str) -> Str {
  text.first_bytes(text.size - text.bytes.reversed().skip(0, cell_padding))
}

fn notes_no_errors(line: Str) -> Bool {
  line.cut('#').1 is some(comment) and without_padding(comment.trim()) == "Bad sectors: 0"
}

// Reads a comment such as "# Fill: 24300 163500 straight".
fn noted_fill(line: Str) -> Fill? {
  comment = try line.cut('#').1
  note = try comment.trim().strip_prefix("Fill:")
  if without_padding(note).words().list() is [from, to, name]
      and (read_number(from), read_number(to), FillForm.from_name(name))
        is (some(a), some(b), some(form))
      and fill_between(a, b, form) is some(fill) {
    return fill
  }

  fail Unreadable { word: comment.trim(), mistake: :not_a_fill }
}

pub fn fill_entry(fill: Fill) -> Text { "Fill: {fill.low} {fill.high} {fill.form.name}" }

fn read_line(line: Str) -> List<Run> {
  (content, comment) = line.cut('#')
  for word in content.words() {
    if may_have_spaced_thousands(word) { fail Unreadable { word, mistake: :unclear_space } }
  }

  tidied =
    content.replace("–", "-").replace(" - ", "-").replace(";", " ").replace(no_break_space, " ")
  words = tidied.words().list()

  // In "Sector #12", the # means "number".
  if words.last() is some(last)
      and is_label(last)
      and (comment else "").bytes.any(c => c.is_digit()) {
    fail Unreadable { word: "{last} #{comment else ""}", mistake: :unclear_comment }
  }

  var runs = List<Run>()
  for word in words {
    if is_label(word) { continue }
    if may_have_thousands(word) { fail Unreadable { word, mistake: :unclear_commas } }
    for entry in word.split(',') {
      if not entry.is_empty() { runs.push(read_entry(entry)) }
    }
  }

  runs
}

fn is_label(word: Str) -> Bool { labels.has(word.lower_ascii()) }

// "12,345" is one number to a person, and two to a spreadsheet, which may add empty cells.
fn may_have_thousands(word: Str) -> Bool {
  word.split('-').list().any(number => {
    groups = number.split(',').list().filter(group => not group.is_empty())
    groups.size > 1 and 1 <= groups[0].size <= 3 and groups[1..].all(group => group.size == 3)
  })
}

// Many countries mark thousands with a no-break space, and web pages put one between numbers.
fn may_have_spaced_thousands(word: Str) -> Bool {
  parts = word.split_text(no_break_space).list()
  for i in 1..parts.size {
    (before, after) =
      (parts[i - 1].bytes.reversed().skip(0, digits), parts[i].bytes.skip(0, digits))
    if 1 <= before <= 3 and after == 3 { return true }
  }

  false
}

fn read_entry(entry: Str) -> Run {
  (from, to) = entry.cut('-')
  (some(first), some(last)) = (read_number(from), read_number(to else from))
    else fail Unreadable { word: entry, mistake: :not_a_number }
  if last < first { fail Unreadable { word: entry, mistake: :backward } }
  Run { start: first, end: last + 1 }
}

fn read_number(text: Str) -> Int? {
  lower = text.lower_ascii()
  number = try if lower.strip_prefix("0x") is some(hex) {
    hex.parse_digits(16)
  } else {
    lower.parse_digits(10)
  }

  // A run ends one past its last number, so that has to fit too.
  if number < Int.max_value() { number } else { none }
}

// Writes a line for each run, which `read_list` can read back.
pub fn write_list(runs: [Run]) -> Text {
  claim spans_in(result) == spans_of(runs)

  var text = ""
  for at, run in runs {
    invariant spans_in(text) == spans_of(runs[..at])
    invariant text.is_empty() or text[text.size - 1] == '\n'

    entry = entry_for(run)
    proof reads_one_more_line(text, entry)
    text.add("{entry}\n")
  }

  text
}

fn entry_for(run: Run) -> Text {
  claim spans_on(result) == [(run.start, run.end - 1)] and not result.bytes.has('\n')

  if run.size() == 1 { "{run.start}" } else { "{run.start}-{run.end - 1}" }
}
