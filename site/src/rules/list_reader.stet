// Reads a list of sector numbers and fills from text, and says which lines it couldn't read.
import ./fill { Fill, FillForm, fill_between, max_fills }
import ./list_notes { fill_note, note_in }
import ./report { LineCount, max_errors }
import ./runs { Run, RunSet }
import ./sectors { Sectors }

// Test logs often put one of these before a number.
const labels: List<Text> = ["lba", "lba:", "sector", "sector:"]

const no_break_space = "\u{a0}"
const digits = ascii_set("0123456789")

pub table Mistake | advice: Str {
  not_a_number    | "isn't a sector number or a range"
  backward        | "is a range that runs backward"
  unclear_commas  | "could be one number or several, so drop its commas or put a space after each"
  unclear_space   | "could be one number or several, so drop its no-break spaces or retype them"
  unclear_comment | "could be a sector or a comment, so drop the # if it's a sector"
  not_a_count     | "isn't a count of lines that the page can hold"
  not_a_fill      | "should give two different sectors, then straight or round"
  not_bad         | "is the end of a fill, but isn't a bad sector in this list"
  too_many_fills  | "is a fill too many, since a list has at most 100"
}

type Unreadable { word: Text, mistake: Mistake }

// Lines count from 1, and `size` is the whole line's.
pub data Problem { key line: Size, size: Size, word: Text, mistake: Mistake }

// A line that has a problem adds nothing to `found`, since its other numbers may be a date or a
// count. `lost_earlier` counts the lines that an exported list says were unread when it was
// written, and `crowded_lines` the readable ones that have more than one entry. `says_clean` is for
// the comment that begins the export of a drive with no bad sectors.
pub data Reading {
  found: RunSet,
  fills: List<Fill>,
  problems: List<Problem>,
  lost_earlier: Size,
  crowded_lines: Int,
  says_clean: Bool = false,
}

// Gives none if there are too many.
pub fn Reading.sectors(self) -> Sectors? {
  if @found.size() > max_errors { return none }
  Sectors.of(@found.runs.flat_map(run => List.filled_by(run.size(), i => run.start + i)))
}

// A list with no sectors may be the wrong file, which mustn't pass for a clean drive.
pub fn Reading.can_load(self) -> Bool {
  @found.size() <= max_errors and (@found.size() > 0 or @says_clean)
}

pub fn Reading.unread_lines(self) -> LineCount { @problems.size + @lost_earlier }

pub fn read_list(text: Str) -> Reading {
  var reader = Reader {}
  for index, line in text.replace("\r\n", "\n").replace("\r", "\n").lines() {
    source = Source { line: index + 1, size: line.size }
    reader.read_line(source, line) catch e { reader.refuse(source, e) }
  }

  (found, fills) = reader.settle_fills()
  Reader { lines, problems, lost_earlier, says_clean } = take reader
  Reading {
    found,
    fills,
    problems: problems.sorted_by(problem => problem.line),
    lost_earlier,
    crowded_lines: lines.count(line => line.runs.size > 1),
    says_clean,
  }
}

// Which line something came from, as a Problem gives it.
data Source { line: Size, size: Size }

// A line that has sectors or a fill, and makes sense by itself.
data Line { source: Source, runs: List<Run>, fill: Fill? }

// What's been made of a list so far.
type Reader {
  lines: List<Line> = [],
  problems: List<Problem> = [],
  lost_earlier: Size = 0,
  says_clean: Bool = false,
}

fn Reader.refuse(edit self, source: Source, why: Unreadable) {
  @problems.push(Problem {
    line: source.line,
    size: source.size,
    word: why.word,
    mistake: why.mistake,
  })
}

// A line that fails changes nothing.
fn Reader.read_line(edit self, source: Source, line: Str) {
  (content, after_hash) = line.cut('#')
  comment = after_hash else ""
  runs = read_runs(content, comment)
  var fill: Fill? = none
  match note_in(comment.trim()) {
    some(:clean) => @says_clean = true
    some(:unread_lines(count)) => @lost_earlier = plus_count(@lost_earlier, count)
    some(:fill(terms)) => fill = read_fill(terms)
      else fail Unreadable { word: comment.trim(), mistake: :not_a_fill }
    none => {}
  }

  if not runs.is_empty() or fill is not none { @lines.push(Line { source, runs, fill }) }
}

// Refuses each line whose fill the whole list can't have, and gives the sectors and fills that are
// left. Such a line takes any sectors on it away, and another fill may end at one, so this goes
// round again until no more are lost.
fn Reader.settle_fills(edit self) -> (RunSet, List<Fill>) {
  loop {
    found = RunSet.of(@lines.flat_map(line => line.runs))
    var fills = List<Fill>(), has_lost_sectors = false
    lines = replace(edit @lines, [])
    for line in take lines {
      if line.fill is some(fill) {
        admit(fill, found, edit fills) catch e {
          @refuse(line.source, e)
          if not line.runs.is_empty() { has_lost_sectors = true }
          continue
        }
      }

      @lines.push(line)
    }

    if not has_lost_sectors { return (found, fills) }
  }
}

fn admit(fill: Fill, bad: RunSet, edit fills: List<Fill>) {
  for end in [fill.low, fill.high] {
    if not bad.has(end) { fail Unreadable { word: "{end}", mistake: :not_bad } }
  }

  if fills.has(fill) { return }
  if fills.size == max_fills {
    fail Unreadable { word: fill_note(fill), mistake: :too_many_fills }
  }

  fills.push(fill)
}

fn plus_count(total: Size, word: Str) -> Size {
  if word.replace(",", "").parse_digits(10) is some(count)
      and Size.of(i128(total) + count) is some(sum) {
    return sum
  }

  fail Unreadable { word, mistake: :not_a_count }
}

fn read_fill(terms: Str) -> Fill? {
  [from, to, form] = terms.words().list() else return none
  fill_between(try read_number(from), try read_number(to), try FillForm.from_name(form))
}

// `content` is what comes before a line's #, and `comment` is what comes after.
fn read_runs(content: Str, comment: Str) -> List<Run> {
  for word in content.words() {
    if may_have_spaced_thousands(word) { fail Unreadable { word, mistake: :unclear_space } }
  }

  tidied =
    content.replace("–", "-").replace(" - ", "-").replace(";", " ").replace(no_break_space, " ")
  words = tidied.words().list()

  // In "Sector #12", the # means "number".
  if words.last() is some(last) and is_label(last) and comment.bytes.any(c => c.is_digit()) {
    fail Unreadable { word: "{last} #{comment}", mistake: :unclear_comment }
  }

  var runs = List<Run>()
  for word in words {
    if is_label(word) { continue }
    if may_have_thousands(word) { fail Unreadable { word, mistake: :unclear_commas } }
    for entry in word.split(',') {
      if not entry.is_empty() { runs.push(read_entry(entry)) }
    }
  }

  runs
}

fn is_label(word: Str) -> Bool { labels.has(word.lower_ascii()) }

// "12,345" is one number to a person, and two to a spreadsheet, which may add empty cells.
fn may_have_thousands(word: Str) -> Bool {
  word.split('-').list().any(number => {
    groups = number.split(',').list().filter(group => not group.is_empty())
    groups.size > 1 and 1 <= groups[0].size <= 3 and groups[1..].all(group => group.size == 3)
  })
}

// Many countries mark thousands with a no-break space, and web pages put one between numbers.
fn may_have_spaced_thousands(word: Str) -> Bool {
  parts = word.split_text(no_break_space).list()
  for i in 1..parts.size {
    (before, after) =
      (parts[i - 1].bytes.reversed().skip(0, digits), parts[i].bytes.skip(0, digits))
    if 1 <= before <= 3 and after == 3 { return true }
  }

  false
}

fn read_entry(entry: Str) -> Run {
  (from, to) = entry.cut('-')
  (some(first), some(last)) = (read_number(from), read_number(to else from))
    else fail Unreadable { word: entry, mistake: :not_a_number }
  if last < first { fail Unreadable { word: entry, mistake: :backward } }
  Run { start: first, end: last + 1 }
}

fn read_number(text: Str) -> Int? {
  lower = text.lower_ascii()
  number = try if lower.strip_prefix("0x") is some(hex) {
    hex.parse_digits(16)
  } else {
    lower.parse_digits(10)
  }

  // A run ends one past its last number, so that has to fit too.
  if number < Int.max_value() { number } else { none }
}
