// What a written list means to whoever reads it, for the claims on the files that the page writes.
// None of this is run, and it shares nothing with the code that writes or reads a list.
import ./fill { Fill }
import ./runs { Run, RunSet, covers }

// The first and last sector of each entry, in order. One that can't be read gives -1.
pub spec fn spans_in(text: [u8]) -> [(Int, Int)] {
  text.parts('\n').flat_map(line => spans_on(line))
}

pub spec fn spans_on(line: [u8]) -> [(Int, Int)] {
  if line.is_empty() or line[0] == '#' { return [] }
  (first, last) = line.cut('-')
  [(parsed_int(first) else -1, parsed_int(last else first) else -1)]
}

pub spec fn spans_of(runs: [Run]) -> [(Int, Int)] { runs.map(run => (run.start, run.end - 1)) }

// The line by which a list owns up to lines that were lost before it was written.
pub spec fn unread_note(count: Int) -> [u8] {
  if count == 0 { return [] }
  "# Incomplete: {count.with_noun("line")} of the list couldn't be read.\n"
}

// The line by which the sectors to swap own up to fills that are left out of them.
pub spec fn misfit_note(count: Int) -> [u8] {
  if count == 0 { return [] }
  "# Incomplete: {count.with_noun("fill doesn't", "fills don't")} fit.\n"
}

pub spec fn fill_notes(fills: [Fill]) -> [u8] {
  fills.flat_map(fill => "# Fill: {fill.low} {fill.high} {fill.form.name}\n".bytes)
}

pub proof fn spans_hold_each_once(set: RunSet) {
  claim every sector: Int {
    spans_of(set.runs).count(((first, last)) => first <= sector <= last)
      == Int(covers(set.runs, sector))
  }
}

pub proof fn reads_line_by_line(line: [u8], rest: [u8]) {
  require not line.has('\n')
  claim spans_in(line + ['\n'] + rest) == spans_on(line) + spans_in(rest)
}

pub proof fn reads_one_more_line(text: [u8], line: [u8]) {
  require (text.is_empty() or text[text.size - 1] == '\n') and not line.has('\n')
  claim spans_in(text + line + ['\n']) == spans_in(text) + spans_on(line)

  reads_line_by_line(line, [])
  if not text.is_empty() {
    earlier = text[..text.size - 1]
    prove text == earlier + ['\n'] + []
    parts_join(earlier, '\n', line + ['\n'])
  }
}
