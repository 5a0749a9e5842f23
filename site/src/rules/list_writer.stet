// Writes a list of sector numbers as text, which list_reader.stet can read back.
import ./list_format { reads_one_more_line, spans_in, spans_of, spans_on }
import ./runs { Run }

// Each run has a line.
pub fn write_list(runs: [Run]) -> Text {
  claim spans_in(result) == spans_of(runs)

  var text = ""
  for at, run in runs {
    invariant spans_in(text) == spans_of(runs[..at])
    invariant text.is_empty() or text[text.size - 1] == '\n'

    entry = entry_for(run)
    proof reads_one_more_line(text, entry)
    text.add("{entry}\n")
  }

  text
}

fn entry_for(run: Run) -> Text {
  claim spans_on(result) == [(run.start, run.end - 1)] and not result.bytes.has('\n')

  if run.size() == 1 { "{run.start}" } else { "{run.start}-{run.end - 1}" }
}
