// A drive test's list, as the page holds it, saves it and undoes changes to it.
import json { Json }
import ./fill { Fill, max_fills }

// A range takes only a few characters to type, so without a limit a slip could hang the page.
pub const max_errors = 50_000

pub type LineCount = Int where it >= 0

// `reported` has every sector that's listed as bad, whether or not the layout has a place for it.
// Saved text that breaks these limits is ignored.
pub data Report {
  name: Text,
  reported: List<Int>,
  unread_lines: LineCount = 0,
  fills: List<Fill> = [],
}
  where reported.size <= max_errors,
    reported.all(sector => 0 <= sector < Int.max_value()),
    fills.size <= max_fills,
    Set.of(fills).size == fills.size,
    fills.all(fill => reported.has(fill.low) and reported.has(fill.high))

pub Report is Json { reported as "errors" }
