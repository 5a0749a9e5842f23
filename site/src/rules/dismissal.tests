import ./exports { errors_list }
import ./fill { FillForm, fill_between, max_fills }
import ./helpers { SmallSector, across, down, faint, small }
import ./list_reader { read_list }
import ./runs { Run }
import ./selection { Pick, selection_of }
import ./survey { Settings, survey_of }

fn dismissed(errors: [Int], fills: [Fill], pick: Pick) -> Dismissal? {
  survey = survey_of(Settings {}, Sectors.of(errors), fills: fills)
  dismissal_of(survey, selection_of(survey, pick))
}

fn left(errors: [Int], fills: [Fill], count: Int) -> Dismissal {
  Dismissal { reported: Sectors.of(errors), fills, count }
}

fn between(first: Int, last: Int) -> Pick { :range(Run { start: first, end: last + 1 }) }

test "a defect goes whole, over the zero angle too, and leaves the surface under it" {
  expect dismissed([0, 1199, 1200], [], :sector(0)) == left([1200], [], 2)
}

test "a range takes the errors from its first sector to its last, but none that has no place" {
  expect dismissed([4, 5, 6, 7], [], between(5, 6)) == left([4, 7], [], 2)
  expect dismissed([863_999, 864_000], [], between(0, 900_000)) == left([864_000], [], 1)
}

test "there's nothing to dismiss where sectors are good or only filled" {
  pick = each(Pick.nothing, :sector(24_301), between(400_000, 500_000), between(24_301, 57_899))
  expect dismissed(faint, [down], pick) is none
}

test "a fill stays when an error on its path goes" {
  expect dismissed(faint, [down], between(60_000, 99_000))
    == left([24_300, 57_900, 129_900, 163_500], [down], 1)
}

test "a fill goes with either of its ends, and takes no other fill along" {
  (errors, end) = (faint + [77_080, 77_120], each(24_300, 163_500))
  expect dismissed(errors, [down, across], between(end, end))
    == left(errors.filter(error => error != end), [across], 1)
}

test "a filled sector brings its defect's errors, and isn't counted among them" {
  expect dismissed(faint + [300_000], [down], :sector(29_100)) == left([300_000], [], 5)
}

test "what's left can be exported and loaded again" (
  lines: List<(SmallSector, SmallSector, FillForm)>,
  others: List<SmallSector>,
  unread_lines: u8,
  first: SmallSector,
  last: SmallSector,
) {
  set_time_limit(120s)
  settings = Settings { layout: small }
  var fills = Set.of(lines.filter_map(((a, b, form)) => fill_between(a, b, form))).keys()
  fills.truncate(max_fills)
  errors =
    Sectors.of(fills.map(it => it.low) + fills.map(it => it.high) + others.map(it => Int(it)))
  before = survey_of(settings, errors, unread_lines, fills)
  pick = if first <= last { between(first, last) } else { :sector(errors.numbers.first() else 0) }
  kept = dismissal_of(before, selection_of(before, pick)) else return
  reading = read_list(errors_list(survey_of(settings, kept.reported, unread_lines, kept.fills)))
  expect reading.sectors() == kept.reported and reading.fills == kept.fills
  expect reading.can_load() and reading.unread_lines() == unread_lines
}
