import ./fill { FillForm, fill_between }
import ./helpers { small }
import ./list_reader { read_list }
import ./sectors { Sectors }
import ./survey { Gap, Settings, survey_of }

test "both lists read back with the count of unread lines that they were written with" (
  errors: List<u16>,
  count: Size,
) {
  survey = survey_of(Settings { layout: small }, Sectors.of(errors.map(it => Int(it))), count)
  for text in [spares_list(survey), errors_list(survey)] {
    reading = read_list(text)
    expect reading.unread_lines() == count and reading.problems.is_empty()
    expect text.contains("couldn't be read") == (count > 0)
  }
}

// The small drive has 480 sectors, so some of these have no place.
type Number = Int where 0 <= it < 500

test "the bad sectors read back with the same fills, defects, spares and verdict" (
  others: List<Number>,
  lines: List<(Number, Number, FillForm)>,
  unread_lines: Bool,
  gap: Gap,
) {
  settings = Settings { layout: small, gap, spare_pool: 200 }
  different = Set.of(lines.filter_map(((a, b, form)) => fill_between(a, b, form))).keys()
  fills = different[..min(different.size, 100)]
  errors = others.map(it => Int(it)) + fills.map(it => it.low) + fills.map(it => it.high)
  survey = survey_of(settings, Sectors.of(errors), Int(unread_lines), fills)
  reading = read_list(errors_list(survey))
  expect reading.can_load() and reading.problems.is_empty() and reading.crowded_lines == 0
  loaded = reading.sectors() else panic("the list is short")
  again = survey_of(settings, loaded, reading.unread_lines(), reading.fills)
  expect again == survey and again.verdict() == survey.verdict()

  // The sectors to swap are a plain list, whose note on fills isn't a count of lines.
  spares = read_list(spares_list(survey))
  expect spares.found == survey.spares and spares.fills.is_empty()
  expect spares.unread_lines() == survey.unread_lines
}
