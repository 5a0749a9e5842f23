import ./error_list { read_list }
import ./helpers { small }
import ./sectors { Sectors }
import ./survey { Settings, survey_of }

test "both lists read back with the count of unread lines that they were written with" (
  errors: List<u16>,
  count: Size,
) {
  survey = survey_of(Settings { layout: small }, Sectors.of(errors.map(it => Int(it))), count)
  for text in [spares_list(survey), errors_list(survey)] {
    reading = read_list(text)
    expect reading.unread_lines() == count and reading.problems.is_empty()
    expect text.contains("couldn't be read") == (count > 0)
  }
}
