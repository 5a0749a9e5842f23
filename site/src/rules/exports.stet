// The files that the page can write about a drive.
import csv
import ./fill { Fill }
import ./filling { misfit_sentence }
import ./list_format {
  fill_notes, misfit_note, reads_line_by_line, spans_hold_each_once, spans_in, spans_of,
  unread_note,
}
import ./list_notes { bad_sectors_note, fill_note, incomplete_note, unread_sentence }
import ./list_writer { write_list }
import ./runs { RunSet }
import ./spares { needs_spare }
import ./survey { Survey }

const headings: List<Text> = [
  "defect", "kind", "surface", "length_mm", "bad_sectors", "spares_on_its_own",
  "outer_track", "inner_track", "start_degrees", "sweep_degrees", "filled_sectors",
]

pub fn defects_csv(survey: Survey) -> Text {
  var out = csv.Writer.for_programs(',')
  out.write_row(headings)
  for index, defect in survey.defects {
    shape = defect.shape
    out.write_row([
      "{index + 1}",
      shape.kind.name,
      "{defect.surface}",
      shape.length.to_fixed(3),
      "{defect.errors.size}",
      "{defect.spares}",
      "{shape.outer_track}",
      "{shape.inner_track}",
      (shape.sweep.start * 360.0).to_fixed(2),
      (shape.sweep.size * 360.0).to_fixed(2),
      "{defect.filled_count()}",
    ])
  }

  out.take_text()
}

// A CSV file has no comments, so its name has to say when errors or fills are missing from it.
pub fn defects_file_name(survey: Survey) -> Text {
  spec is_whole = survey.unread_lines == 0
    and survey.filling.misfits.all(misfit => misfit is none)
    and every error in survey.reported.numbers { survey.owners.has(error) }
  claim result == if is_whole { "defects.csv" } else { "defects-incomplete.csv" }

  if survey.unread_lines > 0 or survey.strays > 0 or survey.misfit_count() > 0 {
    "defects-incomplete.csv"
  } else {
    "defects.csv"
  }
}

// Each sector that takes a spare is listed once, and no other is.
pub fn spares_list(survey: Survey) -> Text {
  claim result.starts_with("# Sectors to swap for spares: {survey.spare_count}\n")
  claim result.bytes.contains(unread_note(survey.unread_lines))
  claim result.bytes.contains(misfit_note(survey.misfit_count()))
  claim spans_in(result).sum(((first, last)) => last - first + 1) == survey.spare_count
  claim every sector: Int {
    spans_in(result).count(((first, last)) => first <= sector <= last) == Int(
      needs_spare(survey.settings.layout, survey.damaged.numbers, survey.settings.margin(), sector)
    )
  }

  proof spans_hold_each_once(survey.spares)
  var text = with_unread_note(survey, with_misfit_note(survey, write_list(survey.spares.runs)))
  if survey.strays > 0 {
    reason = "the layout has no place for {survey.strays} of the errors."
    text = with_comment(incomplete_note(reason), text)
  }

  with_comment("Sectors to swap for spares: {survey.spare_count}", text)
}

// This has every error and fill that was loaded, even those that the layout has no place for.
pub fn errors_list(survey: Survey) -> Text {
  claim result.starts_with("# Bad sectors: {survey.reported.size()}\n")
  claim result.bytes.contains(unread_note(survey.unread_lines))
  claim result.bytes.contains(fill_notes(survey.fills))
  claim every sector: Int {
    spans_in(result).count(((first, last)) => first <= sector <= last)
      == Int(survey.reported.numbers.has(sector))
  }

  set = RunSet.of_sectors(survey.reported.numbers)
  proof spans_hold_each_once(set)
  text = with_unread_note(survey, with_fills(survey.fills, write_list(set.runs)))
  with_comment(bad_sectors_note(survey.reported.size()), text)
}

fn with_fills(fills: [Fill], list: Str) -> Text {
  claim result.bytes == fill_notes(fills) + list.bytes and spans_in(result) == spans_in(list)

  var text: Text = list
  for at, fill in reverse fills {
    invariant text.bytes == fill_notes(fills[at..]) + list.bytes
      and spans_in(text) == spans_in(list)

    text = with_comment(fill_note(fill), text)
  }

  text
}

fn with_misfit_note(survey: Survey, list: Str) -> Text {
  claim result.bytes == misfit_note(survey.misfit_count()) + list.bytes
    and spans_in(result) == spans_in(list)

  if survey.misfit_count() == 0 { return list }
  with_comment(incomplete_note(misfit_sentence(survey.misfit_count())), list)
}

fn with_unread_note(survey: Survey, list: Str) -> Text {
  claim result.bytes == unread_note(survey.unread_lines) + list.bytes
    and spans_in(result) == spans_in(list)

  if survey.unread_lines == 0 { return list }
  with_comment(incomplete_note(unread_sentence(survey.unread_lines)), list)
}

fn with_comment(comment: Str, list: Str) -> Text {
  proved require not comment.bytes.has('\n')
  claim result == "# {comment}\n{list}" and spans_in(result) == spans_in(list)

  proof reads_line_by_line("# {comment}", list)
  "# {comment}\n{list}"
}
