// The files that the page can write about a drive.
import csv
import ./error_list { write_list }
import ./runs { RunSet }
import ./sectors { Sectors }
import ./survey { Survey }

const headings: List<Text> = [
  "defect", "kind", "surface", "length_mm", "bad_sectors", "spares_on_its_own",
  "outer_track", "inner_track", "start_degrees", "sweep_degrees",
]

pub fn defects_csv(survey: Survey) -> Text {
  var out = csv.Writer.for_programs(',')
  out.write_row(headings)
  for index, defect in survey.defects {
    shape = defect.shape
    out.write_row([
      "{index + 1}",
      shape.kind.name,
      "{defect.surface}",
      shape.length.to_fixed(3),
      "{defect.errors.size}",
      "{defect.spares}",
      "{shape.outer_track}",
      "{shape.inner_track}",
      (shape.sweep.start * 360.0).to_fixed(2),
      (shape.sweep.size * 360.0).to_fixed(2),
    ])
  }

  out.take_text()
}

// Each sector that takes a spare is listed once.
pub fn spares_list(survey: Survey) -> Text {
  warning = if survey.strays > 0 {
    "# Incomplete: the layout has no place for {survey.strays} of the errors.\n"
  } else {
    ""
  }

  "# Sectors to swap for spares: {survey.spare_count}\n{warning}{write_list(survey.spares.runs)}"
}

pub fn errors_list(errors: Sectors) -> Text {
  "# Bad sectors: {errors.size()}\n{write_list(RunSet.of_sectors(errors.numbers).runs)}"
}
