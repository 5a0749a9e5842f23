// What the list of defects shows.
import fields
import ../rules/kind { Kind }
import ../rules/survey { Survey, spares_needed }
import ./words { defect_name }

pub data Row {
  index: Int,
  name: Text,
  kind: Kind,
  surface: Int,
  length: F64,
  errors: Int,
  spares: Int,
}

pub Row is fields.Fields

pub fn rows_of(survey: Survey) -> List<Row> {
  claim result.size == survey.defects.size and every index, row in result {
    defect = survey.defects[index]
    row.index == index
      and row.kind == defect.shape.kind
      and identical(row.length, defect.shape.length)
      and row.spares == spares_needed(survey.settings, defect.sectors)
      and row.errors == defect.errors.size
      and every sector in defect.sectors {
        row.surface == survey.settings.layout.place_of(sector).surface
      }
  }

  // The columns add up to the totals that are shown beside them.
  claim result.sum(row => row.errors) == survey.errors.size()
  claim result.sum(row => row.spares) == survey.spare_count + survey.overlap()
  claim every kind: Kind {
    result.count(row => row.kind == kind) == survey.count_of(kind)
  }

  List.filled_by(survey.defects.size, index => {
    defect = survey.defects[index]
    Row {
      index,
      name: defect_name(defect.shape, index),
      kind: defect.shape.kind,
      surface: defect.surface,
      length: defect.shape.length,
      errors: defect.errors.size,
      spares: defect.spares,
    }
  })
}
