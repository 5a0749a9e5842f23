// The colors in which damaged sectors are drawn.
import ../rules/kind { Kind }
import ../rules/survey { Survey }

// An error has the color of its defect's kind. Filled sectors come first, so that they lie beneath.
pub type Ink = filled | scratch | arc | spot

pub table ink_of(kind: Kind) -> Ink {
  :scratch => :scratch
  :arc     => :arc
  :spot    => :spot
}

// Gives none for a sector that's neither bad nor filled.
pub fn ink_at(survey: Survey, sector: Int) -> Ink? {
  claim (result == :filled) == survey.filling.filled.has(sector)
  claim if survey.errors.numbers.has(sector) {
    result is some(ink) and survey.kind_at(sector) is some(kind) and ink.name == kind.name
  }

  claim (result is none) == not survey.damaged.numbers.has(sector)

  if survey.filling.filled.has(sector) { :filled } else { ink_of(try survey.kind_at(sector)) }
}
