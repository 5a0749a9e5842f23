// The steps that prove that the overlap in survey.stet is never negative.
part of survey

proof fn sharing_saves_spares(settings: Settings, damaged: [Int], defects: [Defect]) {
  require every defect in defects { defect.spares == spares_needed(settings, defect.sectors) }
  require every sector in damaged {
    any defect in defects { defect.sectors.has(sector) }
  }

  claim spares_needed(settings, damaged) <= defects.sum(defect => defect.spares)
  decreases defects.size

  last = defects.last() else return
  others = damaged.filter(sector => not last.sectors.has(sector))
  sharing_saves_spares(settings, others, defects[..defects.size - 1])
  count_either(
    range_list(0, settings.layout.sector_count()),
    sector => needs_spare(settings.layout, damaged, settings.margin(), sector),
    sector => needs_spare(settings.layout, others, settings.margin(), sector),
    sector => needs_spare(settings.layout, last.sectors, settings.margin(), sector),
  )
}

proof fn count_either(
  sectors: [Int],
  whole: fn(Int) -> Bool,
  a: fn(Int) -> Bool,
  b: fn(Int) -> Bool,
) {
  require every sector in sectors {
    if whole(sector) { a(sector) or b(sector) }
  }

  claim sectors.count(whole) <= sectors.count(a) + sectors.count(b)

  if sectors.size > 0 { count_either(sectors[1..], whole, a, b) }
}
