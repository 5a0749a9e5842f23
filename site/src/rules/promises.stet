// The brief's rules about defects, in terms of what the page looks up. Each is proved of every
// Survey, and none is ever run. A filled sector counts in them as an error does.
import ./grouping { are_neighbors, is_clean_cut }
import ./layout { Place, every_place_has_its_own_number }
import ./reach { the_zero_angle_is_no_edge }
import ./survey { Survey }

pub proof fn every_error_has_a_defect(survey: Survey, sector: Int) {
  claim survey.owners.has(sector)
    == ((survey.reported.numbers.has(sector) and survey.settings.layout.has_sector(sector))
      or survey.filling.filled.has(sector))
}

pub proof fn surfaces_never_join(survey: Survey, a: Int, b: Int) {
  require survey.damaged.numbers.has(a) and survey.damaged.numbers.has(b)
  require survey.settings.layout.place_of(a).surface != survey.settings.layout.place_of(b).surface
  claim survey.owners.get(a) != survey.owners.get(b)
}

pub proof fn neighbors_share_a_defect(survey: Survey, a: Int, b: Int) {
  require survey.damaged.numbers.has(a) and survey.damaged.numbers.has(b)
  require are_neighbors(survey.settings.layout, a, b, survey.settings.reach())
  claim survey.owners.get(a) == survey.owners.get(b)

  prove survey.defects[survey.owners[a]].sectors.has(b)
}

// Two sectors are never joined unless a chain of neighbors links them.
pub proof fn clean_cuts_part_defects(survey: Survey, side: [Int], a: Int, b: Int) {
  require is_clean_cut(
    survey.settings.layout,
    survey.damaged.numbers,
    survey.settings.reach(),
    side,
  )
  require survey.damaged.numbers.has(a) and side.has(a) and not side.has(b)
  claim survey.owners.get(a) != survey.owners.get(b)

  defect = survey.defects[survey.owners[a]]
  prove not defect.sectors.has(b)
}

// Whatever the settings, the zero angle never parts a track's last sector from the first of that
// track or of the next, even in another zone.
pub proof fn stays_whole_over_zero(survey: Survey, last: Place, first: Place) {
  spec layout = survey.settings.layout

  require layout.has_place(last) and layout.has_place(first)
  require last.position == layout.sectors_on(last.track) - 1 and first.position == 0
  require last.surface == first.surface and (last.track - first.track).abs() <= 1
  require survey.owners.has(layout.sector_at(last)) and survey.owners.has(layout.sector_at(first))

  claim survey.owners.get(layout.sector_at(last)) == survey.owners.get(layout.sector_at(first))

  // Both numbers lead back to their places, which are neighbors.
  every_place_has_its_own_number(layout, last)
  every_place_has_its_own_number(layout, first)
  the_zero_angle_is_no_edge(layout, last, first, survey.settings.reach())
  neighbors_share_a_defect(survey, layout.sector_at(last), layout.sector_at(first))
}

// No defect spans a band of good tracks that's wider than the gap. `from` is the band's first
// track.
pub proof fn a_clean_band_parts_defects(survey: Survey, from: Int, outer: Int, inner: Int) {
  spec layout = survey.settings.layout
  spec damaged = survey.damaged.numbers

  require damaged.has(outer) and damaged.has(inner)
  require layout.place_of(outer).track < from <= layout.place_of(inner).track
  require every sector in damaged {
    layout.place_of(sector).surface != layout.place_of(outer).surface
      or not from <= layout.place_of(sector).track <= from + survey.settings.gap
  }

  claim survey.owners.get(outer) != survey.owners.get(inner)

  surface = layout.place_of(outer).surface
  outside = damaged.filter(
    it => layout.place_of(it).surface == surface and layout.place_of(it).track < from
  )
  clean_cuts_part_defects(survey, outside, outer, inner)
}
