// The steps that prove the numbering in layout.stet.
part of layout

proof fn zones_in_order(layout: Layout, outer: Int, inner: Int) {
  require 0 <= outer <= inner <= layout.zones
  claim sectors_before(layout, outer) <= sectors_before(layout, inner)
  decreases inner

  if outer < inner { zones_in_order(layout, outer, inner - 1) }
}

proof fn lies_in_its_zone(layout: Layout, place: Place) {
  require layout.has_place(place)

  spec zone = layout.zone_of(place.track)
  claim 0 <= zone < layout.zones
  claim 0
    <= layout.laps_before(place) * layout.sectors_on(place.track) + place.position
    < layout.zone_size(zone)

  prove 0 <= layout.laps_before(place) < layout.tracks_per_zone * layout.surfaces
}

proof fn numbers_differ(layout: Layout, a: Place, b: Place) {
  require layout.has_place(a) and layout.has_place(b)
  require layout.sector_at(a) == layout.sector_at(b)
  claim a == b

  (zone_a, zone_b) = (layout.zone_of(a.track), layout.zone_of(b.track))
  lies_in_its_zone(layout, a)
  lies_in_its_zone(layout, b)
  if zone_a < zone_b { zones_in_order(layout, zone_a + 1, zone_b) }
  if zone_b < zone_a { zones_in_order(layout, zone_b + 1, zone_a) }
  prove zone_a == zone_b
  lap_size = layout.sectors_on(a.track)
  digits_agree(lap_size, layout.laps_before(a), a.position, layout.laps_before(b), b.position)

  // Equal laps then give the same track and surface, in the same way.
  width = layout.tracks_per_zone
  digits_agree(layout.surfaces, a.track % width, a.surface, b.track % width, b.surface)
}

// A number has only one quotient and remainder.
proof fn digits_agree(base: Int, high_a: Int, low_a: Int, high_b: Int, low_b: Int) {
  require 0 <= low_a < base and 0 <= low_b < base
  require high_a * base + low_a == high_b * base + low_b
  claim high_a == high_b and low_a == low_b
}

proof fn digits_in_order(base: Int, high_a: Int, low_a: Int, high_b: Int, low_b: Int) {
  require 0 <= low_a < base and 0 <= low_b < base
  require high_a * base + low_a <= high_b * base + low_b
  claim high_a <= high_b
}
