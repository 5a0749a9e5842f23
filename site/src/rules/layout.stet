// The invented layout of a drive, and how its sectors are numbered.
//
// Track 0 is at the rim. The tracks come in zones of equal width, and each zone's tracks hold more
// sectors than those of the next zone in. Numbering goes once round track 0 of each surface in
// turn, then round track 1 of each, and so on. Everything counts from 0.
import json { Json }
import ./runs { Run }

part layout_lemmas

pub type SurfaceCount = Int where 1 <= it <= 8, "A drive has from 1 to 8 surfaces."
pub type ZoneCount = Int where 2 <= it <= 16, "A surface has from 2 to 16 zones."
pub type ZoneWidth = Int where 1 <= it <= 500, "A zone has from 1 to 500 tracks."
pub type InnerSectors = Int where 32 <= it <= 5000, "An inner track has from 32 to 5,000 sectors."
pub type ZoneStep = Int where 1 <= it <= 500, "A zone adds from 1 to 500 sectors to a track."

// `zone_step` is how many more sectors a track holds than one in the next zone in.
pub data Layout {
  surfaces: SurfaceCount = 4,
  zones: ZoneCount = 6,
  tracks_per_zone: ZoneWidth = 40,
  inner_sectors: InnerSectors = 600,
  zone_step: ZoneStep = 120,
}

pub Layout is Json

// `position` counts sectors clockwise from the zero angle.
pub data Place { surface: Int, track: Int, position: Int }

pub fn Layout.track_count(self) -> Int { @zones * @tracks_per_zone }

pub fn Layout.zone_of(self, track: Int) -> Int { track / @tracks_per_zone }

pub fn Layout.sectors_in_zone_track(self, zone: Int) -> Int {
  @inner_sectors + (@zones - 1 - zone) * @zone_step
}

pub fn Layout.sectors_on(self, track: Int) -> Int { @sectors_in_zone_track(@zone_of(track)) }

fn Layout.zone_size(self, zone: Int) -> Int {
  @tracks_per_zone * @surfaces * @sectors_in_zone_track(zone)
}

spec fn sectors_before(layout: Layout, zone: Int) -> Int {
  if zone <= 0 {
    0
  } else {
    sectors_before(layout, zone - 1) + layout.zone_size(zone - 1)
  }
}

// The number of a zone's first sector. One past the last zone, that's the size of the drive.
pub fn Layout.zone_start(self, zone: Int) -> Int {
  require 0 <= zone <= @zones
  claim result == sectors_before(self, zone)
  claim 0 <= result < 1 << 30
  claim never panics

  var start = 0
  for earlier in 0..zone {
    invariant start == sectors_before(self, earlier) and 0 <= start <= earlier * 50_000_000

    start += @zone_size(earlier)
  }

  start
}

pub fn Layout.sector_count(self) -> Int { @zone_start(@zones) }

pub fn Layout.has_sector(self, sector: Int) -> Bool { 0 <= sector < @sector_count() }

pub fn Layout.has_place(self, place: Place) -> Bool {
  0 <= place.surface < @surfaces
    and 0 <= place.track < @track_count()
    and 0 <= place.position < @sectors_on(place.track)
}

// How many whole tracks the numbering goes round in a place's zone before it comes to the place.
fn Layout.laps_before(self, place: Place) -> Int {
  (place.track % @tracks_per_zone) * @surfaces + place.surface
}

pub fn Layout.sector_at(self, place: Place) -> Int {
  require @has_place(place)
  claim @has_sector(result)
  claim never panics

  zone = @zone_of(place.track)
  proof lies_in_its_zone(self, place)
  proof zones_in_order(self, zone + 1, @zones)
  @zone_start(zone) + @laps_before(place) * @sectors_on(place.track) + place.position
}

pub fn Layout.place_of(self, sector: Int) -> Place {
  require @has_sector(sector)
  claim @has_place(result) and @sector_at(result) == sector
  claim never panics
  claim terminates

  var zone = 0, offset = sector
  while offset >= @zone_size(zone) {
    invariant 0 <= zone < @zones and 0 <= offset == sector - sectors_before(self, zone)

    offset -= @zone_size(zone)
    zone += 1
  }

  lap_size = @sectors_in_zone_track(zone)
  laps = offset / lap_size
  track = zone * @tracks_per_zone + laps / @surfaces
  prove 0 <= laps < @tracks_per_zone * @surfaces
  prove 0 <= laps / @surfaces < @tracks_per_zone
  prove @zone_of(track) == zone and track % @tracks_per_zone == laps / @surfaces
  Place { surface: laps % @surfaces, track, position: offset % lap_size }
}

// The sectors of one track of one surface, which are numbered without a break.
pub fn Layout.lap(self, surface: Int, track: Int) -> Run {
  require 0 <= surface < @surfaces and 0 <= track < @track_count()
  claim result.size() == @sectors_on(track) and result.end <= @sector_count()
  claim every sector in 0..@sector_count() {
    place = @place_of(sector)
    result.has(sector) == (place.surface == surface and place.track == track)
      and (not result.has(sector) or place.position == sector - result.start)
  }

  start = @sector_at(Place { surface, track, position: 0 })
  prove @sector_at(Place { surface, track, position: @sectors_on(track) - 1 }) < @sector_count()
  prove every sector in start..start + @sectors_on(track) {
    @place_of(sector) == Place { surface, track, position: sector - start }
  } by {
    every_place_has_its_own_number(self, Place { surface, track, position: sector - start })
  }

  Run { start, end: start + @sectors_on(track) }
}

// With the claim on `place_of`, this pairs sector numbers and places off one to one.
pub proof fn every_place_has_its_own_number(layout: Layout, place: Place) {
  require layout.has_place(place)
  claim layout.place_of(layout.sector_at(place)) == place

  numbers_differ(layout, place, layout.place_of(layout.sector_at(place)))
}

// On one surface, a lower number is never further in.
pub proof fn numbers_go_inward(layout: Layout, a: Place, b: Place) {
  require layout.has_place(a) and layout.has_place(b) and a.surface == b.surface
  require layout.sector_at(a) < layout.sector_at(b)
  claim a.track <= b.track

  (zone_a, zone_b) = (layout.zone_of(a.track), layout.zone_of(b.track))
  lies_in_its_zone(layout, a)
  lies_in_its_zone(layout, b)
  if zone_b < zone_a { zones_in_order(layout, zone_b + 1, zone_a) }
  prove layout.sector_at(a) >= sectors_before(layout, zone_a)
  prove layout.sector_at(b) < sectors_before(layout, zone_b + 1)
  if zone_a == zone_b {
    digits_in_order(
      layout.sectors_on(a.track),
      layout.laps_before(a),
      a.position,
      layout.laps_before(b),
      b.position,
    )
  }
}

pub proof fn outer_tracks_hold_more(layout: Layout, outer: Int, inner: Int) {
  require 0 <= outer <= inner < layout.track_count()
  claim layout.sectors_on(outer) >= layout.sectors_on(inner)
  claim if layout.zone_of(outer) != layout.zone_of(inner) {
    layout.sectors_on(outer) > layout.sectors_on(inner)
  }
}
