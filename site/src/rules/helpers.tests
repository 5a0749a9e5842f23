// The layouts and the faint scratch that the rules' tests share, and a slow model of nearness that
// shares nothing with reach.stet.
import ./fill { Fill }
import ./layout { Layout, Place }
import ./reach { Reach }

// Its tracks are 26 / 240 mm apart, and track 0 has 1,200 sectors at a radius of 45.946 mm.
pub const usual = Layout {}

// Tracks 0 to 2 hold 48 sectors, and tracks 3 to 5 hold 32. That makes 480 on the two surfaces.
pub const small = Layout {
  surfaces: 2,
  zones: 2,
  tracks_per_zone: 3,
  inner_sectors: 32,
  zone_step: 16,
}

pub type SmallSector = Int where 0 <= it < 480

// Five sectors down position 300 of tracks 5 to 34, on surface 0 of the usual layout. One fill goes
// down it from end to end, and the other goes across it on track 16.
pub const faint: List<Int> = [24_300, 57_900, 96_300, 129_900, 163_500]
pub const down = Fill { low: 24_300, high: 163_500, form: :straight }
pub const across = Fill { low: 77_080, high: 77_120, form: :round }

pub fn at(layout: Layout, surface: Int, track: Int, position: Int) -> Int {
  layout.sector_at(Place { surface, track, position })
}

// Cuts a turn of the small drive into 96 slices, which fit both zones, and looks for one in common.
pub fn is_near_by_slices(center: Int, other: Int, reach: Reach) -> Bool {
  (a, b) = (small.place_of(center), small.place_of(other))
  if a.surface != b.surface or (a.track - b.track).abs() > reach.tracks { return false }
  (width_a, width_b) = (if a.track < 3 { 2 } else { 3 }, if b.track < 3 { 2 } else { 3 })
  for slice in (a.position - reach.sectors) * width_a..(a.position + 1 + reach.sectors) * width_a {
    if slice.floor_mod(96) / width_b == b.position { return true }
  }

  false
}
