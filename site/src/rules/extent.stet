// Where a defect lies and how large it is, as far as that's known before a line is drawn on it.
import math { tau }
import ./clockwise { clockwise_order, turn_from }
import ./footprint { footprint_of }
import ./geometry { Polar, middle_of, radius_at, track_pitch }
import ./layout { Layout, Place }
import ./reach { Reach }
import ./sectors { Sectors }
import ./spine { mean }
import ./sweep { Sweep, sweep_of }

// Lengths are in millimeters, and the angles of `middles` count from `origin`.
pub data Extent {
  order: List<Int>,      // The sectors' indexes, clockwise.
  origin: Place,         // The first in that order.
  middles: List<Polar>,  // The sectors' middles, in that order.
  outer_track: Int,
  inner_track: Int,
  sweep: Sweep,
  across: F64,       // How far it goes across the tracks.
  full_turn: F64,    // How far it is round the spindle, at the defect's mean radius.
  area: F64,         // Its footprint.
  sector_size: F64,  // The longest side of any of its sectors.
}

// `reach` is the one that joined these sectors.
pub fn extent_of(layout: Layout, sectors: Sectors, reach: Reach) -> Extent {
  numbered = sectors.numbers.map(sector => layout.place_of(sector))
  order = clockwise_order(layout, numbered)
  places = order.map(index => numbered[index])
  origin = places.first() else panic("a defect has at least one sector")
  tracks = places.map(place => place.track)
  (outer_track, inner_track) = (tracks.min() else origin.track, tracks.max() else origin.track)
  middles = places.map(place => Polar {
    radius: radius_at(layout, F64(place.track) + 0.5),
    turn: turn_from(layout, origin, place, 1).floor_mod(1.0),
  })

  longest_sector = places.map(place => sector_length(layout, place)).max() else 0.0
  full_turn = tau * mean(middles.map(middle => middle.radius))
  Extent {
    order,
    origin,
    middles,
    outer_track,
    inner_track,
    sweep: sweep_of(layout, origin, places),
    across: radius_at(layout, F64(outer_track)) - radius_at(layout, F64(inner_track + 1)),
    full_turn,
    area: if places.size == 1 { 0.0 } else { footprint_of(layout, places, reach) },
    sector_size: max(track_pitch(layout), longest_sector),
  }
}

// How far it goes along the tracks.
pub fn Extent.along(self) -> F64 { @sweep.size * @full_turn }

// How far it goes in the direction that it mostly runs.
pub fn Extent.span(self) -> F64 { max(@across, @along()) }

// A line whose corners were closer than two sectors would zigzag from one sector to the next.
pub fn Extent.least_step(self) -> F64 { 2.0 * @sector_size }

fn sector_length(layout: Layout, place: Place) -> F64 {
  tau * middle_of(layout, place).radius / F64(layout.sectors_on(place.track))
}
