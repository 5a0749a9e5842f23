// What tells a spot, an arc and a scratch apart.

// A defect that's shorter than this many millimeters is a spot.
pub const spot_length = 2.0

// So is one that's less than this many times as long as it's wide.
pub const spot_slimness = 4.0

// An arc goes at least this many times as far along the tracks as across them.
pub const arc_slimness = 10.0

pub table Kind | label: Str | singular: Str | plural: Str {
  scratch      | "Scratch"  | "scratch"     | "scratches"
  arc          | "Arc"      | "arc"         | "arcs"
  spot         | "Spot"     | "spot"        | "spots"
}

// A defect that covers this many square millimeters is a spot if it's shorter than this, since it's
// then too wide for a scratch or an arc.
pub fn slim_length(area: F64) -> F64 { (spot_slimness * area).sqrt() }

pub table kind_of(is_small_or_round: Bool, follows_tracks: Bool) -> Kind {
  true  | _     => :spot
  false | true  => :arc
  false | false => :scratch
}
