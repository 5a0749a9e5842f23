// How much of the platter a defect takes up, with the good sectors that lie among its own.
import math { tau }
import ./clockwise { turn_from }
import ./geometry { radius_at, track_pitch }
import ./layout { Layout, Place }
import ./reach { Reach }

// A part of a track, in turns from the defect's origin.
data Span { from: F64, to: F64 }

// A point counts if the defect is close by all round it: before and after it on its own track or
// those further out, and likewise further in. So a patch is made solid, and a line gets no wider.
// The places come in their clockwise order, and the answer is in square millimeters.
pub fn footprint_of(layout: Layout, places: [Place], reach: Reach) -> F64 {
  var from_outside = Map<Int, List<Span>>(), from_inside = Map<Int, List<Span>>()
  for place in places {
    span = Span {
      from: turn_from(layout, places[0], place, 0),
      to: turn_from(layout, places[0], place, 2),
    }

    // The half keeps rounding from deciding whether a gap of whole sectors is bridged.
    bridge = (2.0 * F64(reach.sectors) - 0.5) / F64(layout.sectors_on(place.track))
    for step in 0..=reach.tracks {
      add_span(edit from_outside.get_or_insert(place.track + step, []), span, bridge)
      add_span(edit from_inside.get_or_insert(place.track - step, []), span, bridge)
    }
  }

  var area = 0.0
  for track, spans in from_outside {
    others = from_inside.get(track) else continue
    area += shared_turns(spans, others) * tau * radius_at(layout, F64(track) + 0.5)
  }

  area * track_pitch(layout)
}

fn add_span(edit spans: List<Span>, next: Span, bridge: F64) {
  if spans.last() is some(last) and next.from - last.to < bridge {
    spans[spans.size - 1].to = max(last.to, next.to)
  } else {
    spans.push(next)
  }
}

// Each list is in order, and has no overlaps of its own.
fn shared_turns(ours: [Span], theirs: [Span]) -> F64 {
  var shared = 0.0, i = 0, j = 0
  while ours.get(i) is some(a) and theirs.get(j) is some(b) {
    shared += max(min(a.to, b.to) - max(a.from, b.from), 0.0)
    if a.to < b.to { i += 1 } else { j += 1 }
  }

  shared
}

// In the usual layout's outer zone, a sector is about 0.24 mm by 0.108 mm.
fn sectors_covered(spots: [(Int, Int)]) -> F64 {
  places = spots.map(((track, position)) => Place { surface: 0, track, position })
  (footprint_of(Layout {}, places, Reach { tracks: 3, sectors: 3 }) / 0.026).round()
}

test "the sectors between four corners are filled in, unless the corners are far apart" {
  expect sectors_covered([(0, 0), (4, 0), (0, 3), (4, 3)]) == 5.0 * 4.0
  expect sectors_covered([(0, 0), (9, 0), (0, 9), (9, 9)]) == 4.0
}

test "a slanting line and a corner cover only their own sectors" {
  expect sectors_covered([(0, 0), (1, 1), (2, 2), (3, 3), (4, 4)]) == 5.0
  expect sectors_covered([(0, 0), (1, 0), (2, 0), (2, 1), (2, 2)]) == 5.0
}
