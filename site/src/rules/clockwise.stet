// Reads a defect clockwise from a start of its own, so that the zero angle plays no part in
// measuring it.
//
// Each angle here is worked out in whole numbers and rounded once. So a defect that's moved round
// the platter gives the very same numbers, and rounding can't tip a choice another way.
import ./geometry { turn_at }
import ./layout { Layout, Place }

// The indexes of the places, clockwise from just after the widest gap between them. Where gaps tie,
// as they do all round a ring, what comes after them decides. The places come in order of their
// numbers, so of two at one angle the outer is first.
pub fn clockwise_order(layout: Layout, places: [Place]) -> List<Int> {
  starts = places.map(place => turn_at(layout, place, 0.0))
  var order = List.filled_by(places.size, index => Int(index))
  order.sort_by(index => starts[index])

  // Before the first place comes the one that ends last, a turn earlier.
  var furthest = places.max_by(place => turn_at(layout, place, 1.0)) else return order
  furthest.position -= layout.sectors_on(furthest.track)
  var overlaps = List<(F64, Int)>()
  for index in order {
    place = places[index]
    overlaps.push((turns_between(layout, place, after(furthest)), place.track))
    if turns_between(layout, after(furthest), after(place)) > 0.0 { furthest = place }
  }

  order.rotate_left(least_rotation(overlaps))
  order
}

// How far it is clockwise from where `origin` begins to where `place` does, or with 1 or 2 `halves`
// of a sector more, to its middle or its end.
pub fn turn_from(layout: Layout, origin: Place, place: Place, halves: Int) -> F64 {
  (here, there) = (layout.sectors_on(origin.track), layout.sectors_on(place.track))
  start = (place.position * here - origin.position * there).floor_mod(here * there)
  F64(2 * start + halves * here) / F64(2 * here * there)
}

fn turns_between(layout: Layout, from: Place, to: Place) -> F64 {
  (here, there) = (layout.sectors_on(from.track), layout.sectors_on(to.track))
  F64(to.position * here - from.position * there) / F64(here * there)
}

fn after(place: Place) -> Place { Place { ..place, position: place.position + 1 } }

// Where to start reading a circle of items so that it sorts first. Two starts are compared until
// they differ, which rules out the loser and each start that it passed on the way.
fn least_rotation(items: [(F64, Int)]) -> Int {
  size = items.size
  var best = 0, rival = 1, matched = 0
  while rival < size and matched < size {
    (ours, theirs) = (items[(best + matched) % size], items[(rival + matched) % size])
    if ours == theirs {
      matched += 1
    } else if ours < theirs {
      (rival, matched) = (rival + matched + 1, 0)
    } else {
      (best, matched) = (max(best + matched + 1, rival), 0)
      rival = best + 1
    }
  }

  best
}

test "no rotation sorts before the least, of any eight items or fewer" {
  for size in 1..=8 {
    for digits in 0..3.pow(size) {
      items = List.filled_by(size, i => (0.0, digits / 3.pow(i) % 3))
      least = least_rotation(items)
      for start in 0..size {
        expect items[least..] + items[..least] <= items[start..] + items[..start]
      }
    }
  }
}

test "a defect is read from after its widest gap, over the zero angle and through zones" {
  // Track 0 has 1,200 sectors and track 200 has 600.
  spots = [(0, 3), (0, 1190), (200, 1), (200, 598)]
  places = spots.map(((track, position)) => Place { surface: 0, track, position })
  expect clockwise_order(Layout {}, places) == [1, 3, 2, 0]
  expect turn_from(Layout {}, places[1], places[2], 2) == 14.0 / 1200.0
}
