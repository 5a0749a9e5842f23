// Follows a defect from one end to the other, for one that forks, doubles back or winds round
// more than once.
import graph { Search, Step }
import ./geometry { Polar }
import ./grouping { neighbors_of }
import ./layout { Layout }
import ./reach { Reach }
import ./sectors { Sectors }

// The trail has a corner about every this many millimeters, or every `least_step` if that's longer,
// which irons out the sectors' zigzag.
const spacing = 1.0

// The way between the two sectors that are furthest apart, going from neighbor to neighbor.
// `order` has their indexes in clockwise order, and `middles` is in that order too. The search
// knows them by their ranks in it, since it breaks ties by number.
pub fn longest_trail(
  layout: Layout,
  sectors: Sectors,
  reach: Reach,
  order: [Int],
  middles: [Polar],
  least_step: F64,
) -> List<Polar> {
  proved require grouping.are_on(layout, sectors.numbers)

  // Whichever sector is furthest from the first must be at an end.
  end = furthest_trail(layout, sectors, reach, order, middles, 0).last() else 0
  trail =
    furthest_trail(layout, sectors, reach, order, middles, Size(end)).map(rank => middles[rank])
  var corners: List<Polar> = [trail[0]]
  for i, next in trail {
    last = corners[corners.size - 1]
    if i == trail.size - 1 or last.point().distance_to(next.point()) >= max(spacing, least_step) {
      // Angles count on past a whole turn, in whichever direction the trail goes.
      corners.push(Polar { ..next, turn: next.turn - (next.turn - last.turn).round() })
    }
  }

  corners
}

// The ranks of the sectors on the shortest way from `start` to the one that's furthest from it.
fn furthest_trail(
  layout: Layout,
  sectors: Sectors,
  reach: Reach,
  order: [Int],
  middles: [Polar],
  start: Size,
) -> List<Int> {
  proved require grouping.are_on(layout, sectors.numbers)

  points = middles.map(middle => middle.point())
  var ranks = List.filled(order.size, Size(0))
  for rank, index in order { ranks[index] = rank }
  var search = Search.new(sectors.size()), furthest = start
  search.start([Step { to: start, cost: 0 }])
  while search.next() is some((rank, _)) {
    furthest = rank
    index = order[rank]
    if not 0 <= index < sectors.size() { panic("the order has only the sectors' indexes") }
    for neighbor in neighbors_of(layout, sectors, reach, index) {
      to = ranks[neighbor]
      micrometers = (points[rank].distance_to(points[to]) * 1000.0).to_int_clamped(1, 100_000)
      _ = search.relax(Step { to, cost: u32(micrometers) })
    }
  }

  way = search.paths.path(furthest) else panic("the search has been there")
  way.nodes.map(node => Int(node))
}
