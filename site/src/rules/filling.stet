// Which of a list's fills fit its drive, and the good sectors that they fill.
import ./fill { Fill }
import ./layout { Layout }
import ./report { max_errors }
import ./sectors { Sectors }

// Why a fill doesn't fit.
pub type Misfit = off_the_drive | two_surfaces | leaves_the_tracks | too_many

// `misfits` has an entry for each fill, which is none if it fits.
pub data Filling { filled: Set<Int>, misfits: List<Misfit?> }

// The sectors that these fills fill, taken in the order made. One that doesn't fit fills nothing,
// and takes up no room.
pub spec fn filled_by(layout: Layout, bad: [Int], fills: [Fill]) -> [Int] {
  claim result.size <= 50_000 and every sector in result { 0 <= sector < 1 << 30 }
  decreases fills.size

  last = fills.last() else return []
  earlier = filled_by(layout, bad, fills[..fills.size - 1])
  if not fits(layout, bad, earlier, last) { return earlier }
  added = added_by(layout, bad, earlier, last)
  prove every sector in added { 0 <= sector < 1 << 30 }
  prove earlier.size + added.size <= 50_000
  prove every sector in earlier + added { 0 <= sector < 1 << 30 }
  earlier + added
}

pub spec fn fits(layout: Layout, bad: [Int], filled: [Int], fill: Fill) -> Bool {
  fill.is_on_one_surface(layout)
    and fill.path(layout) is not none
    and bad.size + filled.size + added_by(layout, bad, filled, fill).size <= 50_000
}

pub spec fn added_by(layout: Layout, bad: [Int], filled: [Int], fill: Fill) -> [Int] {
  opaque

  claim every sector in result { 0 <= sector < 1 << 30 }

  if fill.is_on_one_surface(layout) and fill.path(layout) is some(path) {
    path.numbers.filter(sector => not bad.has(sector) and not filled.has(sector))
  } else {
    []
  }
}

pub spec fn Filling.is_of(self, layout: Layout, bad: [Int], fills: [Fill]) -> Bool {
  @filled.keys() == filled_by(layout, bad, fills)
    and @misfits.size == fills.size
    and (every sector in @filled { layout.has_sector(sector) and not bad.has(sector) })
    and (every i in 0..fills.size {
      (@misfits[i] is none) == fits(layout, bad, filled_by(layout, bad, fills[..i]), fills[i])
    })
    and every i in 0..fills.size {
      if @misfits[i] is none { is_laid(layout, bad, @filled, fills[i]) }
    }
}

// Each sector of the fill's path is bad or filled.
pub spec fn is_laid(layout: Layout, bad: [Int], filled: Set<Int>, fill: Fill) -> Bool {
  fill.is_on_one_surface(layout)
    and fill.path(layout) is some(path)
    and every sector in path.numbers { bad.has(sector) or filled.has(sector) }
}

pub fn filling_of(layout: Layout, bad: Sectors, fills: [Fill]) -> Filling {
  claim result.is_of(layout, bad.numbers, fills)

  var filled = Set<Int>(), misfits = List<Misfit?>()
  for at, fill in fills {
    invariant Filling { filled, misfits }.is_of(layout, bad.numbers, fills[..at])

    prove every i in 0..=at { fills[..at + 1][..i] == fills[..i] }
    fresh = newly_filled(layout, bad, filled, fill) catch misfit {
      misfits.push(misfit)
      continue
    }

    spec before = filled
    for done, sector in fresh {
      invariant filled.keys() == before.keys() + fresh[..done]
      invariant every other in before { filled.has(other) }

      filled.add(sector)
    }

    prove every sector in fresh { filled.has(sector) }
    prove is_laid(layout, bad.numbers, filled, fill)
    prove every i in 0..at {
      if misfits[i] is none { is_laid(layout, bad.numbers, filled, fills[i]) }
    }

    misfits.push(none)
  }

  Filling { filled, misfits }
}

// The sectors that one more fill would add to those that are filled.
pub fn newly_filled(layout: Layout, bad: Sectors, filled: Set<Int>, fill: Fill) -> List<Int> {
  claim succeeds == fits(layout, bad.numbers, filled.keys(), fill)
  claim if succeeds {
    fill.path(layout) is some(path) and every sector in path.numbers {
      bad.numbers.has(sector) or filled.has(sector) or result.has(sector)
    }
  }

  claim if succeeds { result == added_by(layout, bad.numbers, filled.keys(), fill) }
  claim if succeeds {
    every later in 0..result.size {
      every earlier in 0..later { result[earlier] < result[later] }
    }
  }

  if not layout.has_sector(fill.high) { fail Misfit.off_the_drive }
  if not fill.is_on_one_surface(layout) { fail Misfit.two_surfaces }
  path = fill.path(layout) else fail Misfit.leaves_the_tracks
  fresh = path.numbers.filter(sector => not bad.has(sector) and not filled.has(sector))
  proof filter_same(
    path.numbers,
    sector => not bad.has(sector) and not filled.has(sector),
    sector => not bad.numbers.has(sector) and not filled.keys().has(sector),
  )
  if bad.size() + filled.size + fresh.size > max_errors { fail Misfit.too_many }
  fresh
}

pub fn misfit_sentence(count: Int) -> Text {
  "{count.with_noun("fill doesn't", "fills don't")} fit."
}
