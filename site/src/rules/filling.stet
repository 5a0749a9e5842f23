// Which of a list's fills fit its drive, and the good sectors that they fill.
import ./error_list { max_errors }
import ./fill { Fill }
import ./layout { Layout }
import ./sectors { Sectors }

// Why a fill doesn't fit.
pub type Misfit = off_the_drive | two_surfaces | leaves_the_tracks | too_many

// `misfits` has an entry for each fill, which is none if it fits.
pub data Filling { filled: Set<Int>, misfits: List<Misfit?> }

// Takes the fills in the order made. One that doesn't fit fills nothing, and takes up no room.
pub fn filling_of(layout: Layout, bad: Sectors, fills: [Fill]) -> Filling {
  var filled = Set<Int>(), misfits = List<Misfit?>()
  for fill in fills {
    fresh = newly_filled(layout, bad, filled, fill) catch misfit {
      misfits.push(misfit)
      continue
    }

    for sector in fresh { filled.add(sector) }
    misfits.push(none)
  }

  Filling { filled, misfits }
}

// The sectors that one more fill would add to those that are filled.
pub fn newly_filled(layout: Layout, bad: Sectors, filled: Set<Int>, fill: Fill) -> List<Int> {
  if not layout.has_sector(fill.high) { fail Misfit.off_the_drive }
  if not fill.is_on_one_surface(layout) { fail Misfit.two_surfaces }
  path = fill.path(layout) else fail Misfit.leaves_the_tracks
  fresh = path.numbers.filter(sector => not bad.has(sector) and not filled.has(sector))
  if bad.size() + filled.size + fresh.size > max_errors { fail Misfit.too_many }
  fresh
}

pub fn misfit_sentence(count: Int) -> Text {
  "{count.with_noun("fill doesn't", "fills don't")} fit."
}
