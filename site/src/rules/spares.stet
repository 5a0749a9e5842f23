// Which sectors have to be swapped for spares: each bad or filled one, and a safety margin round
// it.
import ./grouping { are_neighbors, are_on }
import ./layout { Layout }
import ./reach { Reach, runs_near }
import ./runs { Run, RunSet, counts_each_once, covers }

pub spec fn needs_spare(layout: Layout, damaged: [Int], margin: Reach, sector: Int) -> Bool {
  layout.has_sector(sector) and any center in damaged {
    layout.has_sector(center) and are_neighbors(layout, center, sector, margin)
  }
}

pub fn spares_for(layout: Layout, damaged: [Int], margin: Reach) -> RunSet {
  proved require are_on(layout, damaged)
  spec total = layout.sector_count()
  claim every sector in 0..total {
    covers(result.runs, sector) == needs_spare(layout, damaged, margin, sector)
  }

  // However many margins a sector is in, it's counted once.
  claim result.size()
    == range_list(0, total).count(sector => needs_spare(layout, damaged, margin, sector))

  // No damaged sector is left in use, and no sector is retired that the drive hasn't got.
  claim every center in damaged { covers(result.runs, center) }
  claim every run in result.runs { run.end <= total }

  var runs = List<Run>()
  for at, center in damaged {
    invariant every sector in 0..total {
      covers(runs, sector) == needs_spare(layout, damaged[..at], margin, sector)
    }

    runs.append(runs_near(layout, layout.place_of(center), margin))
  }

  spares = RunSet.of(runs)
  prove every run in spares.runs { covers(runs, run.end - 1) }
  proof counts_each_once(spares.runs, total)
  proof count_same(
    range_list(0, total),
    sector => covers(spares.runs, sector),
    sector => needs_spare(layout, damaged, margin, sector),
  )
  spares
}
