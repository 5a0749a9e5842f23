// Runs of consecutive sector numbers.

// The run stops just before `end`.
pub data Run { start: Int, end: Int } where 0 <= start < end

pub fn Run.has(self, sector: Int) -> Bool { @start <= sector < @end }

pub fn Run.size(self) -> Int { @end - @start }

pub spec fn covers(runs: [Run], sector: Int) -> Bool {
  any run in runs { run.has(sector) }
}

// A set of sectors, kept as runs that are in order and don't touch. So no sector is in it twice.
pub type RunSet { pub readonly runs: List<Run> }
  claim are_apart(@runs)

pub spec fn are_apart(runs: [Run]) -> Bool {
  every later in 0..runs.size {
    every earlier in 0..later { runs[earlier].end < runs[later].start }
  }
}

// Merges runs that may overlap, and may be in any order.
pub fn RunSet.of(runs: [Run]) -> RunSet {
  claim every sector: Int { covers(result.runs, sector) == covers(runs, sector) }

  sorted = runs.sorted_by(run => run.start)
  var merged = List<Run>()
  for at, run in sorted {
    // Only the last run can meet the next, since the others ended before it began.
    invariant are_apart(merged)
    invariant every kept in merged {
      every next in sorted[at..] { kept.start <= next.start }
    }

    invariant every sector: Int { covers(merged, sector) == covers(sorted[..at], sector) }

    if merged.last() is some(last) and run.start <= last.end {
      merged[merged.size - 1] = Run { start: last.start, end: max(last.end, run.end) }
    } else {
      merged.push(run)
    }
  }

  RunSet { runs: merged }
}

pub fn RunSet.of_sectors(sectors: [Int]) -> RunSet {
  RunSet.of(sectors.map(sector => Run { start: sector, end: sector + 1 }))
}

pub fn RunSet.size(self) -> Int { @runs.sum(run => run.size()) }

pub fn RunSet.has(self, sector: Int) -> Bool {
  @runs.get(@runs.partition_point(run => run.end <= sector))?.has(sector) == true
}

// The runs that have any sector of `wanted`.
pub fn RunSet.runs_meeting(self, wanted: Run) -> [Run] {
  first = @runs.partition_point(run => run.end <= wanted.start)
  @runs[first..@runs.partition_point(run => run.start < wanted.end)]
}

// Adding up the runs' sizes counts each sector that they cover exactly once.
pub proof fn counts_each_once(runs: [Run], limit: Int) {
  require are_apart(runs) and limit >= 0 and every run in runs { run.end <= limit }
  claim runs.sum(run => run.size()) == range_list(0, limit).count(sector => covers(runs, sector))
  decreases runs.size

  last = runs.last() else return
  earlier = runs[..runs.size - 1]
  counts_each_once(earlier, last.start)
  count_same(
    range_list(0, last.start),
    sector => covers(runs, sector),
    sector => covers(earlier, sector),
  )
  prove range_list(last.start, last.end).count(sector => covers(runs, sector)) == last.size()
  prove range_list(last.end, limit).count(sector => covers(runs, sector)) == 0
}
