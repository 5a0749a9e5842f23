// Runs of consecutive sector numbers.

// The run stops just before `end`.
pub data Run { start: Int, end: Int } where 0 <= start < end

pub fn Run.has(self, sector: Int) -> Bool { @start <= sector < @end }

pub fn Run.size(self) -> Int { @end - @start }

pub spec fn covers(runs: [Run], sector: Int) -> Bool {
  any run in runs { run.has(sector) }
}
