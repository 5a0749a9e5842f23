import ./runs { Run }

// Sector numbers in order, with none repeated.
pub type Sectors { pub readonly numbers: List<Int> }
  claim every later in 0..@numbers.size {
    every earlier in 0..later { @numbers[earlier] < @numbers[later] }
  }

pub fn Sectors.of(take numbers: List<Int>) -> Sectors {
  claim every sector: Int { result.numbers.has(sector) == (old numbers).has(sector) }

  numbers.sort()
  numbers.dedup()
  Sectors { numbers }
}

pub fn Sectors.size(self) -> Size { @numbers.size }

pub fn Sectors.has(self, sector: Int) -> Bool {
  claim result == @numbers.has(sector)

  @numbers.get(@numbers.partition_point(n => n < sector)) == sector
}

// Where the numbers that lie in a run begin and end.
pub fn Sectors.indexes_in(self, run: Run) -> (Int, Int) {
  claim 0 <= result.0 <= result.1 <= @numbers.size
  claim every i in 0..@numbers.size { run.has(@numbers[i]) == (result.0 <= i < result.1) }

  (@numbers.partition_point(n => n < run.start), @numbers.partition_point(n => n < run.end))
}

pub fn Sectors.within(self, run: Run) -> Sectors {
  claim every sector: Int {
    result.numbers.has(sector) == (@numbers.has(sector) and run.has(sector))
  }

  (first, end) = @indexes_in(run)
  Sectors { numbers: @numbers[first..end] }
}

pub fn Sectors.without(self, others: Sectors) -> Sectors {
  claim every sector: Int {
    result.numbers.has(sector) == (@numbers.has(sector) and not others.numbers.has(sector))
  }

  Sectors { numbers: @numbers.filter(sector => not others.has(sector)) }
}

expect Sectors.of([9, 2, 9, 5]).numbers == [2, 5, 9]
expect Sectors.of([2, 5, 7, 9]).within(Run { start: 5, end: 9 }).numbers == [5, 7]
expect Sectors.of([2, 5, 7]).without(Sectors.of([5, 6])).numbers == [2, 7]
