// The part of the number line that's in view. Sector n takes up the line from n to n + 1.
import ../rules/runs { Run }

const shortest_span = 24.0

// Only `Stretch.new` makes one, so it's always on the drive.
pub type Stretch { pub readonly start: F64, pub readonly span: F64, pub readonly total: Int }

// The nearest that the line can come to showing `span` sectors from `start`.
pub fn Stretch.new(start: F64, span: F64, total: Int) -> Stretch {
  fitted = min(max(span, shortest_span), F64(total))
  Stretch { start: start.clamp(0.0, F64(total) - fitted), span: fitted, total }
}

pub fn Stretch.whole(total: Int) -> Stretch { Stretch.new(0.0, F64(total), total) }

// Shows a run with a little room on each side.
pub fn Stretch.around(run: Run, total: Int) -> Stretch {
  Stretch.new(0.0, F64(run.size()) * 1.15, total).centered_on(F64(run.start + run.end) / 2.0)
}

pub fn Stretch.is_whole(self) -> Bool { @span >= F64(@total) }

pub fn Stretch.is_shortest(self) -> Bool { @span <= shortest_span }

// A share is a distance across the view, from 0 at the left to 1 at the right.
pub fn Stretch.share_of(self, sector: Int) -> F64 { (F64(sector) - @start) / @span }

pub fn Stretch.sector_at(self, share: F64) -> Int {
  shown = @shown()
  (@start + share * @span).floor().to_int_clamped(shown.start, shown.end - 1)
}

// The sectors of which any part is in view.
pub fn Stretch.shown(self) -> Run {
  Run {
    start: @start.floor().to_int_clamped(0),
    end: (@start + @span).ceil().to_int_clamped(0, @total),
  }
}

pub fn Stretch.centered_on(self, middle: F64) -> Stretch {
  Stretch.new(middle - @span / 2.0, @span, @total)
}

// Slides the line right by `shift`, and enlarges it about `pivot`. Both are shares.
pub fn Stretch.moved(self, pivot: F64, shift: F64, scale: F64) -> Stretch {
  span = Stretch.new(0.0, @span / max(scale, 1e-12), @total).span
  Stretch.new(@start + (pivot - shift) * @span - pivot * span, span, @total)
}

// Round numbers to label, of which there are eight at most.
pub fn Stretch.ticks(self) -> List<Int> {
  step = round_step(@span / 8.0)
  var ticks = List<Int>(), tick = @start.ceil().to_int_clamped(0).ceil_div(step) * step
  while tick < @shown().end {
    ticks.push(tick)
    tick += step
  }

  ticks
}

fn round_step(least: F64) -> Int {
  var power = 1
  loop {
    for digit in [1, 2, 5] {
      if F64(digit * power) >= least { return digit * power }
    }

    power *= 10
  }
}

test "zooming keeps the sector under the pointer where it is" {
  closer = Stretch.whole(1000).moved(0.25, 0.0, 4.0)
  expect (closer.start, closer.span) == (187.5, 250.0) and closer.sector_at(0.25) == 250
  expect closer.ticks() == [200, 250, 300, 350, 400]
}

test "no gesture takes the view off the drive" (moves: List<(u8, i8, u16)>) {
  var view = Stretch.whole(864_000)
  for (pivot, shift, scale) in moves {
    view = view.moved(F64(pivot) / 255.0, F64(shift) / 64.0, F64(scale) / 100.0)
    expect view.span >= shortest_span and 0 <= view.sector_at(-1.0) < view.sector_at(2.0) < 864_000
    expect 1 <= view.ticks().size <= 8
  }
}
