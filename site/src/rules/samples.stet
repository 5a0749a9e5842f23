// Made-up drives. The damage is drawn in millimeters, so it suits any layout.
import random { Rng }
import ./damage { bowed_path, sectors_along, spiral_path }
import ./geometry { Point, Polar, hub_radius, mix, rim_radius }
import ./layout { Layout }
import ./report { max_errors }
import ./sectors { Sectors }

pub table Sample | title: Str {
  handling       | "Rough handling"
  head_crash     | "Head crash"
  dust           | "Dusty assembly"
  surprise       | "Lucky dip"
}

type Workbench { layout: Layout, rng: Rng, errors: List<Int> = [] }

// The same seed always gives the same errors.
pub fn make_up(sample: Sample, layout: Layout, seed: Int) -> Sectors {
  var bench = Workbench { layout, rng: random.new(seed) }
  match sample {
    :handling => bench.mishandle()
    :head_crash => bench.crash_heads()
    :dust => bench.scatter(spots: 36, specks: 90)
    :surprise => bench.improvise()
  }

  // On the very finest layouts, a lucky dip could spoil more sectors than the page can hold.
  bench.errors.truncate(max_errors)
  Sectors.of(bench.errors)
}

// The longest scratch crosses the zero angle, and has a twin in the same place on the next surface.
fn Workbench.mishandle(edit self) {
  @scratch(0, at(44.5, -38.0), at(31.0, 62.0), -0.06)
  @scratch(0, at(45.5, 222.0), at(22.0, 246.0), 0.08)
  @scratch(0, at(43.0, 230.0), at(31.0, 243.0), 0.05)
  @rub(0, Polar { radius: 38.0, turn: 0.29 }, 0.15, 0.3)
  @scratch(1, at(44.5, -38.0), at(33.0, -8.0), -0.02)
  @rub(2, Polar { radius: 27.0, turn: 0.9 }, 0.22, 0.2)
  @scratch(3, at(45.0, 130.0), at(24.0, 112.0), 0.1)
  @scatter(spots: 12, specks: 22)

  // This chip is too far from a scratch to join it, and near enough that their margins overlap.
  @scratch(0, at(39.9, 230.5), at(38.9, 231.0), 0.0)
}

fn Workbench.crash_heads(edit self) {
  @rub(0, Polar { radius: 42.0, turn: 0.7 }, 0.62, 0.4)
  @rub(0, Polar { radius: 39.5, turn: 0.05 }, 0.3, 0.2)
  @rub(0, Polar { radius: 24.0, turn: 0.0 }, 1.0, 0.0)
  @rub(0, Polar { radius: 37.0, turn: 0.45 }, 0.13, 10.0)
  @rub(1, Polar { radius: 42.0, turn: 0.75 }, 0.4, 0.3)
  @rub(1, Polar { radius: 35.0, turn: 0.3 }, 0.18, 0.2)
  @rub(2, Polar { radius: 44.0, turn: 0.2 }, 0.55, 0.5)
  @scatter(spots: 8, specks: 40)
}

fn Workbench.improvise(edit self) {
  for i in 0..@rng.between(3, 6) {
    // The first surface is the one on show, so it always has something to see.
    surface = if i < 2 { 0 } else { @rng.below(8) }
    degrees = @rng.float() * 360.0
    from = at(@between(38.0, 46.0), degrees)
    to = at(@between(23.0, 34.0), degrees + @between(-55.0, 55.0))
    @scratch(surface, from, to, @between(-0.12, 0.12))
  }

  for _ in 0..@rng.between(1, 4) {
    @rub(@rng.below(8), @anywhere(), @between(0.04, 0.25), @between(0.0, 0.4))
  }

  @scatter(spots: @rng.between(4, 16), specks: @rng.between(10, 40))
}

fn at(radius: F64, degrees: F64) -> Point { Polar { radius, turn: degrees / 360.0 }.point() }

fn Workbench.between(edit self, low: F64, high: F64) -> F64 { mix(low, high, @rng.float()) }

fn Workbench.anywhere(edit self) -> Polar {
  Polar { radius: @between(hub_radius + 1.0, rim_radius - 1.0), turn: @rng.float() }
}

fn Workbench.scratch(edit self, surface: Int, from: Point, to: Point, bow: F64) {
  @spoil(surface, bowed_path(from, to, bow))
}

// The head touches down at `from`, and drifts toward the hub as the platter turns.
fn Workbench.rub(edit self, surface: Int, from: Polar, turns: F64, drift: F64) {
  @spoil(surface, spiral_path(from, Polar { radius: from.radius - drift, turn: from.turn + turns }))
}

// A real scratch misses a sector here and there, and so does this, though never two in a row.
fn Workbench.spoil(edit self, surface: Int, path: [Point]) {
  var has_missed = false
  for sector in sectors_along(@layout, surface % @layout.surfaces, path) {
    has_missed = not has_missed and @rng.chance(0.15)
    if not has_missed { @errors.push(sector) }
  }
}

fn Workbench.scatter(edit self, spots: Int = 0, specks: Int = 0) {
  for i in 0..spots + specks {
    (surface, center) = (i % @layout.surfaces, @anywhere().point())
    size = @between(0.1, 0.4)
    for _ in 0..if i < spots { 40 } else { 1 } {
      offset = Polar { radius: size * @rng.float().sqrt(), turn: @rng.float() }.point()
      @spoil(surface, [Point { x: center.x + offset.x, y: center.y + offset.y }])
    }
  }
}
