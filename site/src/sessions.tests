// Plays sessions on the page and on a plain model, and after each step reads back the totals, the
// list, the exports and both pictures. The model borrows the proved `survey_of`, and no state or
// drawing code.
import json
import random { Rng }
import test_tabs { BrowserTab, css, open_blank_tab, wait }
import ./drawing/words { millimeters }
import ./helpers {
  change_layout, exported, last_file_name, load, load_the_rest, path_of, start_brush, text_of,
}
import ./rules/fill { Fill, FillForm }
import ./rules/geometry { Point, Polar, place_under }
import ./rules/kind { Kind }
import ./rules/layout { Layout, SurfaceCount }
import ./rules/list_reader { read_list }
import ./rules/sectors { Sectors }
import ./rules/survey { Gap, MarginWidth, Settings, Survey, survey_of }

with test_tabs

// Tracks 0 to 2 hold 34 sectors, and tracks 3 to 5 hold 32. That makes 396 on the two surfaces, so
// that each sector has its own bar on the line.
const tiny = Layout { surfaces: 2, zones: 2, tracks_per_zone: 3, inner_sectors: 32, zone_step: 2 }

// The first has an arc over the zero angle, a scratch and spots. The second shares some of them,
// and has a stray.
const lists: List<List<Int>> = [
  [0, 1, 2, 3, 4, 5, 6, 7, 29, 30, 31, 32, 33, 50, 54, 118, 186, 251, 315, 350, 379],
  [1, 2, 50, 68, 118, 121, 200, 203, 204, 395, 400],
  [],
]

type Step =
  | paste(list: Int, unread_lines: Int)
  | paste_in_another_tab(list: Int)
  | undo
  | redo
  | reload
  | gap(Gap)
  | margin_across(MarginWidth)
  | margin_along(MarginWidth)
  | surfaces(SurfaceCount)
  | fill(from: Int, to: Int, form: FillForm)
  | remove_fill(Int)
  | dismiss
  | find(sector: Int)
  | click_row(Int)
  | drag(from: Int, to: Int)

type Picked = nothing | one(Int) | between(Int, Int)

type Loaded {
  errors: List<Int>,
  unread_lines: Int = 0,
  fills: List<Fill> = [],
  is_edited: Bool = false,
}

type Model {
  loaded: Loaded = Loaded { errors: lists[0] },
  settings: Settings = Settings { layout: tiny, spare_pool: 150 },
  earlier: List<Loaded> = [],
  later: List<Loaded> = [],
  picked: Picked = :nothing,
}

fn Model.survey(self) -> Survey {
  survey_of(@settings, Sectors.of(@loaded.errors), fills: @loaded.fills)
}

fn Model.set_fills(edit self, fills: [Fill]) {
  @earlier.push(@loaded)
  @later.clear()
  @loaded.fills = fills
}

fn Model.selected(self) -> List<Int> {
  found = @survey()
  match @picked {
    :nothing => []
    :one(sector) => found.defects.first_where(it => it.sectors.has(sector))?.sectors else []
    :between(first, last) => found.damaged.numbers.filter(sector => first <= sector <= last)
  }
}

fn Model.selected_errors(self) -> List<Int> { @selected().filter(it => @loaded.errors.has(it)) }

fn take_step(tab: BrowserTab, edit model: Model, step: Step) {
  match step {
    :paste(number, unread_lines) => {
      text = "oops 9\n".repeat(unread_lines) + lists[number].map(it => "{it}").join(" ")
      if unread_lines == 0 { load(tab, text) } else { load_the_rest(tab, text) }
      loaded = Loaded { errors: lists[number], unread_lines }
      if loaded != model.loaded {
        model.earlier.push(model.loaded)
        model.later.clear()
      }

      (model.loaded, model.picked) = (loaded, :nothing)
    }
    :paste_in_another_tab(number) => {
      loaded = Loaded { errors: lists[number] }
      if loaded == model.loaded { return }
      store_errors(tab, lists[number])
      (model.loaded, model.earlier, model.later) = (loaded, [], [])
    }
    :undo => if model.earlier.pop() is some(loaded) {
      tab.click("Undo")
      model.later.push(replace(edit model.loaded, loaded))
    }
    :redo => if model.later.pop() is some(loaded) {
      tab.click("Redo")
      model.earlier.push(replace(edit model.loaded, loaded))
    }
    :reload => {
      tab.reload()
      (model.picked, model.earlier, model.later) = (:nothing, [], [])
    }
    :gap(gap) => {
      tab.type("Join across gaps of", "{gap}")
      model.settings.gap = gap
    }
    :margin_across(width) => {
      tab.type("Margin across", "{width}")
      model.settings.margin_tracks = width
    }
    :margin_along(width) => {
      tab.type("Margin along", "{width}")
      model.settings.margin_sectors = width
    }
    :surfaces(count) => {
      change_layout(tab, :surfaces, "{count}")
      model.settings.layout.surfaces = count
    }
    :fill(from, to, form) => try_fill(tab, edit model, from, to, form)
    :remove_fill(number) => {
      var fills = copy model.loaded.fills
      if fills.is_empty() { return }
      fill = fills.remove(number % fills.size)
      tab.click("Remove {fill.low} to {fill.high}, {fill.form.name}")
      model.set_fills(fills)
    }
    :dismiss => {
      gone = model.selected_errors()
      if gone.is_empty() { return tab.press_in(css("#line"), "delete") }
      tab.click("Dismiss")
      expect tab.is_visible("Dismissed {gone.size.with_noun("bad sector")}.")
      model.set_fills(
        model.loaded.fills.filter(it => not gone.has(it.low) and not gone.has(it.high))
      )
      model.loaded.errors.retain(error => not gone.has(error))
      (model.loaded.is_edited, model.picked) = (true, :nothing)

      // The toasts cover a part of the line until they go.
      wait(11s)
    }
    :find(sector) => {
      tab.type(css("#find"), "{sector}")
      model.picked = :one(sector)
    }
    :click_row(number) => {
      defects = model.survey().defects
      if defects.is_empty() { return }
      index = number % defects.size
      tab.click("{defects[index].shape.kind.label} {index + 1}")
      model.picked = :one(defects[index].middle_error())
    }
    :drag(from, to) => if (from - to).abs() >= 5 {
      unit = 1000.0 / F64(model.settings.layout.sector_count())
      start_brush(tab, (F64(from) + 0.5) * unit, (F64(to) + 0.5) * unit)
      tab.pointer_up()
      model.picked = :between(min(from, to), max(from, to))
    }
  }
}

fn try_fill(tab: BrowserTab, edit model: Model, from: Int, to: Int, form: FillForm) {
  tab.click("Fill in")
  tab.type("From", "{from}")
  tab.type("To", "{to}")
  tab.click(form.label)
  Loaded { errors, fills, .. } = copy model.loaded
  if from != to and errors.has(from) and errors.has(to) {
    fill = Fill { low: min(from, to), high: max(from, to), form }
    after = survey_of(model.settings, Sectors.of(errors), fills: fills + [fill])
    if not fills.has(fill) and after.filling.misfits[fills.size] is none {
      more = after.spare_count - model.survey().spare_count
      expect text_of(tab, "#proposal").starts_with("The drive would need {more} more spare")
      tab.click("Add the fill")
      model.set_fills(after.fills)
      model.picked = :one(fill.low)
      return
    }
  }

  expect tab.is_disabled("Add the fill")
  tab.click("Cancel")
}

// This has no count of unread lines and no fills, as in a list that an older version of the page
// saved.
fn store_errors(tab: BrowserTab, errors: [Int]) {
  tab.store(
    :local,
    "report",
    "\{\"name\":\"Pasted list\",\"errors\":[{errors.map(it => "{it}").join(",")}]}",
  )
}

fn expect_figures(tab: BrowserTab, model: Model) {
  found = model.survey()
  added_up = found.defects.sum(defect => defect.spares)
  (filled, misfits) = (found.filling.filled.size, found.filling.misfits.count(it => it is not none))
  expect text_of(tab, "#filled") == if filled == 0 { "" } else { filled.with_noun("filled sector") }
  expect tab.texts(css("#fills li span:first-child"))
    == model.loaded.fills.map(it => "{it.low} to {it.high}, {it.form.name}")
  expect tab.count(css("#fills .badge")) == misfits
  expect text_of(tab, "#misfits") == match misfits {
    0 => ""
    1 => "1 fill doesn't fit."
    else => "{misfits} fills don't fit."
  }

  expect text_of(tab, "#drive-name")
    == if model.loaded.is_edited { "Pasted list, edited" } else { "Pasted list" }
  expect tab.is_visible("Dismiss") == not model.selected_errors().is_empty()
  expect text_of(tab, ".total strong") == "{found.errors.size()}"
  expect tab.texts(css(".kinds strong"))
    == Kind.all.map(kind => "{found.defects.count(it => it.shape.kind == kind)}")
  expect tab.texts(css(".ledger dd"))
    == [added_up, added_up - found.spare_count, found.spare_count].map(it => it.with_commas())
  expect text_of(tab, "#verdict .badge")
    == if found.errors.size() < model.loaded.errors.size {
      "Check the layout"
    } else if found.spare_count > model.settings.spare_pool {
      "Fail"
    } else if model.loaded.unread_lines > 0 {
      "Check the list"
    } else if misfits > 0 {
      "Check the fills"
    } else {
      "Pass"
    }

  expect text_of(tab, "#unread") == match model.loaded.unread_lines {
    0 => ""
    1 => "1 line of the list couldn't be read."
    else => "{model.loaded.unread_lines} lines of the list couldn't be read."
  }

  var rows = List<Text>(), lit = List<Text>()
  for index, it in found.defects {
    title = "{it.shape.kind.label} {index + 1}"
    rows.push("{title} {it.surface} {millimeters(it.shape.length)} {it.errors.size} {it.spares}")
    if it.sectors.any(sector => model.selected().has(sector)) { lit.push(title) }
  }

  expect tab.texts(css("#defects tbody tr:has(.row-link)")) == rows
  expect tab.texts(css(".row-link[aria-current]")) == lit
}

fn expect_exports(tab: BrowserTab, model: Model) {
  // Chromium drops any more than ten downloads in a second.
  wait(1s)
  found = model.survey()
  errors = read_list(exported(tab, "Bad sectors"))
  spares = read_list(exported(tab, "Sectors to swap for spares"))
  expect errors.sectors()?.numbers == model.loaded.errors and spares.found == found.spares
  expect errors.fills == model.loaded.fills
  expect errors.unread_lines() == model.loaded.unread_lines
  expect spares.unread_lines() == model.loaded.unread_lines
  records = exported(tab, "Defects, as CSV").lines()[1..]
  is_whole = model.loaded.errors == found.errors.numbers
    and model.loaded.unread_lines == 0
    and found.misfit_count() == 0
  expect last_file_name(tab) == if is_whole { "defects.csv" } else { "defects-incomplete.csv" }
  expect records.size == found.defects.size
  for index, it in found.defects {
    expect records[index].starts_with(
      "{index + 1},{it.shape.kind.name},{it.surface},{it.shape.length.to_fixed(3)},{it.errors.size},{it.spares},"
    )
    expect records[index].ends_with(
      ",{it.sectors.count(sector => not model.loaded.errors.has(sector))}"
    )
  }
}

fn numbers_in(command: Str) -> List<F64> {
  command.words().list().filter_map(word => word.to_float())
}

// Each bar begins at its left edge.
fn sectors_on_line(path: Str, layout: Layout) -> List<Int> {
  path.split('M').list()[1..].map(bar => {
    (numbers_in(bar)[0] / 1000.0 * F64(layout.sector_count())).floor().to_int_clamped()
  })
}

// Each mark is a point and some arcs, which go clockwise along the edges of whole sectors.
fn sectors_on_platter(path: Str, layout: Layout, surface: Int) -> List<Int> {
  var sectors = List<Int>()
  for mark in path.split('M').list()[1..] {
    places = mark.split('A').list().map(command => {
      numbers = numbers_in(command)
      spot = Point { x: numbers[numbers.size - 2], y: numbers[numbers.size - 1] }.polar()
      place_under(layout, surface, Polar { ..spot, turn: spot.turn + 0.001 })
        else panic("it's off the tracks")
    })

    (first, end) = (places[0], places[places.size - 1])
    count = (end.position - first.position - 1).floor_mod(layout.sectors_on(first.track)) + 1
    sectors.append(List.filled_by(count, i => layout.sector_at(first) + i))
  }

  sectors
}

fn expect_pictures(tab: BrowserTab, model: Model, layer: Str, sectors: [Int]) {
  (found, layout) = (model.survey(), model.settings.layout)
  for color in ["scratch", "arc", "spot", "filled"] {
    wanted = sectors.filter(sector => {
      if model.loaded.errors.has(sector) {
        found.kind_at(sector)?.name == color
      } else {
        color == "filled"
      }
    })

    expect sectors_on_line(path_of(tab, "#line {layer} .kind-{color}"), layout) == wanted
    for surface in 0..layout.surfaces {
      thumbnail = ".surfaces [role=tab]:nth-child({surface + 1})"
      path = path_of(tab, "{thumbnail} {layer} .kind-{color}")
      expect sectors_on_platter(path, layout, surface)
        == wanted.filter(error => layout.place_of(error).surface == surface)
      if tab.attribute(css(thumbnail), "aria-selected") == "true" {
        expect path_of(tab, "#platter {layer} .kind-{color} .cells") == path
      }
    }
  }
}

fn play(steps: [Step]) {
  var model = Model {}
  tab = open_blank_tab()
  tab.store(:local, "settings", json.encode(model.settings))
  store_errors(tab, model.loaded.errors)
  tab.visit("/")
  for step in steps {
    take_step(tab, edit model, step)
    expect_figures(tab, model)
    expect_exports(tab, model)
    expect_pictures(tab, model, ".all", model.survey().damaged.numbers)
    expect_pictures(tab, model, ".selected", model.selected())
  }
}

test "everything on the page follows a session that has each kind of step" {
  set_time_limit(120s)
  play([
    :click_row(0), :find(54), :gap(3), :margin_across(0), :margin_along(5), :paste(1, 0),
    :find(118), :undo, :redo, :drag(130, 2), :surfaces(1), :paste_in_another_tab(0), :surfaces(2),
    :reload, :click_row(1), :dismiss, :paste_in_another_tab(2),
  ])
}

test "a count of unread lines stays with its list, under every verdict" {
  set_time_limit(120s)
  play([
    :paste(0, 1), :margin_across(0), :paste(0, 2), :paste(0, 0), :undo, :undo, :redo, :reload,
    :gap(0), :surfaces(1), :surfaces(2), :margin_across(5), :paste_in_another_tab(0),
  ])
}

test "fills stay with their list, whether or not they fit" {
  set_time_limit(120s)
  play([
    :margin_across(0), :fill(315, 50, :round), :fill(7, 29, :round), :fill(7, 29, :straight),
    :fill(0, 50, :round), :find(70), :surfaces(1), :undo, :redo, :reload, :surfaces(2),
    :drag(130, 2), :remove_fill(0), :paste(0, 1), :undo, :gap(0), :fill(54, 379, :straight),
    :paste_in_another_tab(0),
  ])
}

test "dismissals take just what's selected, among fills, strays and unread lines" {
  set_time_limit(120s)
  play([
    :paste(0, 1), :fill(7, 29, :round), :fill(315, 50, :round), :drag(10, 20), :dismiss,
    :drag(0, 5), :dismiss, :drag(40, 52), :dismiss, :undo, :redo, :surfaces(1), :drag(0, 197),
    :dismiss, :reload, :surfaces(2), :click_row(0), :dismiss, :undo,
  ])
}

// A step takes most of a second, so these are drawn from a few seeds and not generated.
test "everything on the page follows sessions that are made up at random" {
  set_time_limit(120s)
  var rng = random.new(each(1..=4))
  var steps = List<Step>()
  for _ in 0..15 { steps.push(any_step(edit rng)) }
  play(steps)
}

test "everything on the page follows dismissals among steps that are made up at random" {
  set_time_limit(120s)
  var rng = random.new(each(5..=6))
  var steps = List<Step>()
  for _ in 0..5 {
    pick: Step = if rng.chance(0.5) {
      :click_row(rng.below(20))
    } else {
      :drag(rng.below(198), rng.below(198))
    }

    steps.append([pick, any_step(edit rng), :dismiss])
  }

  play(steps)
}

// The first 198 sectors are on the drive even when it has one surface.
fn any_step(edit rng: Rng) -> Step {
  match rng.below(15) {
    0 => :paste(rng.below(2), rng.below(3))
    1 => :paste_in_another_tab(rng.below(3))
    2 => :undo
    3 => :redo
    4 => :reload
    5 => :gap(rng.below(8))
    6 => :margin_across(rng.below(6))
    7 => :margin_along(rng.below(6))
    8 => :surfaces(rng.below(2) + 1)
    9 => :find(rng.below(198))
    10 => :click_row(rng.below(20))
    11 | 12 => :fill(lists[0][rng.below(21)], lists[0][rng.below(21)], FillForm.all[rng.below(2)])
    13 => :remove_fill(rng.below(3))
    else => :drag(rng.below(198), rng.below(198))
  }
}
