import test_tabs { BrowserTab, css }
import ../helpers { click_at, open_filled_drive, open_known_drive, path_of, pieces, text_of }

with test_tabs

fn is_in_sight(tab: BrowserTab, selector: Str) -> Bool {
  tab.bounding_box(css(selector)).overlaps(tab.bounding_box(css(".turntable")))
}

test "a surface shows its own errors and margins, and numbers its long defects" {
  tab = open_known_drive()
  expect pieces(tab, "#platter .all .kind-spot .cells") == 2 and text_of(tab, ".tag") == "2"

  // The scratch's margin is on 32 tracks, and the spots share one on 3.
  expect pieces(tab, "#platter .margins") == 35
  tab.click("Surface 1")
  expect pieces(tab, "#platter .margins") == 6 and text_of(tab, ".tag") == "1"
}

test "a selected defect shows the line that it was measured along" {
  tab = open_known_drive()
  tab.click(css(".tag"))

  // It runs from the inner edge of track 34 to the outer edge of track 5, at 90.15°.
  spine = path_of(tab, ".spine")
  expect spine.starts_with("M42.2082 0.1105L") and spine.ends_with("L45.4582 0.119")
  tab.click("Surface 1")
  expect tab.count(css(".spine, #platter .cursor")) == 0
}

test "zooming in by the button heads for a defect and not the hub, until sectors can be told apart" {
  tab = open_known_drive()
  expect path_of(tab, "#platter .grid") == ""
  for _ in 0..4 { tab.click("Zoom in") }
  expect is_in_sight(tab, "#platter .all .kind-scratch .cells")
    and pieces(tab, "#platter .grid") > 100
}

test "the platter can be dragged, and moves to keep the selection in sight" {
  tab = open_known_drive()
  tab.click("Spot 3")
  tab.click("Zoom to it")
  before = tab.bounding_box(css("#platter .cursor"))
  tab.hover(css("#platter .cursor"))
  tab.pointer_down()
  tab.point_at(css(".turntable"), 50.0, 50.0)
  tab.pointer_up()
  expect tab.bounding_box(css("#platter .cursor")).x < before.x - 100.0
  tab.click("Scratch 2")
  expect is_in_sight(tab, "#platter .cursor")
}

test "a click picks the right sector when the platter is zoomed in" {
  tab = open_known_drive()
  tab.click("Spot 3")
  tab.click("Zoom to it")

  // This is the middle of position 604 on track 20.
  click_at(tab, "#platter", -1.031, 43.767)
  expect text_of(tab, "#details h2") == "Spot 4"
}

test "every picture draws filled sectors apart from bad ones" {
  tab = open_filled_drive()
  tab.click("Scratch 1")
  for layer in [".all", ".selected"] {
    expect pieces(tab, "#platter {layer} .kind-scratch .cells") == 5
    expect pieces(tab, "#platter {layer} .kind-filled .cells") == 25
    expect pieces(tab, "#line {layer} .kind-scratch") == 5
    expect pieces(tab, "#line {layer} .kind-filled") == 25
    expect pieces(tab, "[aria-selected=true] {layer} .kind-filled") == 25
  }

  tab.point_at(css("#platter"), 45.079, 0.4)
  expect text_of(tab, "#readout b") == "Sector 38,700 · Scratch 1 · filled"
  tab.set_reduced_motion(true)
  tab.click("Tracks")
  expect pieces(tab, "#unwrapped .kind-scratch .all") == 5
  expect pieces(tab, "#unwrapped .kind-filled .all") == 25
}
