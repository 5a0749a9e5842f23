import test_tabs { BrowserTab, css, role }
import ../helpers { click_at, open_known_drive, path_of, pieces, start_brush, text_of }

with test_tabs

// How many marks of scratches are lit on the platter, and on the line.
fn lit(tab: BrowserTab) -> (Int, Int) {
  (
    pieces(tab, "#platter .selected .kind-scratch .cells"),
    pieces(tab, "#line .selected .kind-scratch"),
  )
}

test "a click near a scratch lights all of it in both pictures, and one on the hub clears it" {
  tab = open_known_drive()
  click_at(tab, "#platter", 44.0, 1.0)
  expect lit(tab) == (30, 30) and path_of(tab, "#line .selected .kind-arc") == ""

  // Track 5 is 45.404 mm out, and position 300 begins at a quarter turn.
  expect path_of(tab, "#platter .selected .kind-scratch .cells")
    .starts_with("M45.4042 0A45.4042 45.4042 0 0 1 45.4035 0.2377M")
  click_at(tab, "#platter", 0.0, 0.0)
  expect lit(tab) == (0, 0) and tab.count(css(".dimmed")) == 0
}

test "a click on the line turns to the surface that its error is on" {
  tab = open_known_drive()
  click_at(tab, "#line", 58.5, 90.0)
  expect tab.is_visible(role(:img, "The errors on surface 1"))
  expect pieces(tab, "#platter .selected .kind-arc .cells") == 2
    and tab.count(css("#platter .cursor")) == 1
}

test "only the thumbnail of a defect's own surface lights it" {
  tab = open_known_drive()
  tab.click("Arc 1")
  lit_arcs = List.filled_by(
    4,
    i => pieces(tab, ".surfaces [role=tab]:nth-child({i + 1}) .selected .kind-arc"),
  )
  expect lit_arcs == [0, 2, 0, 0]
}

test "a drag along the line, either way, selects the errors between its ends" {
  tab = open_known_drive()

  // That's from about 60,480 to 86,400, where the scratch has tracks 13 to 17.
  start_brush(tab, 99.0, 70.0)
  tab.pointer_up()
  expect lit(tab) == (5, 5) and tab.count(css("#platter .range")) == 1
}

test "Escape in the middle of a drag brings back what was selected" {
  tab = open_known_drive()
  click_at(tab, "#platter", 44.0, 0.0)
  start_brush(tab, 70.0, 99.0)
  expect lit(tab) == (5, 5)
  tab.press("escape")
  tab.point_at(css("#line"), 120.0, 50.0)
  tab.pointer_up()
  expect lit(tab) == (30, 30)
}

test "a touch that's interrupted, or that becomes a pinch, selects nothing" {
  tab = open_known_drive()
  tab.finger_down(css("#line"), 70.0, 50.0)
  tab.finger_move(css("#line"), 99.0, 50.0)
  expect lit(tab) == (5, 5)
  tab.cancel_touch()
  expect lit(tab) == (0, 0)

  tab.finger_down(css("#line"), 100.0, 50.0)
  tab.finger_down(css("#line"), 200.0, 50.0, finger: 2)
  tab.finger_move(css("#line"), 400.0, 50.0, finger: 2)
  tab.finger_up(finger: 2)
  tab.finger_up()
  expect tab.count(css("#line .range, #line .cursor")) == 0
    and tab.is_enabled("Show the whole line")
}

test "a drag with Shift slides the line, and a drag of the platter keeps the selection" {
  tab = open_known_drive()
  click_at(tab, "#platter", 44.0, 0.0)
  tab.click("Zoom in on the line")
  tab.key_down("shift")
  start_brush(tab, 10.0, 990.0)
  tab.pointer_up()
  tab.key_up("shift")
  expect lit(tab) == (30, 30)

  tab.click("Zoom in")
  tab.point_at(css("#platter"), 0.0, 0.0)
  tab.pointer_down()
  tab.point_at(css("#platter"), -12.0, 0.0)
  tab.pointer_up()
  expect lit(tab) == (30, 30)
}

test "the sector under the pointer is marked in the other picture too" {
  tab = open_known_drive()
  tab.point_at(css("#platter"), 44.0, 0.0)

  // Track 18 is the one at 44 mm, so the sector is 86,700.
  expect path_of(tab, "#line .hover").starts_with("M100.35 ")
  tab.hover("Paste errors")
  expect tab.count(css(".hover")) == 0
}
