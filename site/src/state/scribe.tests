import test_tabs { BrowserTab, css }
import ../helpers {
  click_at, fill_line, load, open_filled_drive, open_known_drive, open_with, text_of, totals_of,
}

with test_tabs

// This goes down one position of tracks 9 to 36, at the left of the platter.
fn start_stroke(tab: BrowserTab) {
  tab.point_at(css("#platter"), -44.97, -0.1)
  tab.pointer_down()
  tab.point_at(css("#platter"), -42.05, -0.1)
}

test "a stroke becomes a scratch that's selected, and one Undo takes it back" {
  tab = open_known_drive()
  tab.click("Scratch it")
  start_stroke(tab)
  expect text_of(tab, ".total") == "132 bad sectors" and tab.count(css(".stroke")) == 1
  tab.pointer_up()
  expect text_of(tab, "#details h2") == "Scratch 3" and text_of(tab, ".total") == "160 bad sectors"
  expect text_of(tab, "#drive-name") == "Pasted list, scratched"

  // The same stroke again spoils nothing new.
  start_stroke(tab)
  tab.pointer_up()
  tab.click("Undo")
  expect text_of(tab, ".total") == "132 bad sectors"
    and text_of(tab, "#drive-name") == "Pasted list"
}

test "Undo gets back to the pasted list after dozens of strokes" {
  set_time_limit(120s)
  tab = open_known_drive()
  tab.click("Scratch it")
  for i in 0..35 { click_at(tab, "#platter", -44.0 + 0.5 * F64(i), 3.0) }
  expect text_of(tab, ".total") == "167 bad sectors"
  for _ in 0..35 { tab.press("ctrl+z") }
  expect text_of(tab, ".total") == "132 bad sectors"
    and text_of(tab, "#drive-name") == "Pasted list"
}

test "a stroke that's interrupted, or that misses the tracks, spoils nothing" {
  tab = open_known_drive()
  tab.click("Scratch it")
  tab.finger_down(css("#platter"), -40.0, 0.0)
  tab.finger_move(css("#platter"), -30.0, 0.0)
  tab.cancel_touch()
  click_at(tab, "#platter", 0.0, 0.0)
  expect text_of(tab, ".total") == "132 bad sectors" and tab.count(css(".stroke")) == 0
}

test "a finger can scratch up and down without scrolling a phone's page" {
  tab = open_known_drive()
  tab.resize(390, 700)
  tab.click("Scratch it")
  tab.finger_down(css("#platter"), 1.0, 40.0)
  tab.finger_move(css("#platter"), 1.0, 25.0)
  tab.finger_up()
  expect text_of(tab, ".kinds .kind-scratch") == "2 scratches"
}

test "a stroke that would make the list too long is refused" {
  tab = open_known_drive()
  load(tab, "800000-849999")
  tab.click("Scratch it")
  click_at(tab, "#platter", -44.0, 0.0)
  expect tab.is_visible("That would make more than 50,000 errors.")
  expect text_of(tab, ".total") == "50,000 bad sectors"
}

test "a filled sector that's spoiled becomes bad, and its fill stays" {
  tab = open_filled_drive()
  tab.click("Scratch it")

  // This is the middle of position 300 on track 6.
  click_at(tab, "#platter", 45.296, 0.119)
  expect totals_of(tab) == "6 bad sectors | 24 filled sectors | 1 scratch | 160"
}

test "a stroke may take the room that a fill had, and Undo gives it back" {
  set_time_limit(120s)
  tab = open_with("24300\n163500\n300000-349969\n{fill_line}")
  before = "Pasted list | 49,972 bad sectors | 28 filled sectors"
  expect text_of(tab, "#drive-name, .total, #filled, #misfits") == before
  tab.click("Surface 0")
  tab.click("Scratch it")
  click_at(tab, "#platter", -44.0, 0.0)
  expect text_of(tab, "#drive-name, .total, #filled, #misfits")
    == "Pasted list, scratched | 49,973 bad sectors | 1 fill doesn't fit."
  tab.click("Undo")
  expect text_of(tab, "#drive-name, .total, #filled, #misfits") == before
}
