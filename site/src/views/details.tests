import test_tabs { BrowserTab, css, open_blank_tab, wait }
import ../helpers {
  click_at, load, open_filled_drive, open_known_drive, path_of, start_brush, text_of,
}

with test_tabs

test "a scratch is measured" {
  tab = open_known_drive()
  click_at(tab, "#platter", 44.0, 0.0)
  expect text_of(tab, "#details h2") == "Scratch 2"

  // Thirty tracks are 3.25 mm, which may round either way.
  expect text_of(tab, "#details dd").replace("3.3", "3.2")
    == "3.2 mm | 30 | 160 | 0 | 5 to 34 | 90.0° to 90.3°"
  expect text_of(tab, "#details p") == "On the line: 24,300 to 163,500"
  tab.click("Clear the selection")
  expect text_of(tab, "#details h2") == "One list, two pictures"
}

test "an arc over the zero angle is one defect, of a twelfth of its track" {
  tab = open_known_drive()
  tab.click("Surface 1")
  click_at(tab, "#platter", -5.0, -44.6)
  expect text_of(tab, "#details h2") == "Arc 1 Crosses 0°"
  expect text_of(tab, "#details dd") == "23.5 mm | 100 | 312 | 1 | 10 | 345.0° to 15.0°"
}

test "a good sector is placed on the platter" {
  tab = open_known_drive()
  click_at(tab, "#platter", -30.05, 0.0)
  expect text_of(tab, "#details dd").starts_with("3 | 30.0 mm | 2")
  expect tab.is_visible("It passed the test, and stays in use.")
}

test "a range counts the spares of its own errors, each once" {
  tab = open_known_drive()

  // That has track 20 of the scratch, and both spots.
  start_brush(tab, 108.0, 115.0)
  tab.pointer_up()
  expect text_of(tab, "#details dd") == "3 | 3 | 42"
}

test "Zoom to it brings a defect up close in both pictures" {
  tab = open_known_drive()
  click_at(tab, "#platter", 44.0, 0.0)
  tab.click("Surface 3")
  tab.click("Zoom to it")
  expect text_of(tab, "#line-range") == "Sectors 13,859 to 173,941, 401 to a bar"
  scratch = tab.bounding_box(css("#platter .selected .kind-scratch .cells"))
  stage = tab.bounding_box(css(".turntable"))
  expect scratch.width > stage.width / 3.0
  expect stage.x < scratch.x and scratch.x + scratch.width < stage.x + stage.width
}

test "a range gives its ends, and the platter shades just those sectors" {
  tab = open_known_drive()
  tab.type(css("#find"), "96606")
  tab.click("Zoom to it")

  // The line now has 24 sectors from 96,594.5.
  start_brush(tab, 250.0, 580.0)
  tab.pointer_up()
  expect text_of(tab, "#details h2") == "96,600 to 96,608"
  expect text_of(tab, "#details p")
    == "From surface 0, track 20, position 600 to surface 0, track 20, position 608."

  // Track 20 is 43.779 mm out, and nine sectors are 2.7°.
  expect path_of(tab, "#platter .range") == "M0 43.7792A43.7792 43.7792 0 0 1 -2.0623 43.7306"
}

test "a filled sector selects its defect, and says that it's filled" {
  tab = open_filled_drive()
  tab.type(css("#find"), "29100")
  expect text_of(tab, "#details h2") == "Scratch 1"
  expect tab.texts(css("#details .main"))[1..]
    == ["Bad sectors 5", "Filled 25", "Spares needed 160"]
  expect text_of(tab, "#details p") == "Sector 29,100 is filled. On the line: 24,300 to 163,500"
  tab.type(css("#find"), "57900")
  expect text_of(tab, "#details p") == "On the line: 24,300 to 163,500"

  // This is just beside position 300 of track 8, and a third of a millimeter from any error.
  click_at(tab, "#platter", 45.079, 0.4)
  expect tab.value(css("#find")) == "38700"
}

test "a range counts its filled sectors apart, and their spares with the rest" {
  tab = open_filled_drive()

  // That has tracks 11 to 13 of the scratch, of which track 12 is bad.
  start_brush(tab, 60.0, 75.0)
  tab.pointer_up()
  expect text_of(tab, "#details dd") == "1 | 1 | 2 | 25"
  start_brush(tab, 30.0, 42.0)
  tab.pointer_up()
  expect text_of(tab, "#details dd") == "1 | 0 | 2 | 20"
}

test "the list holds still when a selection brings Dismiss" {
  tab = open_filled_drive()
  tab.resize(1280, 720)
  top = tab.bounding_box(css("#defects")).y
  tab.type(css("#find"), each("24300", "29100"))
  expect tab.is_visible("Dismiss") and tab.bounding_box(css("#defects")).y == top
  start_brush(tab, 60.0, 75.0)
  tab.pointer_up()
  expect tab.is_visible("Dismiss") and tab.bounding_box(css("#defects")).y == top
}

fn open_on_a_phone(list: Str, height: Int) -> BrowserTab {
  tab = open_blank_tab()
  tab.add_touch_screen()
  tab.resize(360, height)
  tab.visit("/")
  load(tab, list)
  tab
}

// The page ignores a second tap that comes at once, and close to the first.
fn tap_platter(tab: BrowserTab, x: F64, y: F64) {
  tab.finger_down(css("#platter"), x, y)
  tab.finger_up()
  wait(1s)
}

test "on a phone, Dismiss is in reach after each tap, and the platter holds still" {
  set_time_limit(120s)
  tab = open_on_a_phone("300\n900", 640)
  platter = tab.bounding_box(css("#platter"))
  for x in [45.9, -45.9] {
    tap_platter(tab, x, 0.0)
    button = tab.bounding_box(css("#dismiss"))
    expect button.height >= 44.0 and button.y + button.height <= 640.0
    expect button.x + button.width <= 360.0
    tab.tap("Dismiss")
    wait(1s)
    expect tab.bounding_box(css("#platter")) == platter
  }

  expect text_of(tab, ".total") == "0 bad sectors"
}

test "the tap that selects a mark doesn't press Dismiss as that appears over it" {
  set_time_limit(120s)
  tab = open_on_a_phone("96484", 300)
  tap_platter(tab, 25.0, 36.0)
  (platter, button) = (tab.bounding_box(css("#platter")), tab.bounding_box(css("#dismiss")))
  expect button.y < platter.y + platter.height * (0.5 + 36.0 / 108.0) < button.y + button.height
  expect button.x < platter.x + platter.width * (0.5 + 25.0 / 108.0) < button.x + button.width
  expect text_of(tab, ".total") == "1 bad sector"
  tab.press_in("Dismiss", "enter")
  expect text_of(tab, ".total") == "0 bad sectors"
}

test "a double tap on a mark doesn't press Dismiss, and a later tap does" {
  set_time_limit(120s)
  tab = open_on_a_phone("96484", 300)
  tab.finger_down(css("#platter"), 25.0, 36.0)
  tab.finger_up()

  // This is the same point of the screen.
  tab.finger_down(css("#dismiss"), 28.0, 41.0)
  tab.finger_up()
  wait(1s)
  expect text_of(tab, ".total") == "1 bad sector"
  tab.tap("Dismiss")
  expect text_of(tab, ".total") == "0 bad sectors"
}

test "on a phone, Dismiss keeps clear of the buttons of Fill in" {
  set_time_limit(120s)
  tab = open_on_a_phone("300", 640)
  tap_platter(tab, 45.9, 0.0)
  tab.tap("Fill in")
  wait(1s)
  expect tab.bounding_box(css("#dismiss")).y > tab.bounding_box(css("#details")).y
}
