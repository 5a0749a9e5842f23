import test_tabs { BrowserTab, css }
import ../helpers { open_known_drive, text_of }

with test_tabs

test "the line begins with the whole drive, and puts the arc where its numbers are" {
  tab = open_known_drive()
  expect text_of(tab, "#line-range") == "Sectors 0 to 863,999, 2,160 to a bar"
  expect text_of(tab, ".ticks li") == "0 | 200,000 | 400,000 | 600,000 | 800,000"

  // Its two halves fall in columns 22 and 23, which are 2.5 wide. The first also has a part of the
  // scratch, and so is the fullest, with 51.
  expect tab.attribute(css("#line .all .bars.kind-arc"), "d")
    == "M55.25 98.5V26H57.25V98.5ZM57.75 100V26.5H59.75V100Z"
}

test "buttons and keys zoom and slide the line" {
  tab = open_known_drive()
  expect tab.is_disabled("Zoom out of the line")
  tab.click("Zoom in on the line")
  expect text_of(tab, "#line-range") == "Sectors 288,000 to 575,999, 720 to a bar"
  tab.press_in(css("#line"), "right")
  expect text_of(tab, "#line-range") == "Sectors 316,800 to 604,799, 720 to a bar"
  tab.press("0")
  expect tab.is_disabled("Show the whole line")
}

test "the wheel zooms in, and the bar below slides the view" {
  tab = open_known_drive()
  tab.scroll_by(css("#line"), 0.0, -100.0)
  expect tab.is_enabled("Show the whole line")
  tab.point_at(css("#overview"), 600.0, 5.0)
  tab.pointer_down()
  tab.point_at(css("#overview"), -10.0, 5.0)
  tab.pointer_up()
  tab.point_at(css("#overview"), 900.0, 5.0)
  expect text_of(tab, "#line-range").starts_with("Sectors 0 to ")
}

// How far across the line an element begins, from 0 to 1.
fn share_across(tab: BrowserTab, target: Str) -> F64 {
  line = tab.bounding_box(css("#line"))
  (tab.bounding_box(target).x - line.x) / line.width
}

test "labels and zones stand where their sectors are" {
  tab = open_known_drive()
  expect share_across(tab, css(".ticks li", text: "400,000")).is_near(400.0 / 864.0, 0.002)
  expect share_across(tab, css(".bands li:nth-child(2)")).is_near(192.0 / 864.0, 0.002)
}

test "from close by the line names its tracks, and shades those of the surface on show" {
  tab = open_known_drive()
  tab.click("Arc 1")
  tab.click("Zoom to it")
  expect text_of(tab, ".bands .shaded") == "Track 10 · surface 1"
  tab.click("Surface 2")
  expect share_across(tab, css(".bands .shaded")).is_near(1290.0 / 1380.0, 0.002)
}
