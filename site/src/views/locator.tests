import test_tabs { BrowserTab, css, open_tab, role }
import ../helpers { click_at, load, open_known_drive, path_of, text_of }

with test_tabs

fn field(number: Int) -> Text { css(".locator label:nth-of-type({number}) input") }

fn entries(tab: BrowserTab) -> List<Text> { List.filled_by(4, i => tab.value(field(i + 1))) }

test "a number gives its place, and a place gives its number" {
  tab = open_known_drive()
  tab.type(field(1), "193085")
  expect entries(tab) == ["193085", "1", "40", "5"]
  expect tab.is_visible(role(:img, "The errors on surface 1"))
  tab.type(field(3), "10")
  expect entries(tab) == ["49205", "1", "10", "5"]
    and text_of(tab, "#details h2") == "Arc 1 Crosses 0°"
}

test "a sector that the drive hasn't got is explained, and no old answer is left beside it" {
  tab = open_known_drive()
  tab.type(field(1), "864000")
  expect entries(tab) == ["864000", "", "", ""]
  expect text_of(tab, "#locator-problem") == "Sectors go from 0 to 863,999."
  tab.type(field(1), "1100")
  tab.type(field(3), "239")
  expect entries(tab) == ["", "0", "239", "1100"]
  expect text_of(tab, "#locator-problem") == "That track's positions go from 0 to 599."
  tab.type(field(2), "4")
  expect text_of(tab, "#locator-problem") == "Surfaces go from 0 to 3."
}

test "the fields follow a click, and so does the readout under the pointer" {
  tab = open_known_drive()
  click_at(tab, "#platter", 44.0, 0.0)
  expect entries(tab) == ["86700", "0", "18", "300"]
  tab.point_at(css("#platter"), 43.9, 0.1)
  expect text_of(tab, "#readout") == "Sector 91,500 · Scratch 2 surface 0, track 19, position 300"
  tab.click("Clear the selection")
  expect entries(tab) == ["", "", "", ""]
}

test "a good sector says whether it's in a margin, which the line draws from close by" {
  tab = open_known_drive()
  tab.type(field(1), "96607")
  expect tab.is_visible("It passed the test, and stays in use.")
  tab.type(field(1), "96606")
  expect tab.has_text(css("#details"), "it's in a safety margin")
  tab.click("Zoom to it")

  // The view has 24 sectors from 96,594.5, and the margin goes from 96,598 to 96,606.
  expect path_of(tab, "#line .margins") == "M145.83 100V86H520.83V100Z"
}

fn open_three_spots() -> BrowserTab {
  tab = open_tab("/")
  load(tab, "24300\n57900\n96300")
  tab
}

fn expect_nothing_selected(tab: BrowserTab) {
  expect text_of(tab, "#details h2") == "One list, two pictures" and not tab.is_visible("Dismiss")
  expect tab.count(css(".row-link[aria-current]")) == 0
}

fn expect_third_spot_selected(tab: BrowserTab) {
  expect text_of(tab, "#details footer p") == "On the line: 96,300" and tab.is_visible("Dismiss")
  expect entries(tab) == ["96300", "0", "20", "300"] and text_of(tab, "#locator-problem") == ""
}

test "a number with a digit too many doesn't leave the sector before it selected" {
  tab = open_three_spots()
  tab.type(field(1), "963000")
  expect entries(tab) == ["963000", "", "", ""]
  expect text_of(tab, "#locator-problem") == "Sectors go from 0 to 863,999."
  expect_nothing_selected(tab)
  tab.press_in(css("#line"), "delete")
  expect text_of(tab, ".total") == "3 bad sectors"
  tab.press_in(field(1), "end")
  tab.press("backspace")
  expect_third_spot_selected(tab)
  tab.press("x")
  expect entries(tab) == ["96300x", "", "", ""]
  expect_nothing_selected(tab)
  tab.press("backspace")
  expect_third_spot_selected(tab)
  tab.type(field(1), "")
  expect_nothing_selected(tab)
}

test "nor does a position with a digit too many" {
  tab = open_three_spots()
  tab.type(field(1), "96300")
  expect_third_spot_selected(tab)
  tab.press_in(field(4), "end")
  tab.press("0")
  expect entries(tab) == ["", "0", "20", "3000"]
  expect text_of(tab, "#locator-problem") == "That track's positions go from 0 to 1,199."
  expect_nothing_selected(tab)
  tab.press("backspace")
  expect_third_spot_selected(tab)
}
