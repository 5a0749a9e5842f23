import test_tabs { css, open_tab, role }
import ../helpers { open_known_drive, start_brush, text_of }

with test_tabs

test "the defects are listed longest first, and can be sorted another way" {
  tab = open_known_drive()
  lines = tab.texts(css("#defects tbody tr:has(.row-link)"))
  expect lines.size == 4 and lines[0] == "Arc 1 1 23.5 mm 100 312"
  expect lines[2..] == ["Spot 3 0 0.23 mm 1 15", "Spot 4 0 0.23 mm 1 15"]
  tab.click(role(:button, "Surface"))
  expect text_of(tab, ".row-link") == "Scratch 2 | Spot 3 | Spot 4 | Arc 1"
}

test "a row selects its defect, and a range marks the rows that it meets" {
  tab = open_known_drive()
  tab.click("Arc 1")
  expect tab.is_visible(role(:img, "The errors on surface 1"))
  expect text_of(tab, ".row-link[aria-current]") == "Arc 1"
  start_brush(tab, 108.0, 115.0)
  tab.pointer_up()
  expect text_of(tab, ".row-link[aria-current]") == "Scratch 2 | Spot 3 | Spot 4"
}

test "the list scrolls to a defect that's picked elsewhere" {
  tab = open_tab("/")
  tab.press("p")
  expect tab.bounding_box(css(".row-link[aria-current]"))
    .overlaps(tab.bounding_box(css("#defects")))
}

test "a clean drive has no defects, and passes" {
  tab = open_tab("/")
  tab.click("Scratch 1")
  tab.click("Make up a drive")
  tab.click("Clean drive")
  expect tab.is_visible("There are no defects on this drive.")
  expect text_of(tab, "#details .hint").starts_with("Paste some errors")
  expect text_of(tab, "#verdict") == "Pass 10,000 of 10,000 left"
  expect text_of(tab, "#details h2") == "One list, two pictures"
}
