import test_tabs { css, role }
import ../helpers { open_known_drive, text_of }
import ../rules/runs { Run }
import ../rules/selection { Selection }

with test_tabs

test "N and P go round the defects, and Escape clears the selection" {
  tab = open_known_drive()
  tab.press("p")
  expect text_of(tab, "#details h2") == "Spot 4"
  tab.press("n")
  tab.press("n")
  expect text_of(tab, "#details h2") == "Scratch 2"
  tab.press("z")
  expect tab.is_enabled("Show all")
  tab.press("escape")
  expect text_of(tab, "#details h2") == "One list, two pictures"
}

test "S selects the part of the line that's in view" {
  tab = open_known_drive()
  tab.press("s")
  expect text_of(tab, "#details h2") == "0 to 863,999"
  expect text_of(tab, "#details dd") == "4 | 132 | 499"
  tab.click("Zoom in on the line")
  tab.press_in(css("#line"), "right")
  tab.press("s")
  expect text_of(tab, "#details h2") == "316,800 to 604,799"
}

// Each kind of selection needs a row here, which says how to make it and what it's then called.
fn keys_for(selection: Selection) -> (List<Text>, Text) {
  match selection {
    :nothing => (["n", "escape"], "One list, two pictures")
    :good_sector(sector) => (["/", "{sector}"], "Sector {sector}")
    :defect(index, _) => (List.filled(index + 1, "n"), "Scratch {index + 1}")
    :range(run) => (["s"], "{run.start} to {(run.end - 1).with_commas()}")
  }
}

test "every kind of selection can be made with the keyboard alone" {
  (presses, title) = keys_for(
    each(:nothing, :good_sector(7), :defect(1, 24_300), :range(Run { start: 0, end: 864_000 }))
  )
  tab = open_known_drive()
  for key in presses { tab.press(key) }
  expect text_of(tab, "#details h2") == title
}

test "the keys do no harm on a clean drive, and Ctrl+Z brings the errors back" {
  tab = open_known_drive()
  tab.click("Make up a drive")
  tab.click("Clean drive")
  for key in ["n", "p", "z", "ctrl+z"] { tab.press(key) }
  expect text_of(tab, ".total") == "132 bad sectors"
  tab.press("ctrl+shift+z")
  expect text_of(tab, ".total") == "0 bad sectors"
  tab.press("/")
  expect tab.is_focused(css("#find")) and tab.value(css("#find")) == ""
}

test "Escape in the middle of a stroke spoils nothing" {
  tab = open_known_drive()
  tab.click("Scratch it")
  tab.point_at(css("#platter"), -40.0, 0.0)
  tab.pointer_down()
  tab.point_at(css("#platter"), -30.0, 0.0)
  tab.press("escape")
  tab.pointer_up()
  expect text_of(tab, ".total") == "132 bad sectors"
    and tab.attribute(css(".scribe"), "aria-pressed") == "false"
}

test "Escape closes the help or a menu, and leaves the selection" {
  tab = open_known_drive()
  tab.click("Spot 3")
  tab.press("?")
  expect tab.has_text(role(:dialog), "Next defect")
    and tab.has_text(role(:dialog), "Press “Fill in”")
  tab.press("escape")
  tab.click("Export")
  tab.press("escape")
  expect not tab.is_visible(role(:dialog)) and text_of(tab, "#details h2") == "Spot 3"
}

test "text that's pasted on the page opens for a look before it's loaded" {
  tab = open_known_drive()
  tab.paste(css("#find"), "17")
  expect not tab.is_visible(role(:dialog))
  tab.paste(css("h1"), "5-9")
  expect tab.value("Sector numbers") == "5-9" and text_of(tab, ".total") == "132 bad sectors"
}
