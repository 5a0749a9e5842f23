import test_tabs { css, open_tab, role }
import ../helpers {
  change_layout, click_at, faint_scratch, load, open_known_drive, start_brush, text_of, totals_of,
  verdict_of,
}
import ../rules/runs { Run }
import ../rules/selection { Selection }

with test_tabs

test "N and P go round the defects, and Escape clears the selection" {
  tab = open_known_drive()
  tab.press("p")
  expect text_of(tab, "#details h2") == "Spot 4"
  tab.press("n")
  tab.press("n")
  expect text_of(tab, "#details h2") == "Scratch 2"
  tab.press("z")
  expect tab.is_enabled("Show all")
  tab.press("escape")
  expect text_of(tab, "#details h2") == "One list, two pictures"
}

test "S selects the part of the line that's in view" {
  tab = open_known_drive()
  tab.press("s")
  expect text_of(tab, "#details h2") == "0 to 863,999"
  expect text_of(tab, "#details dd") == "4 | 132 | 499"
  tab.click("Zoom in on the line")
  tab.press_in(css("#line"), "right")
  tab.press("s")
  expect text_of(tab, "#details h2") == "316,800 to 604,799"
}

// Each kind of selection needs a row here, which says how to make it and what it's then called.
fn keys_for(selection: Selection) -> (List<Text>, Text) {
  match selection {
    :nothing => (["n", "escape"], "One list, two pictures")
    :good_sector(sector) => (["/", "{sector}"], "Sector {sector}")
    :defect(index, _) => (List.filled(index + 1, "n"), "Scratch {index + 1}")
    :range(run) => (["s"], "{run.start} to {(run.end - 1).with_commas()}")
  }
}

test "every kind of selection can be made with the keyboard alone" {
  (presses, title) = keys_for(
    each(:nothing, :good_sector(7), :defect(1, 24_300), :range(Run { start: 0, end: 864_000 }))
  )
  tab = open_known_drive()
  for key in presses { tab.press(key) }
  expect text_of(tab, "#details h2") == title
}

test "the keys do no harm on a clean drive, and Ctrl+Z brings the errors back" {
  tab = open_known_drive()
  tab.click("Make up a drive")
  tab.click("Clean drive")
  for key in ["n", "p", "z", "ctrl+z"] { tab.press(key) }
  expect text_of(tab, ".total") == "132 bad sectors"
  tab.press("ctrl+shift+z")
  expect text_of(tab, ".total") == "0 bad sectors"
  tab.press("/")
  expect tab.is_focused(css("#find")) and tab.value(css("#find")) == ""
}

test "Escape in the middle of a stroke spoils nothing" {
  tab = open_known_drive()
  tab.click("Scratch it")
  tab.point_at(css("#platter"), -40.0, 0.0)
  tab.pointer_down()
  tab.point_at(css("#platter"), -30.0, 0.0)
  tab.press("escape")
  tab.pointer_up()
  expect text_of(tab, ".total") == "132 bad sectors"
    and tab.attribute(css(".scribe"), "aria-pressed") == "false"
}

test "Escape closes the help or a menu, and leaves the selection" {
  tab = open_known_drive()
  tab.click("Spot 3")
  tab.press("?")
  expect tab.has_text(role(:dialog), "Next defect")
    and tab.has_text(role(:dialog), "Press “Fill in”")
    and tab.has_text(role(:dialog), "press “Dismiss” or the Delete key")
  tab.press("escape")
  tab.click("Export")
  tab.press("escape")
  expect not tab.is_visible(role(:dialog)) and text_of(tab, "#details h2") == "Spot 3"
}

test "text that's pasted on the page opens for a look before it's loaded" {
  tab = open_known_drive()
  tab.paste(css("#find"), "17")
  expect not tab.is_visible(role(:dialog))
  tab.paste(css("h1"), "5-9")
  expect tab.value("Sector numbers") == "5-9" and text_of(tab, ".total") == "132 bad sectors"
}

test "Delete dismisses the defect whose row was clicked, and the drive then passes" {
  tab = open_tab("/")
  change_layout(tab, :spares, "100")
  load(tab, "49200-49249\n50350-50399\n24300")
  expect verdict_of(tab) == "Fail 227 over its 100"
  tab.click("Arc 1")
  tab.press("delete")
  expect tab.is_visible("Dismissed 100 bad sectors.")

  // The spot has taken over that row and its focus, but it isn't selected.
  tab.press("delete")
  expect totals_of(tab) == "1 bad sector | 1 spot | 15" and verdict_of(tab) == "Pass 85 of 100 left"
}

test "Delete works after a click in either picture, even if a field had the focus" {
  tab = open_known_drive()
  tab.type(css("#find"), "7")
  click_at(tab, "#platter", 44.0, 0.0)
  tab.press("delete")
  expect text_of(tab, ".total") == "102 bad sectors"
  tab.type(css("#find"), "7")
  start_brush(tab, 108.0, 115.0)
  tab.pointer_up()
  tab.press("delete")
  expect text_of(tab, ".total") == "100 bad sectors"
}

test "Delete changes nothing unless a bad sector is selected" {
  tab = open_tab("/")
  load(tab, faint_scratch)
  tab.press("delete")
  tab.type(css("#find"), "24301")
  tab.press_in(css("#line"), "delete")
  expect text_of(tab, "#details h2") == "Sector 24,301"
  start_brush(tab, 463.0, 579.0)
  tab.pointer_up()
  tab.press("delete")
  expect text_of(tab, "#details dd") == "0 | 0 | 0" and tab.count(css("[data-kind]")) == 0
  expect text_of(tab, "#drive-name, .total") == "Pasted list | 5 bad sectors"
}

test "Delete dismisses nothing in a field, or while a dialog is open" {
  tab = open_tab("/")
  load(tab, faint_scratch)
  tab.type(css("#find"), "96300")
  tab.press("delete")
  for opener in ["Help", "Paste errors", "Change the layout"] {
    tab.click(opener)
    tab.press("delete")
    tab.click(css("dialog h2"))
    tab.press("delete")
    tab.press("escape")
  }

  expect text_of(tab, ".total") == "5 bad sectors"
  tab.press("delete")
  expect text_of(tab, ".total") == "4 bad sectors"
}

test "Delete dismisses nothing from a dialog whose focused button has been disabled" {
  tab = open_known_drive()
  tab.click("Spot 3")
  tab.click("Paste errors")
  tab.type("Sector numbers", "5")
  tab.focus("Load")
  tab.add_file("empty.txt", "text/plain", "".bytes)
  tab.drop_files("Sector numbers", ["empty.txt"])
  expect tab.is_disabled("Load")
  tab.press("delete")
  expect text_of(tab, ".total") == "132 bad sectors"
}
