import test_tabs { BrowserTab, css, open_blank_tab, wait }
import ../helpers {
  change_layout, click_at, exported, faint_scratch, filled_scratch, load, open_filled_drive,
  open_with, path_of, text_of, totals_of, verdict_of,
}

with test_tabs

const five_spots = "5 bad sectors | 5 spots | 75"

fn draft(tab: BrowserTab, from: Str, to: Str, form: Str) {
  if tab.count(css("#fill-tool")) == 0 { tab.click("Fill in") }
  tab.type("From", from)
  tab.type("To", to)
  tab.click(form)
}

test "a fill shows its path and its cost, and changes nothing until it's confirmed" {
  tab = open_with(faint_scratch)
  tab.click("Surface 2")
  draft(tab, "163500", "24,300", "Straight")
  expect text_of(tab, "#proposal") == "The drive would need 85 more spares."

  // It runs from the middle of track 5 to the middle of track 34, at 90.15°.
  expect path_of(tab, "#platter .fill-path") == "M45.404 0.1189L42.2624 0.1106"
  expect totals_of(tab) == five_spots
  tab.click("Cancel")
  expect totals_of(tab) == five_spots and tab.count(css("#fill-tool, .fill-path, #fills")) == 0
  draft(tab, "163500", "24300", "Straight")
  tab.click("Add the fill")
  expect totals_of(tab) == filled_scratch and verdict_of(tab) == "Pass 9,840 of 10,000 left"
  expect text_of(tab, "#details h2") == "Scratch 1" and text_of(tab, "#drive-name") == "Pasted list"
  for slider in ["Join across gaps of", "Margin across", "Margin along"] { tab.type(slider, "0") }
  expect totals_of(tab) == "5 bad sectors | 25 filled sectors | 1 scratch | 30"
}

test "two clicks make a round fill over the zero angle, which is a step of Undo and is saved" {
  tab = open_with("49249\n50350")
  tab.click("Fill in")
  click_at(tab, "#platter", 11.5, -43.4)
  click_at(tab, "#platter", 30.0, 0.0)
  expect text_of(tab, "#proposal") == "Click the other end, or type its number."
  click_at(tab, "#platter", -11.5, -43.4)
  tab.click("Round")
  expect text_of(tab, "#proposal") == "The drive would need 282 more spares."
  expect tab.bounding_box(css(".fill-path")).height > 5.0
  tab.click("Add the fill")
  arc = "2 bad sectors | 98 filled sectors | 1 arc | 312"
  expect totals_of(tab) == arc
  expect exported(tab, "Defects, as CSV").lines()[1] == "1,arc,1,23.490,2,312,10,10,345.00,30.00,98"
  tab.click("Undo")
  expect totals_of(tab) == "2 bad sectors | 2 spots | 30"
  tab.click("Redo")
  expect totals_of(tab) == arc
  tab.reload()
  expect totals_of(tab) == arc
}

test "a fill is refused with its reason, and half a turn goes clockwise from the lower number" {
  tab = open_with("24300\n24900\n25500\n900000")
  for (to, reason) in [
    ("25500", "Its ends are on different surfaces."),
    ("24301", "Sector 24,301 isn't bad."),
    ("24300", "Its ends have to be two different sectors."),
    ("24900", "Its path leaves the tracks, and crosses the hub."),
    ("900000", "The layout has no place for one of its ends."),
    ("-5", "Each end has to be a sector's number."),
  ] {
    draft(tab, "24300", to, "Straight")
    expect text_of(tab, "#proposal") == reason and tab.is_disabled("Add the fill")
    tab.press_in("To", "enter")
    expect tab.count(css("#fills")) == 0
  }

  draft(tab, "24900", "24300", "Round")
  tab.click("Add the fill")
  expect text_of(tab, "#filled, .ledger .sum dd") == "599 filled sectors | 1,830"
  expect text_of(tab, "#details p") == "On the line: 24,300 to 24,900"
}

test "a repeated fill changes nothing, and a second that crosses the first shares its sector" {
  tab = open_with("{faint_scratch}\n77080\n77120")
  expect totals_of(tab) == "7 bad sectors | 7 spots | 105"
  draft(tab, "24300", "163500", "Straight")
  tab.click("Add the fill")
  draft(tab, "163500", "24300", "Straight")
  expect text_of(tab, "#proposal") == "The list has this fill already."
    and tab.is_disabled("Add the fill")
  draft(tab, "77080", "77120", "Round")
  expect text_of(tab, "#proposal") == "The drive would need 90 more spares."
  tab.click("Add the fill")
  expect text_of(tab, "#filled, .ledger .sum dd") == "63 filled sectors | 280"
}

test "a draft follows the settings and the list, and goes when another is loaded" {
  tab = open_with(faint_scratch)
  draft(tab, "24300", "163500", "Straight")
  tab.type("Margin along", "0")
  expect text_of(tab, "#proposal") == "The drive would need 17 more spares."
  change_layout(tab, :surfaces, "3")
  expect text_of(tab, "#proposal") == "Its ends are on different surfaces."
  tab.click("Undo")
  expect text_of(tab, "#proposal") == "Sector 24,300 isn't bad."
  load(tab, "7")
  expect tab.count(css("#fill-tool")) == 0
}

test "a click goes to the nearest bad sector and not a filled one, and a third begins again" {
  tab = open_filled_drive()
  tab.click("Fill in")
  for x in [45.296, 42.4, 43.7] { click_at(tab, "#platter", x, 0.119) }
  expect (tab.value("From"), tab.value("To")) == ("96300", "")
  expect text_of(tab, "#details h2") == "One list, two pictures"
}

test "only one tool is in hand at a time" {
  tab = open_with(faint_scratch)
  tab.click("Scratch it")
  tab.click("Fill in")
  expect tab.count(css(".pad")) == 0 and tab.count(css("#fill-tool")) == 1
  tab.click("Scratch it")
  expect tab.count(css(".pad")) == 1 and tab.count(css("#fill-tool")) == 0
}

test "Escape puts Fill in down before it clears the selection" {
  tab = open_with("24300\n57900")
  tab.click("Spot 1")
  tab.click("Fill in")
  tab.type("From", "57900")
  tab.press_in(css("#line"), "escape")
  expect tab.count(css("#fill-tool")) == 0 and text_of(tab, "#details h2") == "Spot 1"
  tab.press("escape")
  expect text_of(tab, "#details h2") == "One list, two pictures"
}

test "a change of tool forgets the draft, and Scratch it stays in hand for another list" {
  tab = open_with("24300\n57900")
  tab.click("Fill in")
  tab.type("From", "57900")
  tab.click("Scratch it")
  tab.click("Fill in")
  expect tab.value("From") == ""
  tab.click("Scratch it")
  load(tab, "5")
  expect tab.attribute(css(".scribe"), "aria-pressed") == "true" and tab.count(css(".pad")) == 1
}

test "a fill can be cancelled, made and removed with the keyboard alone" {
  tab = open_with(faint_scratch)
  tab.press_in("Fill in", "enter")
  tab.press("7")
  tab.press("escape")
  expect tab.count(css("#fill-tool")) == 0 and tab.is_focused("Fill in")
  for key in "enter 2 4 3 0 0 tab 1 6 3 5 0 0 tab tab space tab tab enter".words() {
    tab.press(key)
  }

  expect totals_of(tab) == filled_scratch and tab.is_focused("Fill in")
  remove = "Remove 24,300 to 163,500, round"
  for _ in 0..20 {
    if not tab.is_focused(remove) { tab.press("tab") }
  }

  tab.press("enter")
  expect totals_of(tab) == five_spots
}

test "on a phone, two taps make a fill, and the platter holds still between them" {
  set_time_limit(120s)
  tab = open_blank_tab()
  tab.add_touch_screen()
  tab.resize(360, 740)
  tab.visit("/")
  load(tab, "49249\n50350")
  tab.tap("Fill in")
  wait(1s)
  form = tab.bounding_box(css("#fill-tool"))
  expect form.y + form.height <= 741.0 and not tab.is_focused("From")
  before = tab.bounding_box(css("#platter"))
  for x in [13.0, -13.0] {
    tab.finger_down(css("#platter"), x, -42.0)
    tab.finger_up()
    expect tab.bounding_box(css("#platter")) == before
  }

  expect not tab.overflows_horizontally(css("html, #fill-tool"))
  tab.tap("Round")

  // The page ignores a second tap that comes at once, and close to the first.
  wait(1s)
  tab.tap("Add the fill")
  expect text_of(tab, "#filled") == "98 filled sectors"
  expect not tab.overflows_horizontally(css("html, #details, #fills"))
  wait(1s)
  tab.tap("Remove 49,249 to 50,350, round")
  expect totals_of(tab) == "2 bad sectors | 2 spots | 30"
}
