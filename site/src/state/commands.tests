import test_tabs { BrowserTab, css, open_tab }
import ../helpers {
  change_layout, click_at, exported, faint_scratch, fill_line, load, load_the_rest,
  open_filled_drive, open_known_drive, open_with, start_brush, text_of, totals_of, verdict_of,
}

with test_tabs

fn dismiss(tab: BrowserTab, sector: Int) {
  tab.type(css("#find"), "{sector}")
  tab.click("Dismiss")
}

// The line is 1,000 wide, and has 864,000 sectors.
fn select_between(tab: BrowserTab, from: Int, to: Int) {
  start_brush(tab, F64(from) / 864.0, F64(to) / 864.0)
  tab.pointer_up()
}

fn list_of(tab: BrowserTab) -> Text { "{text_of(tab, "#drive-name")}: {totals_of(tab)}" }

test "a dismissal renames the list, is one step of Undo, and lasts" {
  tab = open_with(faint_scratch)
  dismiss(tab, 96_300)
  expect tab.is_visible("Dismissed 1 bad sector.")
  expect text_of(tab, "#details h2") == "One list, two pictures"
  four_spots = "Pasted list, edited: 4 bad sectors | 4 spots | 60"
  expect list_of(tab) == four_spots
  expect exported(tab, "Bad sectors") == "# Bad sectors: 4\n24300\n57900\n129900\n163500\n"
  tab.click("Undo")
  expect list_of(tab) == "Pasted list: 5 bad sectors | 5 spots | 75"
  tab.click("Redo")
  expect list_of(tab) == four_spots
  tab.reload()
  change_layout(tab, :surfaces, "3")
  change_layout(tab, :surfaces, "4")
  expect list_of(tab) == four_spots
  dismiss(tab, 57_900)
  expect list_of(tab) == "Pasted list, edited: 3 bad sectors | 3 spots | 45"
  load(tab, faint_scratch)
  expect list_of(tab) == "Pasted list: 5 bad sectors | 5 spots | 75"
}

test "a spare that two margins shared stays with the spot that's left" {
  tab = open_with("96600\n96604")
  expect totals_of(tab) == "2 bad sectors | 2 spots | 27"
  dismiss(tab, 96_604)
  expect totals_of(tab) == "1 bad sector | 1 spot | 15"
  expect exported(tab, "Sectors to swap for spares")
    == "# Sectors to swap for spares: 15\n91798-91802\n96598-96602\n101398-101402\n"
}

test "dismissing a range cuts a scratch in two" {
  tab = open_with(List.filled_by(30, i => "{24_300 + 4800 * i}").join("\n"))
  expect totals_of(tab) == "30 bad sectors | 1 scratch | 160"
  select_between(tab, 60_000, 99_000)
  tab.click("Dismiss")
  expect tab.is_visible("Dismissed 8 bad sectors.")
  expect totals_of(tab) == "22 bad sectors | 2 spots | 130"
  expect text_of(tab, "#defects td:nth-child(4)") == "14 | 8"
  expect exported(tab, "Bad sectors").contains("\n57900\n101100\n")
}

test "Dismiss isn't offered unless a bad sector is selected" {
  tab = open_with(faint_scratch)
  expect not tab.is_visible("Dismiss")
  tab.type(css("#find"), "24301")
  expect not tab.is_visible("Dismiss")
  select_between(tab, 400_000, 500_000)
  expect not tab.is_visible("Dismiss")
  tab.type(css("#find"), "96300")
  expect tab.is_visible("Dismiss")
}

test "unread lines and errors with no place outlast a dismissal" {
  tab = open_tab("/")
  load_the_rest(tab, "24300\n57900\noops")
  dismiss(tab, 57_900)
  expect totals_of(tab) == "1 bad sector | 1 spot | 15"
  expect verdict_of(tab) == "Check the list | 1 line of the list couldn't be read."
  load(tab, "24300\n57900\n900000")
  dismiss(tab, 57_900)
  expect text_of(tab, "#verdict .badge") == "Check the layout"
  expect exported(tab, "Bad sectors") == "# Bad sectors: 2\n24300\n900000\n"
}

test "a fill outlasts a dismissal, and fills a sector that's dismissed on its path" {
  tab = open_with("{faint_scratch}\n300000\n{fill_line}")
  expect text_of(tab, ".ledger .sum dd") == "175"
  dismiss(tab, 300_000)
  expect totals_of(tab) == "5 bad sectors | 25 filled sectors | 1 scratch | 160"
  select_between(tab, 60_000, 99_000)
  tab.click("Dismiss")
  expect tab.texts(css("[data-kind]")) == List.filled(2, "Dismissed 1 bad sector. ×")
  expect totals_of(tab) == "4 bad sectors | 26 filled sectors | 1 scratch | 160"
  select_between(tab, 60_000, 99_000)
  expect text_of(tab, "#details dd") == "1 | 0 | 8 | 50" and not tab.is_visible("Dismiss")
}

test "a fill goes with its end, the page says so, and one Undo brings both back" {
  tab = open_filled_drive()
  before = tab.stored(:local, "report")
  select_between(tab, 150_000, 170_000)
  tab.click("Dismiss")
  expect tab.is_visible("Dismissed 1 bad sector.")
  expect tab.is_visible("Removed 1 fill that ended at a dismissed sector.")
  expect totals_of(tab) == "4 bad sectors | 4 spots | 60" and tab.count(css("#fills")) == 0
  tab.click("Undo")
  expect tab.stored(:local, "report") == before
  tab.click("Redo")
  tab.reload()
  expect list_of(tab) == "Pasted list, edited: 4 bad sectors | 4 spots | 60"
}

test "a name is marked once, however dismissals and strokes take turns" {
  tab = open_with(faint_scratch)
  tab.click("Scratch it")
  for _ in 0..2 {
    click_at(tab, "#platter", -44.0, 3.0)
    tab.click("Dismiss")
  }

  expect list_of(tab) == "Pasted list, scratched, edited: 5 bad sectors | 5 spots | 75"
}

test "both pictures stay where they were, even when the surface has nothing left" {
  tab = open_known_drive()
  tab.click("Arc 1")
  tab.click("Zoom to it")
  (line, platter) = (text_of(tab, "#line-range"), tab.bounding_box(css("#platter")))
  tab.click("Dismiss")
  expect text_of(tab, ".total") == "32 bad sectors"
  expect text_of(tab, "#line-range") == line and tab.bounding_box(css("#platter")) == platter
  expect text_of(tab, ".surfaces [aria-selected=true]") == "Surface 1"
}

test "two tabs that dismiss in turn each keep the other's dismissal" {
  first = open_with(faint_scratch)
  second = open_tab("/")
  first.type(css("#find"), "24300")
  dismiss(second, 57_900)
  first.click("Dismiss")
  expect exported(second, "Bad sectors") == "# Bad sectors: 3\n96300\n129900\n163500\n"
}
