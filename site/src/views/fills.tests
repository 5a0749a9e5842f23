import test_tabs { css, open_tab }
import ../helpers {
  change_layout, faint_scratch, fill_line, load, open_filled_drive, text_of, totals_of, verdict_of,
}

with test_tabs

test "removing one of two fills that cross leaves the other whole, and is one step of Undo" {
  tab = open_tab("/")
  expect tab.count(css("#fills")) == 0
  load(tab, "{faint_scratch}\n77080\n77120\n{fill_line}\n# Fill: 77120 77080 round")
  expect text_of(tab, "#fills li") == "24,300 to 163,500, straight | 77,080 to 77,120, round"
  expect text_of(tab, ".total, #filled, .ledger .sum dd")
    == "7 bad sectors | 63 filled sectors | 280"
  expect tab.count(css(".row-link")) == 1
  tab.click("Remove 24,300 to 163,500, straight")
  expect totals_of(tab) == "7 bad sectors | 39 filled sectors | 1 arc | 5 spots | 210"
  tab.type(css("#find"), "77100")
  expect text_of(tab, "#details p").starts_with("Sector 77,100 is filled.")
  tab.click("Undo")
  expect text_of(tab, "#fills li") == "24,300 to 163,500, straight | 77,080 to 77,120, round"
}

test "a fill that doesn't fit is marked, and removing it lets the drive pass" {
  tab = open_filled_drive()
  expect text_of(tab, "#fills .badge, #fills small") == ""
  change_layout(tab, :surfaces, "3")
  expect text_of(tab, "#fills .badge, #fills small")
    == "Doesn't fit | Its ends are on different surfaces."
  tab.press_in("Remove 24,300 to 163,500, straight", "enter")
  expect verdict_of(tab) == "Pass 9,925 of 10,000 left" and tab.count(css("#fills")) == 0
}

test "a fill that's removed in one tab goes from another, whose Undo can't bring it back" {
  first = open_filled_drive()
  open_tab("/").click("Remove 24,300 to 163,500, straight")
  expect totals_of(first) == "5 bad sectors | 5 spots | 75" and first.is_disabled("Undo")
}
