import test_tabs { BrowserTab, css, open_tab }
import ../helpers {
  change_layout, enter_list, exported, faint_scratch, fill_line, last_file_name, load,
  load_the_rest, open_filled_drive, open_half_read_drive, open_known_drive, text_of, totals_of,
  verdict_of,
}

with test_tabs

test "the table of defects has each one's measurements" {
  expect exported(open_known_drive(), "Defects, as CSV").lines()[1..] == [
    "1,arc,1,23.490,100,312,10,10,345.00,30.00,0",
    "2,scratch,0,3.250,30,160,5,34,90.00,0.30,0",
    "3,spot,0,0.229,1,15,20,20,180.00,0.30,0",
    "4,spot,0,0.229,1,15,20,20,181.20,0.30,0",
  ]
}

fn longest_seven(csv: Str) -> Text {
  csv.lines()[1..=7].map(row => row.split(',').list()[3]).join(" ")
}

test "the made-up drives have their known verdicts and lengths" {
  tab = open_tab("/")
  expect totals_of(tab) == "1,508 bad sectors | 5 scratches | 2 arcs | 34 spots | 7,481"
  expect verdict_of(tab) == "Pass 2,519 of 10,000 left"
  csv = exported(tab, "Defects, as CSV")
  expect csv.lines()[0]
    == "defect,kind,surface,length_mm,bad_sectors,spares_on_its_own,"
      + "outer_track,inner_track,start_degrees,sweep_degrees,filled_sectors"
  expect longest_seven(csv) == "58.674 37.565 35.899 27.128 23.688 23.128 14.722"
  tab.click("Make up a drive")
  tab.click("Head crash")
  expect verdict_of(tab) == "Fail 727 over its 10,000"
  expect longest_seven(exported(tab, "Defects, as CSV"))
    == "162.930 151.433 150.258 105.179 74.262 39.522 28.078"
}

test "the list of spares has a sector once, though two margins cover it" {
  tab = open_tab("/")
  load(tab, "96600 96604")
  expect exported(tab, "Sectors to swap for spares")
    == "# Sectors to swap for spares: 27\n91798-91806\n96598-96606\n101398-101406\n"
}

test "the bad sectors can be pasted back, even those that the layout has no place for" {
  tab = open_tab("/")
  load(tab, "7 5 6 900000")
  expect exported(tab, "Sectors to swap for spares").contains("Incomplete")
  text = exported(tab, "Bad sectors")
  expect text == "# Bad sectors: 4\n5-7\n900000\n"
  load(tab, text)
  expect text_of(tab, ".total") == "3 bad sectors"
}

const unread_comment = "# Incomplete: 1 line of the list couldn't be read."

test "each export of a list with an unread line says that it's incomplete" {
  tab = open_half_read_drive()
  expect exported(tab, "Sectors to swap for spares")
    == "# Sectors to swap for spares: 15\n{unread_comment}\n3-7\n4803-4807\n9603-9607\n"
  expect last_file_name(tab) == "spares.txt"
  expect exported(tab, "Bad sectors") == "# Bad sectors: 1\n{unread_comment}\n4805\n"
  expect last_file_name(tab) == "bad-sectors.txt"
  csv = exported(tab, "Defects, as CSV")
  expect csv.lines().size == 2 and last_file_name(tab) == "defects-incomplete.csv"
  load(tab, "4805")
  expect exported(tab, "Defects, as CSV") == csv and last_file_name(tab) == "defects.csv"
}

test "errors with no place are noted before unread lines, and mark the CSV too" {
  heading =
    "# Sectors to swap for spares: 15\n# Incomplete: the layout has no place for 1 of the errors."
  spares = "3-7\n4803-4807\n9603-9607\n"
  tab = open_tab("/")
  load_the_rest(tab, "4805\noops\n900000")
  expect exported(tab, "Sectors to swap for spares") == "{heading}\n{unread_comment}\n{spares}"
  load(tab, "4805\n900000")
  expect exported(tab, "Sectors to swap for spares") == "{heading}\n{spares}"
  _ = exported(tab, "Defects, as CSV")
  expect last_file_name(tab) == "defects-incomplete.csv"
}

test "exporting an incomplete list and loading it again doesn't make it pass" {
  tab = open_half_read_drive()
  text = exported(tab, "Bad sectors")
  tab.click("Make up a drive")
  tab.click("Clean drive")
  load(tab, text)
  expect verdict_of(tab) == "Check the list | 1 line of the list couldn't be read."
  load_the_rest(tab, "{text}oops")
  expect verdict_of(tab) == "Check the list | 2 lines of the list couldn't be read."
}

test "the table of defects counts filled sectors apart from bad ones" {
  tab = open_filled_drive()
  [headings, row] = exported(tab, "Defects, as CSV").lines() else panic("there's one defect")
  expect headings.ends_with(",sweep_degrees,filled_sectors")
  expect row == "1,scratch,0,3.250,5,160,5,34,90.00,0.30,25"
    and last_file_name(tab) == "defects.csv"
}

test "a fill that doesn't fit marks the spares and the CSV, and stays in the bad sectors" {
  tab = open_filled_drive()
  change_layout(tab, :surfaces, "3")
  expect exported(tab, "Sectors to swap for spares")
    .starts_with("# Sectors to swap for spares: 75\n# Incomplete: 1 fill doesn't fit.\n20698-")
  _ = exported(tab, "Defects, as CSV")
  expect last_file_name(tab) == "defects-incomplete.csv"
  expect exported(tab, "Bad sectors") == "# Bad sectors: 5\n{fill_line}\n{faint_scratch}\n"
}

test "what's said of fills comes after the other comments" {
  tab = open_tab("/")
  load_the_rest(tab, "# Fill: 900000 0 round\n# Fill: 0 1200 straight\n0\n1200\n900000\noops")
  expect exported(tab, "Sectors to swap for spares").lines()[1..5] == [
    "# Incomplete: the layout has no place for 1 of the errors.",
    unread_comment,
    "# Incomplete: 2 fills don't fit.",
    "0-2",
  ]
  expect exported(tab, "Bad sectors").lines()[..5] == [
    "# Bad sectors: 3",
    unread_comment,
    "# Fill: 0 900000 round",
    "# Fill: 0 1200 straight",
    "0",
  ]
}

test "a drive that its fill has failed still fails when it's exported and loaded again" {
  tab = open_tab("/")
  change_layout(tab, :spares, "100")
  load(tab, faint_scratch)
  expect verdict_of(tab) == "Pass 25 of 100 left"
  load(tab, "{faint_scratch}\n{fill_line}")
  expect verdict_of(tab) == "Fail 60 over its 100"
  text = exported(tab, "Bad sectors")
  expect text == "# Bad sectors: 5\n{fill_line}\n{faint_scratch}\n"
  tab.click("Make up a drive")
  tab.click("Clean drive")
  enter_list(tab, text)
  expect text_of(tab, "#reading p") == "5 bad sectors read. | 1 fill read."
  tab.click("Load")
  expect verdict_of(tab) == "Fail 60 over its 100"
  load(tab, "{text}29100")
  expect totals_of(tab) == "6 bad sectors | 24 filled sectors | 1 scratch | 160"
}

test "the end of an edited name is in sight at any width, and the pictures haven't moved for it" {
  set_time_limit(120s)
  tab = open_tab("/")
  for width in [360, 900, 930, 960] {
    tab.resize(width, 800)
    stage = tab.bounding_box(css("#stage"))
    tab.press("n")
    tab.press("delete")
    (room, name) = (tab.bounding_box(css("#drive-name")), tab.bounding_box(css("#drive-name bdi")))
    expect text_of(tab, "#drive-name") == "Rough handling, edited"
    expect name.x + name.width <= room.x + room.width + 0.5
    expect tab.bounding_box(css("#stage")) == stage
    tab.press("ctrl+z")
  }
}

fn findings_of(tab: BrowserTab) -> List<Text> {
  tab.texts(css(".total, #filled, .ledger dd, #spares p, #fills li, #defects tbody tr"))
}

// Dismissing all of a list leaves no errors, or only those that the layout has no place for.
test "whatever is on the drive, its export goes through the dialog and gives the same findings" {
  set_time_limit(120s)
  errors =
    each("4805", "4805\n900000", "{faint_scratch}\n{fill_line}", "5 1205\n# Fill: 5 1205 round")
  note = each("", "\n# Incomplete: 1,200 lines of the list couldn't be read.")
  tab = open_tab("/")
  load(tab, "{errors}{note}")
  for is_dismissed in [false, true] {
    if is_dismissed {
      tab.press_in(css("#line"), "s")
      tab.press("delete")
      expect text_of(tab, ".total") == "0 bad sectors"
    }

    (findings, text) = (findings_of(tab), exported(tab, "Bad sectors"))
    load(tab, "7-9")
    load(tab, text)
    expect findings_of(tab) == findings
  }
}
