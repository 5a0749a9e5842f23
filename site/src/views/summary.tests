import test_tabs { css, open_blank_tab, open_tab }
import ../helpers {
  change_layout, enter_list, fill_line, filled_scratch, load, load_the_rest, open_filled_drive,
  open_half_read_drive, text_of, totals_of, verdict_of,
}

with test_tabs

const unread_verdict = "Check the list | 1 line of the list couldn't be read."

test "a drive doesn't pass if a line of its list couldn't be read" {
  tab = open_half_read_drive()
  expect text_of(tab, ".total") == "1 bad sector" and text_of(tab, ".ledger .sum dd") == "15"
  expect verdict_of(tab) == unread_verdict
}

test "a heading that's made a comment lets the drive pass, and that can be undone" {
  tab = open_tab("/")
  load_the_rest(tab, "Drive 7\n4805")
  expect verdict_of(tab) == unread_verdict
  load(tab, "# Drive 7\n4805")
  expect verdict_of(tab) == "Pass 9,985 of 10,000 left"
  tab.click("Undo")
  expect verdict_of(tab) == unread_verdict
  tab.click("Redo")
  expect verdict_of(tab) == "Pass 9,985 of 10,000 left"
}

test "the other verdicts stand, with the unread lines beside them" {
  tab = open_tab("/")
  load_the_rest(tab, "250300-270300\noops\noops")
  expect verdict_of(tab) == "Fail 18,649 over its 10,000 | 2 lines of the list couldn't be read."
  load_the_rest(tab, "4805\noops\n900000")
  expect text_of(tab, "#verdict") == "Check the layout It has no place for 1 error in the list."
  expect text_of(tab, "#unread") == "1 line of the list couldn't be read."
}

test "a scratch or a change of margins doesn't make a list whole" {
  tab = open_half_read_drive()
  tab.click("Scratch it")
  tab.point_at(css("#platter"), -44.97, -0.1)
  tab.pointer_down()
  tab.point_at(css("#platter"), -42.05, -0.1)
  tab.pointer_up()
  tab.type("Margin across", "0")
  tab.type("Margin along", "0")
  expect text_of(tab, ".ledger .sum dd") == "29" and verdict_of(tab) == unread_verdict
}

test "a made-up drive has no unread lines" {
  tab = open_half_read_drive()
  tab.click("Make up a drive")
  tab.click("Clean drive")
  expect verdict_of(tab) == "Pass 10,000 of 10,000 left"
  tab.click("Undo")
  expect verdict_of(tab) == unread_verdict
  tab.click("Make up a drive")
  tab.click("Head crash")
  expect text_of(tab, "#verdict .badge") == "Fail" and tab.count(css("#unread")) == 0
}

test "a list that was saved with no count has no unread lines" {
  tab = open_blank_tab()
  tab.store(:local, "report", `{"name":"Pasted list","errors":[4805]}`)
  tab.visit("/")
  expect verdict_of(tab) == "Pass 9,985 of 10,000 left"
}

test "a second tab's unread lines show in the first, though its errors are the same" {
  first = open_tab("/")
  load(first, "4805")
  _ = open_half_read_drive()
  expect verdict_of(first) == unread_verdict and first.is_disabled("Undo")
}

test "a fill is kept while the layout doesn't suit it, and holds back the pass" {
  tab = open_filled_drive()
  expect totals_of(tab) == filled_scratch and verdict_of(tab) == "Pass 9,840 of 10,000 left"
  change_layout(tab, :surfaces, "3")
  tab.reload()
  expect totals_of(tab) == "5 bad sectors | 5 spots | 75"
  expect verdict_of(tab) == "Check the fills | 1 fill doesn't fit."
  change_layout(tab, :surfaces, "4")
  expect totals_of(tab) == filled_scratch and verdict_of(tab) == "Pass 9,840 of 10,000 left"
}

test "fills that don't fit are counted beside another verdict" {
  tab = open_tab("/")
  load_the_rest(tab, "0 1200 oops\n0\n1200\n# Fill: 0 1200 round\n# Fill: 0 1200 straight")
  expect verdict_of(tab) == "{unread_verdict} | 2 fills don't fit."
}

test "a fill whose line can't be read counts as an unread line" {
  tab = open_tab("/")
  enter_list(tab, "24300\n163500\n# Fill: 24300 163500 wavy\n# Filled in on Monday")
  expect text_of(tab, "#reading .danger")
    == "Line 3: “Fill: 24300 163500 wavy” should give two different sectors, then straight or round."
  tab.click("Cancel")
  enter_list(tab, "24300\n{fill_line}")
  expect text_of(tab, "#reading .danger")
    == "Line 2: “163500” is the end of a fill, but isn't a bad sector in this list."
  tab.click("Load the rest")
  expect verdict_of(tab) == unread_verdict and totals_of(tab) == "1 bad sector | 1 spot | 15"
}

test "a fill fits up to the 50,000th sector, and no further" {
  set_time_limit(120s)
  tab = open_tab("/")
  load(tab, "{fill_line}\n24300\n163500\n300000-349969")
  expect text_of(tab, ".total, #filled") == "49,972 bad sectors | 28 filled sectors"
  expect text_of(tab, "#verdict .badge, #misfits") == "Fail"
  load(tab, "{fill_line}\n24300\n163500\n300000-349970")
  expect text_of(tab, ".total, #filled") == "49,973 bad sectors"
  expect text_of(tab, "#verdict .badge, #misfits") == "Fail | 1 fill doesn't fit."
}

test "a made-up drive has no fills, and Undo brings them back with their list" {
  tab = open_filled_drive()
  tab.click("Make up a drive")
  tab.click(each("Clean drive", "Dusty assembly"))
  expect text_of(tab, "#filled, #misfits") == ""
  tab.click("Undo")
  expect totals_of(tab) == filled_scratch
}

test "a list that was saved before there were fills has none" {
  tab = open_blank_tab()
  tab.store(:local, "report", `{"name":"Pasted list","errors":[24300,163500],"unread_lines":1}`)
  tab.visit("/")
  expect totals_of(tab) == "2 bad sectors | 2 spots | 30" and verdict_of(tab) == unread_verdict
}

test "a saved list opens with all its parts, unless a fill's end is missing from it" {
  saved = `{"name":"bay-7.txt","errors":[24300,163500],"unread_lines":1,`
    + `"fills":[{"low":24300,"high":163500,"form":"straight"}]}`
  tab = open_blank_tab()
  tab.store(:local, "report", saved)
  tab.visit("/")
  expect text_of(tab, "#drive-name") == "bay-7.txt" and verdict_of(tab) == unread_verdict
  expect totals_of(tab) == "2 bad sectors | 28 filled sectors | 1 scratch | 160"

  // It's saved again in just the same form.
  load(tab, "5")
  tab.click("Undo")
  expect tab.stored(:local, "report") == saved
  tab.store(:local, "report", saved.replace("[24300,163500]", "[24300]"))
  tab.reload()
  expect text_of(tab, "#drive-name") == "Rough handling"
}
