import test_tabs { css, open_blank_tab, open_tab }
import ../helpers { load, load_the_rest, open_half_read_drive, text_of, verdict_of }

with test_tabs

const one_unread = "Check the list | 1 line of the list couldn't be read."

test "a drive doesn't pass if a line of its list couldn't be read" {
  tab = open_half_read_drive()
  expect text_of(tab, ".total") == "1 bad sector" and text_of(tab, ".ledger .sum dd") == "15"
  expect verdict_of(tab) == one_unread
}

test "a heading that's made a comment lets the drive pass, and that can be undone" {
  tab = open_tab("/")
  load_the_rest(tab, "Drive 7\n4805")
  expect verdict_of(tab) == one_unread
  load(tab, "# Drive 7\n4805")
  expect verdict_of(tab) == "Pass 9,985 of 10,000 left"
  tab.click("Undo")
  expect verdict_of(tab) == one_unread
  tab.click("Redo")
  expect verdict_of(tab) == "Pass 9,985 of 10,000 left"
}

test "the other verdicts stand, with the unread lines beside them" {
  tab = open_tab("/")
  load_the_rest(tab, "250300-270300\noops\noops")
  expect verdict_of(tab) == "Fail 18,649 over its 10,000 | 2 lines of the list couldn't be read."
  load_the_rest(tab, "4805\noops\n900000")
  expect text_of(tab, "#verdict") == "Check the layout It has no place for 1 error in the list."
  expect text_of(tab, "#unread") == "1 line of the list couldn't be read."
}

test "a scratch or a change of margins doesn't make a list whole" {
  tab = open_half_read_drive()
  tab.click("Scratch it")
  tab.point_at(css("#platter"), -44.97, -0.1)
  tab.pointer_down()
  tab.point_at(css("#platter"), -42.05, -0.1)
  tab.pointer_up()
  tab.type("Margin across", "0")
  tab.type("Margin along", "0")
  expect text_of(tab, ".ledger .sum dd") == "29" and verdict_of(tab) == one_unread
}

test "a made-up drive has no unread lines" {
  tab = open_half_read_drive()
  tab.click("Make up a drive")
  tab.click("Clean drive")
  expect verdict_of(tab) == "Pass 10,000 of 10,000 left"
  tab.click("Undo")
  expect verdict_of(tab) == one_unread
  tab.click("Make up a drive")
  tab.click("Head crash")
  expect text_of(tab, "#verdict .badge") == "Fail" and tab.count(css("#unread")) == 0
}

test "a list that was saved with no count has no unread lines" {
  tab = open_blank_tab()
  tab.store(:local, "report", `{"name":"Pasted list","errors":[4805]}`)
  tab.visit("/")
  expect verdict_of(tab) == "Pass 9,985 of 10,000 left"
}

test "a second tab's unread lines show in the first, though its errors are the same" {
  first = open_tab("/")
  load(first, "4805")
  _ = open_half_read_drive()
  expect verdict_of(first) == one_unread and first.is_disabled("Undo")
}
