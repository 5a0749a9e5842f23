import test_tabs
import ../helpers { open_half_read_drive, text_of, verdict_of }

with test_tabs

const one_unread = "Check the list | 1 line of the list couldn't be read."

test "a drive doesn't pass if a line of its list couldn't be read" {
  tab = open_half_read_drive()
  expect text_of(tab, ".total") == "1 bad sector" and text_of(tab, ".ledger .sum dd") == "15"
  expect verdict_of(tab) == one_unread
}
