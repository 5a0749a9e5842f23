import test_tabs
import ../helpers { open_known_drive, text_of }

with test_tabs

test "a wider gap joins the two spots, and the selection follows them" {
  tab = open_known_drive()
  tab.click("Spot 4")
  tab.type("Join across gaps of", "3")
  expect text_of(tab, ".kinds .kind-spot") == "1 spot" and text_of(tab, "#details h2") == "Spot 3"
  expect text_of(tab, "#details .main dd") == "1.1 mm | 2 | 27"

  // Grouping changes nothing about which sectors are retired.
  expect text_of(tab, ".ledger dd") == "499 | 0 | 499"
}

test "each margin changes the spares, and they're kept after a reload" {
  tab = open_known_drive()
  tab.type("Margin across", "0")
  expect text_of(tab, ".ledger dd") == "264 | 1 | 263"
  tab.type("Margin along", "0")
  tab.reload()
  expect text_of(tab, ".ledger dd") == "132 | 0 | 132"
}
