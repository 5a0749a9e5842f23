import test_tabs { open_tab }
import ../helpers { exported, load, open_known_drive, text_of }

with test_tabs

test "the table of defects has each one's measurements" {
  expect exported(open_known_drive(), "Defects, as CSV").lines()[1..] == [
    "1,arc,1,23.490,100,312,10,10,345.00,30.00",
    "2,scratch,0,3.250,30,160,5,34,90.00,0.30",
    "3,spot,0,0.229,1,15,20,20,180.00,0.30",
    "4,spot,0,0.229,1,15,20,20,181.20,0.30",
  ]
}

test "the list of spares has a sector once, though two margins cover it" {
  tab = open_tab("/")
  load(tab, "96600 96604")
  expect exported(tab, "Sectors to swap for spares")
    == "# Sectors to swap for spares: 27\n91798-91806\n96598-96606\n101398-101406\n"
}

test "the bad sectors can be pasted back, even those that the layout has no place for" {
  tab = open_tab("/")
  load(tab, "7 5 6 900000")
  expect exported(tab, "Sectors to swap for spares").contains("Incomplete")
  text = exported(tab, "Bad sectors")
  expect text == "# Bad sectors: 4\n5-7\n900000\n"
  load(tab, text)
  expect text_of(tab, ".total") == "3 bad sectors"
}
