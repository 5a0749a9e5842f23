import test_tabs { role }
import ../helpers { change_layout, layout_field, open_known_drive, text_of }

with test_tabs

test "under the wrong layout a scratch falls apart, and the usual one mends it" {
  tab = open_known_drive()
  change_layout(tab, :inner_sectors, "610")
  expect text_of(tab, "#layout")
    == "4 surfaces of 240 tracks, which hold 1,210 sectors at the rim and 610 at the hub."
  expect text_of(tab, ".kinds .kind-scratch") == "0 scratches"
  tab.click("Change the layout")
  tab.click("Fill in the usual")
  expect text_of(tab, "#draft").ends_with("That makes 864,000 sectors.")
  tab.click("Apply")
  expect text_of(tab, ".kinds .kind-scratch") == "1 scratch"
}

test "a field that's blank or out of range changes nothing, and Cancel forgets it" {
  tab = open_known_drive()
  for text in ["", "9", "two"] {
    change_layout(tab, :surfaces, text)
    expect tab.is_visible("Each field needs a whole number in its range.")
    tab.click("Cancel")
  }

  tab.click("Change the layout")
  expect tab.value(layout_field(:surfaces)) == "4"
}

test "one spare too few fails the drive" {
  tab = open_known_drive()
  change_layout(tab, :spares, "498")
  expect text_of(tab, "#verdict") == "Fail 1 over its 498"
}

test "a smaller layout drops a surface and a selection that it hasn't got, but no errors" {
  tab = open_known_drive()
  tab.click("Arc 1")
  tab.click("Zoom to it")
  tab.click("Change the layout")
  tab.type(layout_field(:surfaces), "1")
  tab.type(layout_field(:tracks_per_zone), "1")
  tab.click("Apply")
  expect tab.is_visible(role(:img, "The errors on surface 0"))
  expect text_of(tab, "#line-range") == "Sectors 0 to 5,399, 14 to a bar"
  expect text_of(tab, "#details h2") == "One list, two pictures"
  expect text_of(tab, "#verdict").ends_with("no place for 132 errors in the list.")
  tab.click("Change the layout")
  tab.click("Fill in the usual")
  tab.click("Apply")
  expect text_of(tab, ".total") == "132 bad sectors"
}
