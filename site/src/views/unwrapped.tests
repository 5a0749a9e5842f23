import test_tabs { css, wait }
import ../helpers { open_known_drive, path_of, pieces, text_of }

with test_tabs

test "the demonstration goes from a line through tracks to the platter" {
  tab = open_known_drive()
  tab.set_frame_rate(10)
  tab.click("Watch it wrap")
  expect text_of(tab, ".stage [aria-pressed=true]") == "Line"

  // Sector 24,300 is 2.8% of the way along a line that's 96 long.
  expect path_of(tab, "#unwrapped .kind-scratch .all").starts_with("M-45.2999 0h0")
  expect pieces(tab, "#unwrapped .kind-scratch .all") == 30
    and pieces(tab, "#unwrapped .kind-arc .all") == 0
  wait(3s)
  expect text_of(tab, ".stage [aria-pressed=true]") == "Tracks"
  expect path_of(tab, "#unwrapped .kind-scratch .all").starts_with("M-23.96 -26.71")
  wait(3s)
  expect tab.is_visible(css("#platter")) and not tab.is_visible(css("#unwrapped"))
}

test "choosing a form stops the demonstration there, and Zoom to it brings the platter back" {
  tab = open_known_drive()
  tab.set_frame_rate(10)
  tab.click("Watch it wrap")
  wait(2s)
  tab.click("Tracks")
  wait(6s)
  tab.click("Scratch 2")
  expect pieces(tab, "#unwrapped .kind-scratch .selected") == 30
  tab.click("Zoom to it")
  expect tab.is_visible(css("#platter")) and tab.is_enabled("Show all")
}

test "someone who asks for less motion gets each form at once" {
  tab = open_known_drive()
  tab.set_reduced_motion(true)
  tab.click("Line")
  expect path_of(tab, "#unwrapped .kind-scratch .all").starts_with("M-45.2999 0h0")
}
