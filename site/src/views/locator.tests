import random
import test_tabs { BrowserTab, css, role }
import ../helpers { change_layout, click_at, load, open_known_drive, open_with, path_of, text_of }
import ../rules/layout { Layout, Place }

with test_tabs

fn field(number: Int) -> Text { css(".locator label:nth-of-type({number}) input") }

fn entries(tab: BrowserTab) -> List<Text> { List.filled_by(4, i => tab.value(field(i + 1))) }

test "a number gives its place, and a place gives its number" {
  tab = open_known_drive()
  tab.type(field(1), "193085")
  expect entries(tab) == ["193085", "1", "40", "5"]
  expect tab.is_visible(role(:img, "The errors on surface 1"))
  tab.type(field(3), "10")
  expect entries(tab) == ["49205", "1", "10", "5"]
    and text_of(tab, "#details h2") == "Arc 1 Crosses 0°"
}

test "a sector that the drive hasn't got is explained, and no old answer is left beside it" {
  tab = open_known_drive()
  tab.type(field(1), "864000")
  expect entries(tab) == ["864000", "", "", ""]
  expect text_of(tab, "#locator-problem") == "Sectors go from 0 to 863,999."
  tab.type(field(1), "1100")
  tab.type(field(3), "239")
  expect entries(tab) == ["", "0", "239", "1100"]
  expect text_of(tab, "#locator-problem") == "That track's positions go from 0 to 599."
  tab.type(field(2), "4")
  expect text_of(tab, "#locator-problem") == "Surfaces go from 0 to 3."
}

test "the fields follow a click, and so does the readout under the pointer" {
  tab = open_known_drive()
  click_at(tab, "#platter", 44.0, 0.0)
  expect entries(tab) == ["86700", "0", "18", "300"]
  tab.point_at(css("#platter"), 43.9, 0.1)
  expect text_of(tab, "#readout") == "Sector 91,500 · Scratch 2 surface 0, track 19, position 300"
  tab.click("Clear the selection")
  expect entries(tab) == ["", "", "", ""]
}

test "a good sector says whether it's in a margin, which the line draws from close by" {
  tab = open_known_drive()
  tab.type(field(1), "96607")
  expect tab.is_visible("It passed the test, and stays in use.")
  tab.type(field(1), "96606")
  expect tab.has_text(css("#details"), "it's in a safety margin")
  tab.click("Zoom to it")

  // The view has 24 sectors from 96,594.5, and the margin goes from 96,598 to 96,606.
  expect path_of(tab, "#line .margins") == "M145.83 100V86H520.83V100Z"
}

fn open_three_spots() -> BrowserTab { open_with("24300\n57900\n96300") }

fn expect_nothing_selected(tab: BrowserTab) {
  expect text_of(tab, "#details h2") == "One list, two pictures" and not tab.is_visible("Dismiss")
  expect tab.count(css(".row-link[aria-current]")) == 0
}

fn expect_third_spot_selected(tab: BrowserTab) {
  expect text_of(tab, "#details footer p") == "On the line: 96,300" and tab.is_visible("Dismiss")
  expect entries(tab) == ["96300", "0", "20", "300"] and text_of(tab, "#locator-problem") == ""
}

test "a number with a digit too many doesn't leave the sector before it selected" {
  tab = open_three_spots()
  tab.type(field(1), "963000")
  expect entries(tab) == ["963000", "", "", ""]
  expect text_of(tab, "#locator-problem") == "Sectors go from 0 to 863,999."
  expect_nothing_selected(tab)
  tab.press_in(css("#line"), "delete")
  expect text_of(tab, ".total") == "3 bad sectors"
  tab.press_in(field(1), "end")
  tab.press("backspace")
  expect_third_spot_selected(tab)
  tab.press("x")
  expect entries(tab) == ["96300x", "", "", ""]
  expect_nothing_selected(tab)
  tab.press("backspace")
  expect_third_spot_selected(tab)
  tab.type(field(1), "")
  expect_nothing_selected(tab)
}

test "a position with a digit too many doesn't leave the sector before it selected" {
  tab = open_three_spots()
  tab.type(field(1), "96300")
  expect_third_spot_selected(tab)
  tab.press_in(field(4), "end")
  tab.press("0")
  expect entries(tab) == ["", "0", "20", "3000"]
  expect text_of(tab, "#locator-problem") == "That track's positions go from 0 to 1,199."
  expect_nothing_selected(tab)
  tab.press("backspace")
  expect_third_spot_selected(tab)
}

test "a selection replaces mistyping, and a number that's typed with a comma keeps it" {
  tab = open_three_spots()
  tab.type(field(1), "963000")
  tab.click("Spot 1")
  expect entries(tab) == ["24300", "0", "5", "300"] and text_of(tab, "#locator-problem") == ""
  tab.type(field(1), "x")
  tab.click("Spot 2")
  expect entries(tab) == ["57900", "0", "12", "300"]
  tab.type(field(1), "96,300")
  expect entries(tab) == ["96,300", "0", "20", "300"] and text_of(tab, "#details h2") == "Spot 3"
}

test "mistyping outlasts a change of margin, of spares or of the list" {
  tab = open_three_spots()
  tab.type(field(1), "963000")
  tab.type("Margin across", "0")
  change_layout(tab, :spares, "100")
  load(tab, "5")
  expect entries(tab) == ["963000", "", "", ""]
  expect text_of(tab, "#locator-problem") == "Sectors go from 0 to 863,999."
}

test "the fields follow a change of layout, which also takes a stale message away" {
  tab = open_three_spots()
  tab.type(field(1), "96300")
  change_layout(tab, :surfaces, "2")
  expect entries(tab) == ["96300", "0", "40", "300"]
  tab.type(field(1), "500000")
  expect text_of(tab, "#locator-problem") == "Sectors go from 0 to 431,999."
  change_layout(tab, :surfaces, "4")
  expect entries(tab) == ["", "", "", ""] and text_of(tab, "#locator-problem") == ""
  expect_nothing_selected(tab)
}

const typos: List<Text> = ["0", "3", "9", "x", "backspace", "backspace", "backspace"]

// The sector of the usual layout that the fields name, going by the side that was typed in.
fn named_by(typed: [Text], is_by_number: Bool) -> Int? {
  (layout, numbers) = (Layout {}, typed.map(text => text.parse_digits(10)))
  if is_by_number {
    return if (try numbers[0]) < 864_000 { numbers[0] } else { none }
  }

  place = Place { surface: try numbers[1], track: try numbers[2], position: try numbers[3] }
  if layout.has_place(place) { layout.sector_at(place) } else { none }
}

test "after any key in any field, just the sector that's named is selected, and the typing stays" {
  set_time_limit(120s)
  tab = open_three_spots()
  var rng = random.new(each(1..=2))
  for _ in 0..10 {
    // Each round begins with something selected: a spot, a good sector or a range.
    match rng.below(3) {
      0 => tab.click("Spot 3")
      1 => tab.type(field(1), "193085")
      else => tab.press_in(css("#line"), "s")
    }

    for _ in 0..2 {
      index = rng.below(4)
      tab.press_in(field(index + 1), "end")
      var typed = entries(tab)
      for _ in 0..3 {
        key = typos[rng.below(typos.size)]
        if key == "backspace" and typed[index].is_empty() { continue }
        tab.press(key)
        if key == "backspace" {
          typed[index].truncate(typed[index].size - 1)
        } else {
          typed[index].add(key)
        }

        if named_by(typed, index == 0) is some(sector) {
          expect tab.has_text(css("#details"), sector.with_commas())
          expect tab.is_visible("Dismiss") == [24_300, 57_900, 96_300].has(sector)
          expect named_by(entries(tab), true) == sector and named_by(entries(tab), false) == sector
        } else {
          expect_nothing_selected(tab)
          expect index == 0 or entries(tab)[1..] == typed[1..]
        }

        expect tab.value(field(index + 1)) == typed[index]
      }

      tab.focus(css("#line"))
      expect tab.value(field(index + 1)) == typed[index]
    }
  }
}
