import test_tabs { BrowserTab, css, open_tab, role }
import ../helpers { exported, load, open_known_drive, start_brush, text_of, totals_of }
import ../rules/geometry { Polar }
import ../rules/shape_helpers { Rectangle }

with test_tabs

test "the defects are listed longest first, and can be sorted another way" {
  tab = open_known_drive()
  lines = tab.texts(css("#defects tbody tr:has(.row-link)"))
  expect lines.size == 4 and lines[0] == "Arc 1 1 23.5 mm 100 312"
  expect lines[2..] == ["Spot 3 0 0.23 mm 1 15", "Spot 4 0 0.23 mm 1 15"]
  tab.click(role(:button, "Surface"))
  expect text_of(tab, ".row-link") == "Scratch 2 | Spot 3 | Spot 4 | Arc 1"
}

test "a row selects its defect, and a range marks the rows that it meets" {
  tab = open_known_drive()
  tab.click("Arc 1")
  expect tab.is_visible(role(:img, "The errors on surface 1"))
  expect text_of(tab, ".row-link[aria-current]") == "Arc 1"
  start_brush(tab, 108.0, 115.0)
  tab.pointer_up()
  expect text_of(tab, ".row-link[aria-current]") == "Scratch 2 | Spot 3 | Spot 4"
}

test "the list scrolls to a defect that's picked elsewhere" {
  tab = open_tab("/")
  tab.press("p")
  expect tab.bounding_box(css(".row-link[aria-current]"))
    .overlaps(tab.bounding_box(css("#defects")))
}

test "a clean drive has no defects, and passes" {
  tab = open_tab("/")
  tab.click("Scratch 1")
  tab.click("Make up a drive")
  tab.click("Clean drive")
  expect tab.is_visible("There are no defects on this drive.")
  expect text_of(tab, "#details .hint").starts_with("Paste some errors")
  expect text_of(tab, "#verdict") == "Pass 10,000 of 10,000 left"
  expect text_of(tab, "#details h2") == "One list, two pictures"
}

// The length of the only defect, which has to be the same in its row as in the CSV file.
fn only_length(tab: BrowserTab, kind: Str) -> F64 {
  records = exported(tab, "Defects, as CSV").lines()
  cells = records[1].split(',').list()
  length = cells[3].to_float() else panic("it's not a number")
  expect records.size == 2 and cells[1] == kind
  expect text_of(tab, "#defects tbody td:nth-child(3)") == "{length.to_fixed(1)} mm"
  length
}

fn load_cross(tab: BrowserTab, a: Int, b: Int, c: Int, d: Int) {
  load(tab, "{a}\n{b}\n{c}\n{d}\n# Fill: {a} {b} straight\n# Fill: {c} {d} straight")
}

test "an X of two scratches is as long as one of them" {
  tab = open_tab("/")
  load_cross(tab, 210_317, 811_244, 209_322, 811_755)
  expect totals_of(tab) == "4 bad sectors | 522 filled sectors | 1 scratch | 2,266"
  expect 27.4 <= only_length(tab, "scratch") <= 29.4
}

test "a slanting cross is as long as two of its arms, wherever it's turned" {
  tab = open_tab("/")
  load_cross(tab, 192_383, 736_533, 552_321, 380_439)
  length = only_length(tab, "scratch")
  expect 19.1 <= length <= 21.2 and text_of(tab, ".ledger .sum dd") == "1,377"
  load_cross(tab, 192_293, 736_473, 552_251, 380_359)
  expect only_length(tab, "scratch") == length
}

test "a cross whose arms are only 2 mm long is as long as two of them" {
  tab = open_tab("/")
  load_cross(tab, 558_924, 464_886, 558_935, 464_873)
  expect exported(tab, "Defects, as CSV").lines()[1..]
    == ["1,scratch,0,3.952,4,318,106,132,87.38,5.25,72"]
}

// The patch lies across the zero angle, with its center at `radius`.
fn load_patch(tab: BrowserTab, radius: F64, length: F64, width: F64) {
  patch = Rectangle { center: Polar { radius, turn: 0.0 }, slant: 0.25, length, width }
  load(tab, patch.sectors().map(sector => "{sector}").join("\n"))
}

test "a solid patch is a spot until it's slim" {
  set_time_limit(120s)
  tab = open_tab("/")
  load_patch(tab, 25.0, 20.0, 6.0)
  expect totals_of(tab) == "4,750 bad sectors | 1 spot | 5,302"
  expect 19.0 <= only_length(tab, "spot") <= 21.9
  load_patch(tab, 32.0, 14.0, 4.0)
  expect text_of(tab, ".total") == "2,236 bad sectors" and 13.0 <= only_length(tab, "spot") <= 15.6
  load_patch(tab, 32.0, 20.0, 4.0)
  expect text_of(tab, ".total") == "3,196 bad sectors"
  expect 19.0 <= only_length(tab, "scratch") <= 21.4
}
