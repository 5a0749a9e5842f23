import test_tabs { css, open_tab, role, wait }
import ./helpers { click_at, exported, load, open_with, start_brush, text_of, verdict_of }

with test_tabs

test "the page opens on a made-up drive, with a scratch on show" {
  tab = open_tab("/")
  expect tab.texts(css(".kinds li"))[..2] == ["5 scratches", "2 arcs"]
  expect tab.attribute(css("#platter .all .kind-scratch .cells"), "d") != ""
}

const readme_example = """
  # A scratch, which fails a sector on every third track
  24300
  38700
  53100
  67500
  81900
  96300
  110700
  # An arc that crosses the zero angle
  49200-49249
  50350-50399
  # Two spots that are close together
  96600
  96604
  """

test "the README's example gives the defects, spares and verdict that it shows" {
  tab = open_with(readme_example)
  expect text_of(tab, ".total") == "109 bad sectors"
  expect tab.texts(css("#defects tbody tr:has(.row-link)")) == [
    "Arc 1 1 23.5 mm 100 312",
    "Scratch 2 0 2.1 mm 7 105",
    "Spot 3 0 0.23 mm 1 15",
    "Spot 4 0 0.23 mm 1 15",
  ]
  expect text_of(tab, ".ledger dd") == "447 | 3 | 444"
  expect verdict_of(tab) == "Pass 9,556 of 10,000 left"
}

test "a thumbnail puts its own surface on show" {
  tab = open_tab("/")
  tab.click("Surface 2")
  expect tab.is_visible(role(:img, "The errors on surface 2"))
  expect tab.attribute(css("#platter .all .kind-scratch .cells"), "d") == ""
  arcs = tab.attribute(css("#platter .all .kind-arc .cells"), "d")
  expect arcs != "" and arcs == tab.attribute(css("[aria-selected=true] .all .kind-arc"), "d")
}

test "the page fits a phone, a tablet and a laptop" {
  tab = open_tab("/")
  tab.click("Scratch 1")
  for width in [360, 760, 900, 1160] {
    tab.resize(width, 800)
    expect not tab.overflows_horizontally(css("html, #defects, #details"))
  }
}

test "on a phone, picking a defect doesn't scroll the platter away" {
  tab = open_tab("/")
  tab.resize(390, 700)
  before = tab.bounding_box(css("#platter"))
  click_at(tab, "#platter", 22.0, -1.0)
  wait(1s)
  expect text_of(tab, "#details h2").starts_with("Spot")
    and tab.bounding_box(css("#platter")) == before
}

test "random use breaks nothing" {
  set_time_limit(120s)
  open_tab("/").run_random_steps(60)
}

test "the longest list, with nearly every error a defect of its own, can be loaded and used" {
  set_time_limit(120s)
  tab = open_tab("/")
  load(tab, List.filled_by(50_000, i => "{i * 17}").join("\n"))
  expect text_of(tab, ".total") == "50,000 bad sectors"
  tab.press("p")
  tab.press("z")
  start_brush(tab, 0.0, 999.0)
  tab.pointer_up()
  tab.type("Margin across", "0")
  expect text_of(tab, ".ledger .sum dd") == "250,000"

  // The line is still zoomed in on one spot, so that's all that the drag selected.
  tab.click("Dismiss")
  expect text_of(tab, ".total") == "49,999 bad sectors"
  tab.click("Show the whole line")
  tab.press("s")
  tab.press("delete")
  expect tab.is_visible("Dismissed 49,999 bad sectors.")
    and text_of(tab, ".total") == "0 bad sectors"
}

// Each fill is 500 sectors of a track of its own, with its ends.
test "a hundred fills that make 50,000 sectors can be loaded, changed and exported" {
  set_time_limit(120s)
  starts = List.filled_by(100, i => i * 1200)
  fills = starts.map(start => "# Fill: {start} {start + 499} round\n").join("")
  errors = starts.map(start => "{start}\n{start + 499}\n").join("")
  tab = open_tab("/")
  load(tab, errors + fills)
  expect text_of(tab, ".total, #filled, #misfits") == "200 bad sectors | 49,800 filled sectors"
  expect exported(tab, "Bad sectors") == "# Bad sectors: 200\n{fills}{errors}"
  tab.click("Fill in")
  tab.type("From", "118800")
  tab.type("To", "119299")
  expect text_of(tab, "#proposal") == "A list has at most 100 fills."
  tab.click("Remove 118,800 to 119,299, round")
  tab.click("Round")

  // Of the 504 spares on the next track in, the two ends keep ten.
  expect text_of(tab, "#proposal") == "The drive would need 494 more spares."
  tab.click("Add the fill")
  expect text_of(tab, "#filled") == "49,800 filled sectors"
  tab.click("Dismiss")
  expect text_of(tab, ".total, #filled") == "150 bad sectors | 37,350 filled sectors"
  expect tab.is_visible("Removed 25 fills that ended at a dismissed sector.")
}
