import test_tabs { css, open_tab, role, wait }
import ./helpers { click_at, text_of }

with test_tabs

test "the page opens on a made-up drive, with a scratch on show" {
  tab = open_tab("/")
  expect tab.texts(css(".kinds li"))[..2] == ["5 scratches", "2 arcs"]
  expect tab.attribute(css("#platter .all .kind-scratch .cells"), "d") != ""
}

test "a thumbnail puts its own surface on show" {
  tab = open_tab("/")
  tab.click("Surface 2")
  expect tab.is_visible(role(:img, "The errors on surface 2"))
  expect tab.attribute(css("#platter .all .kind-scratch .cells"), "d") == ""
  arcs = tab.attribute(css("#platter .all .kind-arc .cells"), "d")
  expect arcs != "" and arcs == tab.attribute(css("[aria-selected=true] .all .kind-arc"), "d")
}

test "the page fits a phone, a tablet and a laptop" {
  tab = open_tab("/")
  tab.click("Scratch 1")
  for width in [360, 760, 900, 1160] {
    tab.resize(width, 800)
    expect not tab.overflows_horizontally(css("html, #defects, #details"))
  }
}

test "on a phone, picking a defect doesn't scroll the platter away" {
  tab = open_tab("/")
  tab.resize(390, 700)
  before = tab.bounding_box(css("#platter"))
  click_at(tab, "#platter", 22.0, -1.0)
  wait(1s)
  expect text_of(tab, "#details h2").starts_with("Spot")
    and tab.bounding_box(css("#platter")) == before
}

test "random use breaks nothing" {
  set_time_limit(120s)
  open_tab("/").run_random_steps(60)
}
