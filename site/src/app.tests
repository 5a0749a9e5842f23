import test_tabs { css, open_tab, role }

with test_tabs

test "the page opens on a made-up drive, with a scratch on show" {
  tab = open_tab("/")
  expect tab.texts(css(".kinds li"))[..2] == ["5 scratches", "2 arcs"]
  expect tab.attribute(css("#platter .all .kind-scratch .cells"), "d") != ""
}

test "a thumbnail puts its own surface on show" {
  tab = open_tab("/")
  tab.click("Surface 2")
  expect tab.is_visible(role(:img, "The errors on surface 2"))
  expect tab.attribute(css("#platter .all .kind-scratch .cells"), "d") == ""
  arcs = tab.attribute(css("#platter .all .kind-arc .cells"), "d")
  expect arcs != "" and arcs == tab.attribute(css("[aria-selected=true] .all .kind-arc"), "d")
}
