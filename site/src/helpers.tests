// A small drive for the page's tests, all of whose figures were worked out by hand.
import test_tabs { BrowserTab, css, open_tab }

// In the outer zone of the usual layout, a sector's number is 4,800 × track + 1,200 × surface +
// position. With the usual margin, a lone error needs 3 × 5 spares.
//
// - A scratch down position 300 of tracks 5 to 34 on surface 0, which needs 32 × 5.
// - An arc over the zero angle on track 10 of surface 1, of 100 sectors, which needs 3 × 104.
// - Two spots on track 20 of surface 0, at positions 600 and 604, whose margins share 3.
pub fn known_errors() -> Text {
  scratch = List.filled_by(30, i => "{4800 * (i + 5) + 300}").join("\n")
  "{scratch}\n49200-49249, 50350-50399\n96600 96604"
}

// Opens the dialog, and replaces any text that it has kept.
pub fn enter_list(tab: BrowserTab, text: Str) {
  tab.click("Paste errors")
  tab.type("Sector numbers", "")
  tab.paste("Sector numbers", text)
}

pub fn load(tab: BrowserTab, text: Str) {
  enter_list(tab, text)
  tab.click("Load")
}

pub fn load_the_rest(tab: BrowserTab, text: Str) {
  enter_list(tab, text)
  tab.click("Load the rest")
}

pub fn open_with(list: Str) -> BrowserTab {
  tab = open_tab("/")
  load(tab, list)
  tab
}

// The second line can't be read, and has far more errors than the drive has spares.
pub fn open_half_read_drive() -> BrowserTab {
  tab = open_tab("/")
  load_the_rest(tab, "4805\n250,300-270,300")
  tab
}

pub fn open_known_drive() -> BrowserTab {
  tab = open_with(known_errors())
  tab.click("Surface 0")
  tab
}

pub fn text_of(tab: BrowserTab, selector: Str) -> Text { tab.texts(css(selector)).join(" | ") }

// The verdict, and what's said beside it.
pub fn verdict_of(tab: BrowserTab) -> Text { text_of(tab, "#spares p") }

pub fn path_of(tab: BrowserTab, selector: Str) -> Text { tab.attribute(css(selector), "d") else "" }

// How many separate marks a path has.
pub fn pieces(tab: BrowserTab, selector: Str) -> Int {
  path_of(tab, selector).bytes.count(c => c == 'M')
}

pub fn click_at(tab: BrowserTab, selector: Str, x: F64, y: F64) {
  tab.point_at(css(selector), x, y)
  tab.pointer_down()
  tab.pointer_up()
}

// The number line is 1,000 wide, so at first each unit is 864 sectors.
pub fn start_brush(tab: BrowserTab, from: F64, to: F64) {
  tab.point_at(css("#line"), from, 50.0)
  tab.pointer_down()
  tab.point_at(css("#line"), to, 50.0)
}

pub fn exported(tab: BrowserTab, item: Str) -> Text {
  earlier = tab.downloads().size
  tab.click("Export")
  tab.click(item)
  tab.downloads().get(earlier)?.text() else panic("nothing was downloaded")
}

pub fn last_file_name(tab: BrowserTab) -> Text {
  tab.downloads().last()?.name else panic("nothing was downloaded")
}

// Five sectors of the known scratch, which are too far apart to join, and a fill from end to end.
pub const faint_scratch = "24300\n57900\n96300\n129900\n163500"
pub const fill_line = "# Fill: 24300 163500 straight"

pub fn open_filled_drive() -> BrowserTab { open_with("{faint_scratch}\n{fill_line}") }

// The totals of that drive.
pub const filled_scratch = "5 bad sectors | 25 filled sectors | 1 scratch | 160"

// The bad sectors, any filled ones, the kinds that there are, and the spares.
pub fn totals_of(tab: BrowserTab) -> Text {
  parts = tab.texts(css(".total, #filled, .kinds li, .ledger .sum dd"))
  parts.filter(part => not part.starts_with("0 ")).join(" | ")
}

// The fields of the layout's dialog, in the order that it shows them.
pub type LayoutField = surfaces | zones | tracks_per_zone | inner_sectors | zone_step | spares

pub fn layout_field(field: LayoutField) -> Text {
  css(".fields label:nth-child({Int(field) + 1}) input")
}

pub fn change_layout(tab: BrowserTab, field: LayoutField, text: Str) {
  tab.click("Change the layout")
  tab.type(layout_field(field), text)
  tab.click("Apply")
}
