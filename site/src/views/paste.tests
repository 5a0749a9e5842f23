import random
import test_tabs { css, open_tab, role }
import ../helpers {
  change_layout, enter_list, exported, known_errors, last_file_name, load, load_the_rest,
  open_half_read_drive, open_known_drive, text_of, totals_of, verdict_of,
}

with test_tabs

test "pasted errors are counted, grouped and given their spares" {
  tab = open_known_drive()
  expect not tab.is_visible(role(:dialog)) and text_of(tab, "#drive-name") == "Pasted list"
  expect text_of(tab, ".total") == "132 bad sectors"
  expect text_of(tab, ".kinds li") == "1 scratch | 1 arc | 2 spots"
  expect text_of(tab, ".ledger dd") == "502 | 3 | 499"
  expect text_of(tab, "#verdict") == "Pass 9,501 of 10,000 left"
  share = tab.bounding_box(css(".gauge div")).width / tab.bounding_box(css(".gauge")).width
  expect share.is_near(0.05, 0.001)
}

test "a new drive is shown whole, on the surface that has its longest defect" {
  tab = open_tab("/")
  tab.click("Zoom in")
  tab.click("Zoom in on the line")
  load(tab, known_errors())
  expect tab.is_visible(role(:img, "The errors on surface 1"))
  expect tab.is_disabled("Show all") and tab.is_disabled("Show the whole line")
}

test "a line that can't be read is named, and the rest can be loaded" {
  tab = open_tab("/")
  tab.click("Paste errors")
  expect tab.is_disabled("Load")
  tab.paste("Sector numbers", "5\noops 6\n7-9")
  expect text_of(tab, "#reading p")
    == "4 bad sectors read. | Line 2: “oops” isn't a sector number or a range."
  tab.click("Load the rest")
  expect text_of(tab, ".total") == "4 bad sectors"
}

test "mistakes of several kinds are named in the order of their lines, and all are counted" {
  tab = open_tab("/")
  enter_list(
    tab,
    "4805\noops # Fill: 1 2 wavy\n9-5\n12,345\n7 # Fill: 7 8 round\nSector #12\n2.5\n"
      + "# Incomplete: 2 lines of the list couldn't be read.",
  )
  expect tab.texts(css("#reading p")) == [
    "1 bad sector read.",
    "Line 2: “oops” isn't a sector number or a range.",
    "Line 3: “9-5” is a range that runs backward.",
    "Line 4: “12,345” could be one number or several, so drop its commas or put a space after each.",
    "Line 5: “8” is the end of a fill, but isn't a bad sector in this list.",
    "2 more lines can't be read.",
  ]
  tab.click("Load the rest")
  expect text_of(tab, ".total") == "1 bad sector"
  expect verdict_of(tab) == "Check the list | 8 lines of the list couldn't be read."
}

test "after Load the rest, the dialog keeps its text to be corrected" {
  tab = open_half_read_drive()
  tab.click("Paste errors")
  expect tab.value("Sector numbers") == "4805\n250,300-270,300"
  tab.type("Sector numbers", "4805\n250300-270300")
  tab.click("Load")
  expect text_of(tab, ".total") == "20,002 bad sectors"
  expect verdict_of(tab) == "Fail 18,664 over its 10,000"
  _ = exported(tab, "Defects, as CSV")
  expect last_file_name(tab) == "defects.csv"
  tab.click("Undo")
  expect verdict_of(tab) == "Check the list | 1 line of the list couldn't be read."
  tab.reload()
  expect verdict_of(tab) == "Check the list | 1 line of the list couldn't be read."
}

test "a log with row numbers is warned of, and loads as it's read" {
  tab = open_tab("/")
  enter_list(tab, "1\t4805\n2\t9605\n3\t14405")
  expect text_of(tab, "#reading p")
    == "6 bad sectors read. | 3 lines have more than one number. Each is taken for a bad sector."
  tab.click("Load")
  expect verdict_of(tab) == "Pass 9,967 of 10,000 left"
}

test "a number that falls into several is warned of, and a label, a comment or a range isn't" {
  tab = open_tab("/")
  for text in ["12 345", "1,23,456"] {
    enter_list(tab, text)
    expect text_of(tab, "#reading .warning")
      == "1 line has more than one number. Each is taken for a bad sector."
    tab.click("Cancel")
  }

  enter_list(tab, "LBA 4805 # tried 3 times\n250300 - 250420\n9605,")
  expect text_of(tab, "#reading p") == "123 bad sectors read."
}

const entries: List<Text> = ["7", "4805", "0x1F", "20-29", "40 - 49", "60 – 69", "LBA: 9605"]
const separators: List<Text> = [" ", "\t", ", ", ";", " ,, ", "\u{a0}"]

test "the warning counts just the readable lines with several entries, however they're written" {
  var rng = random.new(each(1..=3)), text = "", crowded = 0
  for _ in 0..200 {
    (count, is_readable) = (rng.below(4), rng.below(5) > 0)
    for _ in 0..count {
      text.add(entries[rng.below(entries.size)])
      text.add(separators[rng.below(separators.size)])
    }

    if not is_readable { text.add("oops") }
    text.add(if rng.below(2) == 0 { "\n" } else { " # try 2 of 3\n" })
    if is_readable and count > 1 { crowded += 1 }
  }

  tab = open_tab("/")
  enter_list(tab, text)
  expect text_of(tab, "#reading .warning")
    == "{crowded} lines have more than one number. Each is taken for a bad sector."
}

test "a list that's too long can't be loaded" {
  tab = open_tab("/")
  tab.click("Paste errors")
  tab.paste("Sector numbers", "0-999999999")
  expect tab.has_text(css("#reading"), "more than the 50,000") and tab.is_disabled("Load")
}

test "errors beyond the last sector are warned of, and the drive doesn't pass" {
  tab = open_tab("/")
  tab.click("Paste errors")
  tab.paste("Sector numbers", "863999-864001")
  expect tab.is_visible("This layout has no place for 2 of them.")
  tab.click("Load")
  expect text_of(tab, ".total") == "1 bad sector"
  expect text_of(tab, "#verdict") == "Check the layout It has no place for 2 errors in the list."
}

test "closing the dialog keeps both the drive and the draft, and loading clears the draft" {
  tab = open_known_drive()
  tab.click("Paste errors")
  expect tab.value("Sector numbers") == ""
  tab.paste("Sector numbers", "17")
  tab.press("escape")
  expect text_of(tab, ".total") == "132 bad sectors"
  tab.click("Paste errors")
  expect tab.value("Sector numbers") == "17"
}

test "a dropped file names the drive, and one that isn't text is refused" {
  tab = open_tab("/")
  tab.add_file("photo.jpg", "image/jpeg", [0xff, 0xd8, 0xff])
  tab.add_file("bay-7.txt", "text/plain", known_errors().bytes)
  tab.click("Paste errors")
  tab.drop_files("Sector numbers", ["photo.jpg"])
  expect tab.is_visible("photo.jpg isn't a text file.")
  tab.drop_files("Sector numbers", ["bay-7.txt"])
  tab.click("Load")
  expect text_of(tab, "#drive-name") == "bay-7.txt" and text_of(tab, ".total") == "132 bad sectors"
}

test "a chosen file's name outlasts Cancel, and goes once its text is typed in" {
  tab = open_tab("/")
  tab.add_file("bay-7.txt", "text/plain", "24300".bytes)
  tab.click("Paste errors")
  tab.type(css("input[type=file]"), "bay-7.txt")
  tab.click("Cancel")
  tab.click("Paste errors")
  tab.click("Load")
  expect text_of(tab, "#drive-name") == "bay-7.txt"
  expect verdict_of(tab) == "Pass 9,985 of 10,000 left"
  tab.click("Paste errors")
  tab.type(css("input[type=file]"), "bay-7.txt")
  for key in ["end", "enter", "7"] { tab.press_in("Sector numbers", key) }
  tab.click("Load")
  expect text_of(tab, "#drive-name") == "Pasted list"
  expect totals_of(tab) == "2 bad sectors | 2 spots | 25"
}

test "of several files that are dropped together, none is read" {
  tab = open_tab("/")
  change_layout(tab, :spares, "100")
  tab.add_file("a.txt", "text/plain", "24300".bytes)
  tab.add_file("b.txt", "text/plain", "49200-49249\n50350-50399".bytes)
  tab.add_file("c.txt", "text/plain", "7".bytes)
  tab.click("Paste errors")
  tab.drop_files("Sector numbers", ["a.txt", "b.txt"])
  expect text_of(tab, "#reading .danger") == "That's 2 files. Drop one at a time."
  expect tab.value("Sector numbers") == "" and tab.is_disabled("Load")
  tab.type("Sector numbers", "4805")
  tab.drop_files("Sector numbers", ["a.txt", "b.txt", "c.txt"])
  expect text_of(tab, "#reading .danger") == "That's 3 files. Drop one at a time."
  expect tab.value("Sector numbers") == "4805"
  tab.drop_files("Sector numbers", ["a.txt"])
  expect text_of(tab, "#reading p") == "1 bad sector read."
  tab.click("Load")
  expect verdict_of(tab) == "Pass 85 of 100 left"
}

const dialog_parts: List<Text> = [
  "#paste-title",
  "dialog",
  ".paste .muted",
  ".paste textarea",
  "#reading",
  ".paste footer",
]

// Each drop has its files, and then either the draft that it gives or why it's refused.
const drops: List<(List<Text>, Text?, Text)> = [
  (["a.txt"], "5", ""),
  (["b.txt"], "6-9", ""),
  (["empty.txt"], "", ""),
  (["photo.jpg"], none, "photo.jpg isn't a text file."),
  (["huge.txt"], none, "huge.txt is over 2 MB, which is too large."),
  (["a.txt", "b.txt"], none, "That's 2 files. Drop one at a time."),
  (["photo.jpg", "b.txt"], none, "That's 2 files. Drop one at a time."),
  (["empty.txt", "photo.jpg", "a.txt", "b.txt"], none, "That's 4 files. Drop one at a time."),
]

test "whatever is dropped anywhere in the dialog, it's all read or the page says why it isn't" {
  set_time_limit(120s)
  tab = open_tab("/")
  tab.add_file("a.txt", "text/plain", "5".bytes)
  tab.add_file("b.txt", "text/plain", "6-9".bytes)
  tab.add_file("empty.txt", "text/plain", "".bytes)
  tab.add_file("photo.jpg", "image/jpeg", [0xff, 0xd8, 0xff])
  tab.add_file("huge.txt", "text/plain", "7\n".repeat(1_000_001).bytes)
  tab.click("Paste errors")
  var rng = random.new(1), kept = ""
  for part in dialog_parts {
    var shuffled = copy drops
    rng.shuffle(edit shuffled)
    for (names, text, refusal) in shuffled {
      tab.drop_files(css(part), names)
      if text is some(read) { kept = read }
      expect tab.value("Sector numbers") == kept and text_of(tab, "#reading .danger") == refusal
    }
  }
}

test "Undo brings back the list that a sample replaced, and it outlasts a reload" {
  tab = open_known_drive()
  tab.click("Make up a drive")
  tab.click("Head crash")
  expect text_of(tab, ".kinds .kind-arc") == "6 arcs" and text_of(tab, "#verdict .badge") == "Fail"
  tab.click("Undo")
  tab.click("Redo")
  expect text_of(tab, "#drive-name") == "Head crash" and tab.is_disabled("Redo")
  tab.click("Undo")
  tab.reload()
  expect text_of(tab, ".total") == "132 bad sectors"
}

test "a second tab's list shows in the first, whose Undo can't erase it" {
  first = open_known_drive()
  load(open_tab("/"), "1-3")
  expect text_of(first, ".total") == "3 bad sectors" and first.is_disabled("Undo")
}

test "a list still loads when the browser can't save it" {
  tab = open_tab("/")
  tab.set_storage_full(true)
  load(tab, "1-3")
  expect text_of(tab, ".total") == "3 bad sectors"
}

test "a clean drive's export loads, and no other list without sectors does" {
  tab = open_tab("/")
  load(tab, "24300\n57900\n96300")
  load(tab, "# Bad sectors: 0")
  expect text_of(tab, "#drive-name, .total") == "Pasted list | 0 bad sectors"
  expect verdict_of(tab) == "Pass 10,000 of 10,000 left"
  tab.click("Undo")
  expect totals_of(tab) == "3 bad sectors | 3 spots | 45"
  tab.click("Redo")
  tab.reload()
  expect text_of(tab, "#drive-name, .total") == "Pasted list | 0 bad sectors"
  tab.click("Paste errors")
  expect tab.is_disabled("Load")
  for text in ["# Drive 7", "#24300", "# Bad sectors: 3"] {
    tab.type("Sector numbers", text)
    expect tab.is_disabled("Load")
  }

  tab.click("Cancel")
  load(tab, "# Bad sectors: 0\n24300")
  expect totals_of(tab) == "1 bad sector | 1 spot | 15"
}

test "a clean list's unread lines count as any list's do" {
  tab = open_tab("/")
  load_the_rest(tab, "24300\noops")
  tab.click("Spot 1")
  tab.click("Dismiss")
  text = exported(tab, "Bad sectors")
  expect text == "# Bad sectors: 0\n# Incomplete: 1 line of the list couldn't be read.\n"
  for (list, button) in [(text, "Load"), ("# Bad sectors: 0\noops", "Load the rest")] {
    load(tab, "5")
    enter_list(tab, list)
    tab.click(button)
    expect text_of(tab, ".total") == "0 bad sectors"
    expect verdict_of(tab) == "Check the list | 1 line of the list couldn't be read."
  }
}
