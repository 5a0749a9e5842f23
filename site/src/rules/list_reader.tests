import ./helpers { down }
import ./list_writer { write_list }

fn numbers(text: Str) -> List<Int> { read_list(text).sectors()?.numbers else panic("too many") }

fn problems(text: Str) -> List<(Size, Text, Mistake)> {
  read_list(text).problems.map(problem => (problem.line, problem.word, problem.mistake))
}

test "numbers may be unsorted, repeated, in ranges or in hex" {
  expect numbers("9, 3;3\t0x1F\r\n5-7 6 - 8\n\n20–21,1000,") == [3, 5, 6, 7, 8, 9, 20, 21, 31, 1000]
}

test "comments, labels and a byte order mark are passed over" {
  text = "\u{feff}# Drive 7\nLBA: 12  # retried 3 times\nsector 14"
  expect numbers(text) == [12, 14] and problems(text) == []
}

test "a line with a mistake is reported, and none of it is read" {
  text = "1\nrun 7 of 9\n9-5\n-4\n2.5\n99999999999999999999\n9223372036854775807\n2"
  expect numbers(text) == [1, 2]
  expect problems(text) == [
    (2, "run", :not_a_number),
    (3, "9-5", :backward),
    (4, "-4", :not_a_number),
    (5, "2.5", :not_a_number),
    (6, "99999999999999999999", :not_a_number),
    (7, "9223372036854775807", :not_a_number),
  ]
}

test "commas that may mark thousands are never guessed at" {
  for text in ["12,345", "1,234,567, 8", "900-1,200"] {
    expect numbers(text) == [] and problems(text)[0].2 == :unclear_commas
  }

  expect numbers("12, 345") == [12, 345] and numbers("1200,345") == [345, 1200]
}

test "a comment ends with its line, even where that's a lone carriage return" {
  expect numbers("100 # retried\r200\r300") == [100, 200, 300]
  expect problems("1\r\n2\roops\n3").map(it => it.0) == [3]
}

test "a number that's written as in “Sector #4805” isn't dropped as a comment" {
  for text in ["Sector #4805", "LBA# 4805", "sector 12 sector #4805"] {
    expect numbers(text) == [] and problems(text).size == 1
  }

  expect problems("Sector # as the tester gave it\nLBA 12 #3 of 7\n#4805") == []
}

test "thousands aren't read as two sectors when they're padded, or marked by a no-break space" {
  for text in ["250,300,,", ",250,300", "250\u{a0}300", "LBA\u{a0}1\u{a0}250\u{a0}300"] {
    expect numbers(text) == [] and problems(text).size == 1
  }

  expect numbers("LBA\u{a0}250,\u{a0}300\u{a0}4805\u{a0}700") == [250, 300, 700, 4805]
}

test "the limit counts different sectors, and a huge range isn't spelled out" {
  expect numbers("1-50000 1-50000").size == 50_000
  expect read_list("0-50000").sectors() is none
  expect read_list("0-9223372036854775806").sectors() is none
}

test "what's written reads back" (spans: List<(u32, u8)>) {
  set = RunSet.of(spans.map(((start, size)) => Run { start, end: Int(start) + size + 1 }))
  expect read_list(write_list(set.runs))
    == Reading { found: set, fills: [], problems: [], lost_earlier: 0, crowded_lines: 0 }
}

test "a list without sectors can be loaded just if a readable line says that it has none" {
  for text in [
    "\u{feff}# Bad sectors: 0\r\n",
    "# Drive 7\n\t#Bad sectors: 0,,;",
    "oops\n# Bad sectors: 0",
  ] {
    expect read_list(text).can_load() and numbers(text) == []
  }

  for text in [
    "", "Bad sectors: 0", "oops # Bad sectors: 0", "# Bad sectors: 05", "# Bad sectors: 0,500",
    "# Bad sectors: 10", "# Bad sectors:", "# Sectors to swap for spares: 0",
    "# Bad sectors: 0\n0-50000",
  ] {
    expect not read_list(text).can_load()
  }
}

fn note(lines: Str) -> Text { "# Incomplete: {lines} of the list couldn't be read." }

test "the unread lines that exports note are added to a list's own" {
  text = "\u{feff}{note("1 line")}\r\n5\noops\n  {note("1,200 lines")},,\r6 {note("30 lines")}"
  expect read_list(text).unread_lines() == 1232
  expect numbers(text) == [5, 6] and problems(text) == [(3, "oops", :not_a_number)]
}

test "no other comment counts as unread lines" {
  text = "# Incomplete: the layout has no place for 3 of the errors.\n# Incomplete: 2 passes\n5"
  expect read_list(text).unread_lines() == 0
}

test "a note whose count makes no sense is reported, and takes nothing off" {
  for count in ["-1", "some", "9223372036854775807", "99999999999999999999"] {
    text = "{note("2 lines")}\n{note("{count} lines")}\n5"
    expect problems(text) == [(2, count, :not_a_count)] and read_list(text).unread_lines() == 3
  }
}

// Ways in which a tester, a spreadsheet or a person may write a line for one sector.
table Prefix | text: Str {
  bare       | ""
  label      | "LBA: "
  numbered   | "Sector #"
  spaced     | "lba\u{a0}#: "
  indented   | "\t"
  late_cell  | ",,"
}

table Thousands | text: Str {
  unmarked      | ""
  comma         | ","
  period        | "."
  apostrophe    | "'"
  no_break      | "\u{a0}"
  narrow        | "\u{202f}"
}

table Suffix | text: Str {
  bare       | ""
  comma      | ","
  padding    | ",,,"
  semicolon  | ";"
  comment    | " # retried 3 times"
}

table Ending | text: Str {
  unix       | "\n"
  windows    | "\r\n"
  old_mac    | "\r"
}

data Written { sector: u32, prefix: Prefix, thousands: Thousands, suffix: Suffix, ending: Ending }

test "however a sector is written, it's read or its line is reported, and nothing else is read" (
  lines: List<Written>,
) {
  reading = read_list(
    lines
      .map(it => {
        number = Int(it.sector).with_commas().replace(",", it.thousands.text)
        "{it.prefix.text}{number}{it.suffix.text}{it.ending.text}"
      })
      .join("")
  )

  var unreported = List<Int>()
  for index, it in lines {
    if reading.problems.any(problem => problem.line == index + 1) {
      expect it.thousands != :unmarked or it.prefix.text.has('#')
    } else {
      unreported.push(it.sector)
    }
  }

  expect reading.sectors() == Sectors.of(unreported)
  expect reading.unread_lines() == lines.size - unreported.size
}

test "any text can be read" (text: Text) {
  expect read_list(text).problems.size
    <= text.replace("\r\n", "\n").replace("\r", "\n").lines().size
}

test "a fill is read wherever it stands, in either order, and once" {
  text = each(
    "# Fill: 24300 163500 straight\n24300\n163500",
    "24300\r\n  #Fill:\t163500  0x5EEC straight,,;\r\n163400-163500",
    "24300\n163500 # Fill: 24300 163500 straight\n# Fill: 163500 24300 straight",
  )
  reading = read_list(text)
  expect reading.fills == [down] and reading.problems.is_empty() and reading.crowded_lines == 0
}

test "fills keep their order, and the two forms are different fills" {
  fills = read_list("1-9\n# Fill: 5 9 round\n# Fill: 1 2 round\n# Fill: 5 9 straight").fills
  expect fills.map(it => (it.low, it.high, it.form))
    == [(5, 9, :round), (1, 2, :round), (5, 9, :straight)]
}

test "a malformed fill is reported, and another comment isn't" {
  note = each(
    "",
    " 1 2",
    " 1 2 wavy",
    " 1 1 round",
    " -1 2 round",
    " 1 2 3 round",
    " 1 2 round 3",
    " 1,2 round",
    " 1 99999999999999999999 round",
  )
  text = "1-3\n# Filled in on Monday\n# Fill:{note}"
  expect problems(text) == [(3, "Fill:{note}", :not_a_fill)] and read_list(text).fills == []
}

test "a fill can't name a sector that isn't bad, even one on a line that can't be read" {
  text = "24300\n# Fill: 24300 163500 straight\n163500 oops"
  expect problems(text) == [(2, "163500", :not_bad), (3, "oops", :not_a_number)]
  expect read_list(text).fills == [] and read_list(text).unread_lines() == 2
}

test "a refused fill takes its line's sectors away from the other fills too" {
  text = "1\n# Fill: 1 2 round\n2 # Fill: 1 3 round\n3 4 # Fill: 1 9 round"
  expect problems(text) == [(2, "2", :not_bad), (3, "3", :not_bad), (4, "9", :not_bad)]
  expect numbers(text) == [1] and read_list(text).fills == [] and read_list(text).crowded_lines == 0
}

test "the 101st fill is reported, and neither a repeat nor a refused one counts toward that" {
  hundred = List.filled_by(100, i => "# Fill: 0 {i + 1} round\n").join("")
  text = "0-200\n# Fill: 0 999 round\n{hundred}# Fill: 7 0 round\n# Fill: 0 101 round"
  expect problems(text) == [(2, "999", :not_bad), (104, "Fill: 0 101 round", :too_many_fills)]
  expect read_list(text).fills.map(fill => fill.high) == List.filled_by(100, i => Int(i) + 1)
}
