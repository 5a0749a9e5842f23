// How a list's name shows that it has been changed, so that it isn't mistaken for the test's own.

const edited = ", edited"
const scratched = ", scratched"

pub fn is_edited(name: Str) -> Bool { name.contains(edited) }

pub fn edited_name(name: Str) -> Text {
  if is_edited(name) { name } else { "{name}{edited}" }
}

pub fn scratched_name(name: Str) -> Text {
  is_scratched = (name.strip_suffix(edited) else name).ends_with(scratched)
  if is_scratched { name } else { "{name}{scratched}" }
}

expect edited_name("log, edited.txt") == "log, edited.txt"

test "a name has each mark once, in the order of the first changes" (are_strokes: List<Bool>) {
  var name = "log.txt", marks = Set<Text>()
  for is_stroke in are_strokes {
    name = if is_stroke { scratched_name(name) } else { edited_name(name) }
    marks.add(if is_stroke { ", scratched" } else { ", edited" })
  }

  expect name == "log.txt{marks.keys().join("")}"
}
