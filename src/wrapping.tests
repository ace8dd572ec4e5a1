fn shown(text: Str, width: Size, top: Size = 0, caret: Size = 0, height: Size = 99) -> Text {
  Wrapped { text, width }.window(top, caret, height).map(row => text[row.start..row.end]).join("|")
}

test "rows break after spaces, or inside a word that's too long" {
  expect shown("Remove the cover.\n\nWait", 10) == "Remove the |cover.||Wait"
  expect shown("Remove the cover.", 8) == "Remove |the |cover."
  expect shown("gearbox", 3) == "gea|rbo|x"
  expect shown("歯車箱", 5) == "歯車|箱"
  expect shown("", 5) == ""
}

test "the window scrolls only as far as the caret needs" {
  expect shown("a\nb\nc\nd", 9, top: 2, caret: 4, height: 2) == "b|c"
  expect shown("a\nb\nc\nd", 9, top: 0, caret: 6, height: 2) == "c|d"
  expect shown("a\nb\nc\nd", 9, top: 4, caret: 0, height: 2) == "a|b"
}

test "a column past the end of a row stays in that row" {
  wrapped = Wrapped { text: "one two\nx", width: 5 }
  expect wrapped.offset_at(wrapped.row_at(0), 9) == 3
  expect wrapped.offset_at(wrapped.row_at(4), 9) == 7
}

test "the caret is always in the window" (
  before: Text,
  after: Text,
  top: u8,
  width: u8,
  height: u8,
) {
  text = before + after
  wrapped = Wrapped { text, width }
  rows = wrapped.window(top, before.size, height)
  expect rows.count(row => row.holds(before.size)) == 1 and rows.size <= max(height, 1)
}
