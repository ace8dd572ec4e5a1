// Breaks the procedure into rows for the screen. It only looks at the lines near the offset that
// it's given, so a long procedure doesn't slow it down.
import unicode
import extra/tui

// A range of bytes, without any line break. One space may hang past the width, and so may the
// caret, so a row needs one column more than that.
pub data Row { start: Size, end: Size, ends_line: Bool }

pub data Wrapped { text: Str, width: Size }

// A tab is drawn as one space.
fn width_of(grapheme: Str) -> Int {
  if grapheme == "\t" { 1 } else { tui.display_width(grapheme) }
}

fn Wrapped.row_from(self, start: Size) -> Row {
  (line, _) = @text[start..].cut('\n')
  var used = 0, at = start, after_space: Size? = none
  for grapheme in unicode.graphemes(line) {
    used += width_of(grapheme)
    if grapheme == " " { after_space = at + 1 }
    if used > @width and at > start {
      return Row { start, end: after_space else at, ends_line: false }
    }

    at += grapheme.size
  }

  Row { start, end: at, ends_line: true }
}

// Returns the row that a caret at this offset is drawn in.
pub fn Wrapped.row_at(self, offset: Size) -> Row {
  line_start = if @text.bytes[..offset].find_last('\n') is some(at) { at + 1 } else { 0 }
  var row = @row_from(line_start)
  while not row.holds(offset) { row = @row_from(row.end) }
  row
}

pub fn Row.holds(self, offset: Size) -> Bool {
  @start <= offset and (offset < @end or (offset == @end and @ends_line))
}

pub fn Wrapped.below(self, row: Row) -> Row? {
  if not row.ends_line { return @row_from(row.end) }
  if row.end < @text.size { @row_from(row.end + 1) } else { none }
}

// Goes down by so many rows, or up if that's negative, and stops at the first or last row.
pub fn Wrapped.moved(self, from: Row, distance: Int) -> Row {
  var row = from
  for _ in 0..distance.abs() {
    if distance > 0 {
      row = @below(row) else break
    } else if row.start > 0 {
      row = @row_at(row.start - 1)
    }
  }

  row
}

pub fn Wrapped.column_of(self, row: Row, offset: Size) -> Int {
  var column = 0
  for grapheme in unicode.graphemes(@text[row.start..offset]) { column += width_of(grapheme) }
  column
}

// Returns the offset in this row that's nearest to a column.
pub fn Wrapped.offset_at(self, row: Row, column: Int) -> Size {
  var used = 0, at = row.start
  for grapheme in unicode.graphemes(@text[row.start..row.end]) {
    used += width_of(grapheme)
    if used > column or not row.holds(at + grapheme.size) { break }
    at += grapheme.size
  }

  at
}

// Returns at most `height` rows that include the caret's. They start as near to `top` as they can.
pub fn Wrapped.window(self, top: Size, caret: Size, height: Size) -> List<Row> {
  highest = @moved(@row_at(caret), -max(height - 1, 0))
  var rows: List<Row> = [@row_at(max(min(top, caret), highest.start))]
  while rows.size < height and @below(rows[rows.size - 1]) is some(row) { rows.push(row) }
  rows
}
