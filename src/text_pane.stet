// Draws the procedure. The parts that were recognized are colored, so that the writer can see how
// each sentence was read.
import extra/term_ui as ui
import extra/tui { Frame, Style, StyledRange }
import ./app { App }
import ./line_kinds
import ./review { Step }
import ./wrapping { Row }

// The columns on the left, where a flag is marked.
const margin = 2

pub const flag_style = Style { color: :red, bold: true }
pub const muted = Style { dim: true }

pub fn show(edit app: App) {
  ui.with_size((columns, height) => {
    if height == 0 or columns <= margin + 1 { return }
    rows = app.lay_out(columns - margin - 1, height)
    ui.canvas((edit frame) => {
      for index, row in rows { draw_row(edit frame, app, index, row) }
      if app.text.is_empty() {
        frame.put(margin, 0, "Type a step, such as “Remove the cover.”", muted)
      }
    })
  })
}

fn draw_row(edit frame: Frame, app: App, index: Size, row: Row) {
  first = max(app.review.steps_up_to(row.start) - 1, 0)
  nearby = app.review.steps[first..app.review.steps_up_to(row.end)]
  var ranges: List<StyledRange> = [
    StyledRange { start: row.start, end: row.end, style: line_style(app.text, row) },
  ]
  for step in nearby {
    ranges.append(step_styles(step))
    if not step.flags.is_empty() and row.holds(step.sentence.start) {
      frame.put(0, index, "!", flag_style)
    }
  }

  text = app.text[row.start..row.end].replace("\t", " ")
  frame.put_row(margin, index, tui.styled_runs(text, ranges, row.start))
  if row.holds(app.caret()) {
    frame.cursor = (margin + app.wrapped().column_of(row, app.caret()), index)
  }
}

fn line_style(text: Str, row: Row) -> Style {
  line_start = if text[..row.start].find_last('\n') is some(at) { at + 1 } else { 0 }
  match line_kinds.of(text[line_start..].cut('\n').0) {
    :heading => Style { bold: true }
    :remark => Style { color: :yellow }
    :blank | :step => Style {}
  }
}

fn step_styles(step: Step) -> List<StyledRange> {
  sentence = step.sentence
  if not step.flags.is_empty() {
    style = Style { color: :red, underline: true }
    return [StyledRange { start: sentence.start, end: sentence.end, style }]
  }

  sentence.instructions.flat_map(instruction => instruction.targets()).map(target => {
    start = sentence.line_start + target.start
    StyledRange { start, end: sentence.line_start + target.end, style: Style { color: :cyan } }
  })
}
