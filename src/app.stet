// The state of the editor, and what the writer can do to it. There are no ports here.
import extra/tui
import ./machine { Machine }
import ./parts { Catalog }
import ./review { Review, Step }
import ./wrapping { Row, Wrapped }

pub type App {
  pub readonly catalog: Frozen<Catalog>,
  editor: tui.Editor,
  // The editor's text and its review, which `refresh` brings up to date.
  pub readonly text: Text,
  pub readonly review: Frozen<Review>,
  // The offset at the top of the text's window, and the window's size.
  top: Size = 0,
  width: Size = 0,
  height: Size = 0,
  // The column that Up and Down aim for, even after they pass a short row.
  goal_column: Int? = none,
}

pub fn App.new(take catalog: Catalog, procedure: Str) -> App {
  var editor = tui.Editor.with_text(procedure, [])
  editor.set_cursor(0)
  review = Frozen.of(Review.new(catalog, procedure))
  App { catalog: Frozen.of(catalog), editor, text: procedure, review }
}

pub fn App.caret(self) -> Size { @editor.before_cursor.size }

// Returns the sentence that the caret is in, or has just passed on the same line.
pub fn App.current_step(self) -> read Step? {
  step = try @review.steps.get(@review.steps_up_to(@caret()) - 1)
  if @text[step.sentence.start..@caret()].has('\n') { none } else { step }
}

// Returns the machine as it is once the sentence at the caret has been carried out.
pub fn App.machine_at_caret(self) -> Machine {
  @review.machine_after(@review.steps_up_to(@caret()))
}

pub fn App.wrapped(self) -> Wrapped { Wrapped { text: @text, width: @width } }

// Fits the text to a window of this size, and returns the rows that are in it.
pub fn App.lay_out(edit self, width: Size, height: Size) -> List<Row> {
  (@width, @height) = (width, height)
  rows = @wrapped().window(@top, @caret(), height)
  @top = rows[0].start
  rows
}

// Returns false if the event isn't one that moves the caret or changes the text.
pub fn App.edit_text(edit self, event: tui.Event) -> Bool {
  goal_column = @goal_column.take()
  match event {
    :key(:up, :plain) => @move_by_rows(-1, goal_column)
    :key(:down, :plain) => @move_by_rows(1, goal_column)
    :key(:page_up, :plain) => @move_by_rows(-@height, goal_column)
    :key(:page_down, :plain) => @move_by_rows(@height, goal_column)
    :key(:home, :ctrl) => @editor.set_cursor(0)
    :key(:end, :ctrl) => @editor.set_cursor(@text.size)
    :key(:enter, :plain) => @replace(@caret(), @caret(), "\n")
    :key(:char('z'), :ctrl) => _ = @editor.undo()
    :key(:char('r'), :ctrl) => _ = @editor.redo()
    else => if not @editor.handle_event(event) { return false }
  }

  @refresh()
  true
}

fn App.move_by_rows(edit self, distance: Int, goal_column: Int?) {
  wrapped = @wrapped()
  row = wrapped.row_at(@caret())
  column = goal_column else wrapped.column_of(row, @caret())
  offset = wrapped.offset_at(wrapped.moved(row, distance), column)
  @editor.set_cursor(offset)
  @goal_column = column
}

// This is one step for undo.
fn App.replace(edit self, start: Size, end: Size, replacement: Str) {
  @editor.end_undo_step()
  _ = @editor.replace(start, end, replacement)
  @editor.end_undo_step()
  @refresh()
}

fn App.refresh(edit self) {
  text = @editor.text()
  if text == @text { return }
  @review = Frozen.of(Review.new(@catalog.value, text))
  @text = text
}
