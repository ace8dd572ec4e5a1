// The state of the editor, and what the writer can do to it. There are no ports here.
import extra/tui
import ./completion
import ./draft { Draft }
import ./instructions
import ./machine { Machine }
import ./parts { Catalog }
import ./review { Review, Step }
import ./wrapping { Row, Wrapped }

// What's shown over the editor, if anything.
pub type Mode =
  | editing
  | confirming(Draft)
  | finished(instructions: Text)
  | parts(selected: Size)
  | help

pub type App {
  pub readonly mode: Mode = :editing,
  // What the last command had to say.
  pub notice: Text = "",
  pub readonly catalog: Frozen<Catalog>,
  editor: tui.Editor,
  // The editor's text and its review, which `refresh` brings up to date.
  pub readonly text: Text,
  pub readonly review: Frozen<Review>,
  // The offset at the top of the text's window, and the window's size.
  top: Size = 0,
  width: Size = 0,
  height: Size = 0,
  // The column that Up and Down aim for, even after they pass a short row.
  goal_column: Int? = none,
}

pub fn App.new(take catalog: Catalog, procedure: Str) -> App {
  var editor = tui.Editor.with_text(procedure, [])
  editor.set_cursor(0)
  review = Frozen.of(Review.new(catalog, procedure))
  App { catalog: Frozen.of(catalog), editor, text: procedure, review }
}

pub fn App.caret(self) -> Size { @editor.before_cursor.size }

// Returns the sentence that the caret is in, or has just passed on the same line.
pub fn App.current_step(self) -> read Step? {
  step = try @review.steps.get(@review.steps_up_to(@caret()) - 1)
  if @text[step.sentence.start..@caret()].has('\n') { none } else { step }
}

// Returns the machine as it is once the sentence at the caret has been carried out.
pub fn App.machine_at_caret(self) -> Machine {
  @review.machine_after(@review.steps_up_to(@caret()))
}

pub fn App.wrapped(self) -> Wrapped { Wrapped { text: @text, width: @width } }

// Fits the text to a window of this size, and returns the rows that are in it.
pub fn App.lay_out(edit self, width: Size, height: Size) -> List<Row> {
  (@width, @height) = (width, height)
  rows = @wrapped().window(@top, @caret(), height)
  @top = rows[0].start
  rows
}

// Returns false if the event isn't one that moves the caret or changes the text.
pub fn App.edit_text(edit self, event: tui.Event) -> Bool {
  @notice.clear()
  goal_column = @goal_column.take()
  match event {
    :key(:up, :plain) => @move_by_rows(-1, goal_column)
    :key(:down, :plain) => @move_by_rows(1, goal_column)
    :key(:page_up, :plain) => @move_by_rows(-@height, goal_column)
    :key(:page_down, :plain) => @move_by_rows(@height, goal_column)
    :key(:home, :ctrl) => @editor.set_cursor(0)
    :key(:end, :ctrl) => @editor.set_cursor(@text.size)
    :key(:enter, :plain) => @replace(@caret(), @caret(), "\n")
    :key(:tab, :plain) => @complete_name()
    :key(:char('z'), :ctrl) => _ = @editor.undo()
    :key(:char('r'), :ctrl) => _ = @editor.redo()
    else => if not @editor.handle_event(event) { return false }
  }

  @refresh()
  true
}

fn App.complete_name(edit self) {
  found = completion.complete(@catalog.parts, @editor.before_cursor) else {
    @notice = "Type the start of a part's name, and then Tab."
    return
  }

  @replace(@caret(), @caret(), found.addition)
  if found.names.size > 1 { @notice = found.names.join(", ") }
}

fn App.move_by_rows(edit self, distance: Int, goal_column: Int?) {
  wrapped = @wrapped()
  row = wrapped.row_at(@caret())
  column = goal_column else wrapped.column_of(row, @caret())
  offset = wrapped.offset_at(wrapped.moved(row, distance), column)
  @editor.set_cursor(offset)
  @goal_column = column
}

pub fn App.resume_editing(edit self) { @mode = :editing }

pub fn App.show_parts(edit self, selected: Size) { @mode = :parts(selected) }

pub fn App.show_help(edit self) { @mode = :help }

// After the last flag, this goes back to the first.
pub fn App.go_to_next_flag(edit self) {
  later = @review.steps[@review.steps_up_to(@caret())..]
  next = later.first_where(step => not step.flags.is_empty())?.sentence.start
    else @review.first_flagged()
  if next is some(offset) { @go_to(offset, "") } else { @notice = "No step is flagged." }
}

fn App.go_to(edit self, offset: Size, notice: Str) {
  @editor.set_cursor(offset)
  (@notice, @goal_column) = (notice, none)
}

// A reassembly that's already there may have been edited by hand, so this asks before replacing it.
pub fn App.draft_reassembly(edit self) {
  drafted = draft.write(@catalog.value, @text) catch refusal {
    match refusal {
      :flagged(offset) => @go_to(offset, "Mend this step before drafting.")
      :nothing_off => @notice = "Nothing is off the machine."
      :trapped(part) => @notice =
        "Can't draft: removing the spoiled {@catalog.parts[part].name} would spill a fluid."
      :ambiguous_names => @notice = "Can't draft: a count would read as a part's name."
    }

    return
  }

  existing = @text[drafted.start..drafted.end]
  if existing.trim() == drafted.text.trim() {
    @notice = "The reassembly is up to date."
  } else if existing.is_blank() {
    @insert_draft(drafted)
  } else {
    @mode = :confirming(drafted)
  }
}

pub fn App.confirm_draft(edit self) {
  if replace(edit @mode, :editing) is :confirming(drafted) { @insert_draft(drafted) }
}

fn App.insert_draft(edit self, drafted: Draft) {
  @replace(drafted.start, drafted.end, drafted.text)
  @go_to(@caret(), "Drafted. ^Z takes it back.")
}

pub fn App.finish(edit self) {
  finished = instructions.write(@catalog.value, @text) catch unfinished {
    match unfinished {
      :flagged(offset) => @go_to(offset, "Mend this step before finishing.")
      :loose_end(problem) => @go_to(@text.size, "Not finished: {problem}.")
    }

    return
  }

  @mode = :finished(finished)
}

// This is one step for undo.
fn App.replace(edit self, start: Size, end: Size, replacement: Str) {
  @editor.end_undo_step()
  _ = @editor.replace(start, end, replacement)
  @editor.end_undo_step()
  @refresh()
}

fn App.refresh(edit self) {
  text = @editor.text()
  if text == @text { return }
  @review = Frozen.of(Review.new(@catalog.value, text))
  @text = text
}
