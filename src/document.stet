// The procedure's file. It's plain text, which other programs may edit too.
import file_changes
import io

const byte_order_mark = "\u{feff}"

pub type Document {
  pub readonly path: Path,
  // The text as it was last read or saved, with LF at the ends of its lines.
  pub readonly text: Text,
  uses_crlf: Bool,
  // What the file may hold without anyone else having changed it. A save that failed may still
  // have reached the disk, so there can be two.
  own_contents: List<List<u8>>,
  // Why the last save failed.
  pub readonly problem: Problem? = none,
}

pub type Problem = changed_by_another | failed(Text)

pub fn Problem.message(self) -> Str {
  match self {
    :changed_by_another => "another program has changed the file"
    :failed(reason) => reason
  }
}

// A file that's missing is created once there's something to save.
pub fn Document.open(take path: Path) -> Document {
  contents = io.read_text(path) catch io.Error { reason: :missing, .. } { "" }
  Document {
    path,
    text: contents.trim_prefix(byte_order_mark).replace("\r\n", "\n"),
    uses_crlf: contents.contains("\r\n"),
    own_contents: [copy contents.bytes],
  }
}

// Returns whether the text is now saved. If it isn't, `problem` says why.
pub fn Document.save(edit self, text: Str, overwrites_others: Bool = false) -> Bool {
  (text == @text and @problem is none) or @save_now(text, overwrites_others)
}

// Like `save`, but looks at the file even if the text is as it was last saved.
pub fn Document.save_now(edit self, text: Str, overwrites_others: Bool = false) -> Bool {
  @problem = @try_save(text, overwrites_others) catch e {
    if e.reason is :changed { :changed_by_another } else { :failed("{e}") }
  }

  @problem is none
}

fn Document.try_save(edit self, text: Str, overwrites_others: Bool) -> Problem? {
  found = file_changes.snapshot(@path)
  if found.bytes is some(bytes) and not @own_contents.has(bytes) and not overwrites_others {
    return :changed_by_another
  }

  is_there = text == @text and @problem is none and found.bytes == @own_contents[0]
  if is_there { return none }

  contents = (if @uses_crlf { text.replace("\n", "\r\n") } else { copy text }).into_bytes()
  @own_contents = [found.bytes else [], contents]
  found.replace_if_unchanged(@path, contents)
  (@text, @own_contents) = (text, [contents])
  none
}
