// Completes the part's name that's being typed.
import ./parts { Part }

// `addition` is what all the `names` that fit have next.
pub data Completion { addition: Text, names: List<Text> }

// Uses as many of the last words as begin some name, so "cover s" never becomes "cover seal".
pub fn complete(catalog: [Part], before_caret: Str) -> Completion? {
  longest = try catalog.map(part => part.name.size).max()
  tail = before_caret.last_bytes(longest)
  for start in before_caret.size - tail.size..before_caret.size {
    if start > 0 and not before_caret[start - 1].is_space() { continue }
    typed = before_caret[start..]
    names = catalog
      .map(part => copy part.name)
      .filter(name => name.first_bytes(typed.size).equals_no_case_ascii(typed))
    if not names.is_empty() {
      return Completion { addition: common_prefix(names.map(name => name[typed.size..])), names }
    }
  }

  none
}

fn common_prefix(texts: [Str]) -> Text {
  var prefix = copy texts[0]
  while not texts.all(text => text.starts_with(prefix)) { _ = prefix.pop() }
  prefix
}
