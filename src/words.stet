// Splits a line into words and punctuation. Part names and sentences are both read this way, so
// that they compare equal whatever their case and spacing.
import unicode

// A word or a punctuation mark. `key` is its text in lower case, and the range is in bytes.
pub data Token { key: Text, is_word: Bool, start: Size, end: Size }

// The period after one of these is part of the word, and doesn't end a sentence.
const abbreviations: List<Text> = ["no", "fig", "approx", "e.g", "i.e"]

// Text in parentheses is an aside for the reader, and is left out.
pub fn tokens(line: Str) -> List<Token> {
  var found = List<Token>(), at: Size = 0
  var open_asides = List<Size>()  // Where each starts in `found`.
  while line.decode_char(at) is some((char, size)) {
    start = at
    at += size
    if char == '(' { open_asides.push(found.size) }
    if char == ')' and open_asides.pop() is some(aside_start) {
      found.truncate(aside_start)
    } else if is_word_char(char) {
      at = word_end(line, start)
      found.push(Token { key: key_of(line[start..at]), is_word: true, start, end: at })
    } else if not char.is_space() {
      found.push(Token { key: line[start..at], is_word: false, start, end: at })
    }
  }

  found
}

// Returns "" past the end.
pub fn key_at(sentence: [Token], at: Int) -> Str { sentence.get(at)?.key else "" }

// Returns the key by which a run of words is looked up.
pub fn phrase_key(phrase: [Token]) -> Text { phrase.map(token => token.key[..]).join(" ") }

fn key_of(word: Str) -> Text {
  if word.is_ascii() { word.lower_ascii() } else { unicode.name_key(word.replace("’", "'")) }
}

fn is_word_char(char: Char) -> Bool {
  if Int(char) < 128 { return char is 'a'..='z' | 'A'..='Z' | '0'..='9' }
  not char.is_space() and not unicode.is_punctuation_or_symbol(char)
}

// A word may have marks inside it, as in O-ring, 3/8 and 0.5.
fn word_end(line: Str, start: Size) -> Size {
  var at = start
  while line.decode_char(at) is some((char, size)) {
    is_joined = char is '-' | '\'' | '’' | '/' | '.' | '_'
      and line.decode_char(at + size) is some((next, _))
      and is_word_char(next)
    if not is_word_char(char) and not is_joined { break }
    at += size
  }

  is_abbreviation = line[at..].starts_with(".") and abbreviations.has(line[start..at].lower_ascii())
  if is_abbreviation { at + 1 } else { at }
}

fn keys(line: Str) -> Text { tokens(line).map(token => token.key[..]).join("|") }

expect keys("Remove the  O-ring, then stop.") == "remove|the|o-ring|,|then|stop|."
expect keys("Fit No. 2 shim (0.5 mm. See fig. 3).") == "fit|no.|2|shim|."
expect keys("Don’t bend the ÖLRING") == "don't|bend|the|ölring"
expect keys("an (open aside") == "an|(|open|aside"
