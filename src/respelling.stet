// Spells out contractions and signs, so that the grammar only has to know one way to write each.
import ./parts { Catalog }
import ./words { Token }

pub fn spell_out(catalog: Catalog, line: [Token]) -> List<Token> {
  spell_out_signs(catalog, spell_out_nots(line))
}

// Turns "mustn't" into "must not", and so on. Both words have the range of the one that was
// written.
fn spell_out_nots(line: [Token]) -> List<Token> {
  var spelled = List<Token>()
  for token in line {
    verb: Str? = match token.key {
      "can't" | "cannot" => "can"
      "won't" => "will"
      else => token.key.strip_suffix("n't")
    }

    spelled.push(Token { ..token, key: verb else token.key[..] })
    if verb is not none { spelled.push(Token { ..token, key: "not" }) }
  }

  spelled
}

// Turns "&" and "+" into "and" where they stand alone, or come before a part. One that starts a
// line is a bullet.
fn spell_out_signs(catalog: Catalog, take line: List<Token>) -> List<Token> {
  for at in 1..line.size {
    if line[at].key is not "&" | "+" { continue }
    next = line.get(at + 1) else break
    is_alone = line[at - 1].end < line[at].start and line[at].end < next.start
    if is_alone or next.key is "the" | "its" or catalog.name_at(line[at + 1..]) is not none {
      line[at] = Token { ..line[at], key: "and", is_word: true }
    }
  }

  line
}
