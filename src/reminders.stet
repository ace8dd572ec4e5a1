// Takes "make sure you" and the like out of a sentence, where they only lead up to a command.
import ./clauses
import ./parts { Catalog }
import ./phrases
import ./prohibitions
import ./words { Token, key_at }

// Returns none if the sentence has nothing to take out.
pub fn strip(catalog: Catalog, tokens: [Token]) -> List<Token>? {
  var bare = List<Token>(), kept_from: Size = 0
  for at in 0..tokens.size {
    end = reminder_end(tokens, at) else continue
    if is_order(tokens, at) and leads_to_command(catalog, tokens, end) {
      bare.extend(tokens[kept_from..at])
      kept_from = end
    }
  }

  if kept_from == 0 { return none }
  bare.extend(tokens[kept_from..])
  bare
}

fn reminder_end(tokens: [Token], start: Size) -> Size? {
  var at = match tokens[start].key {
    "ensure" => start + 1
    "make" | "be" if key_at(tokens, start + 1) == "sure" => start + 2
    else => return none
  }

  if key_at(tokens, at) == "that" { at += 1 }
  if key_at(tokens, at) == "you" { at + 1 } else { none }
}

// "Mark it to ensure you …" and "the marks ensure you …" only say what something is for.
fn is_order(tokens: [Token], at: Size) -> Bool {
  match key_at(tokens, at - 1) {
    _ if clauses.starts_clause(tokens, at) => true
    "to" => prohibitions.is_urging(key_at(tokens, at - 2))
    "must" | "should" => key_at(tokens, at - 2) == "you"
    "will" | "would" | "can" | "could" | "help" | "helps" | "which" | "that" | "you" | "they" =>
      false
    else => not clauses.may_have_subject(tokens, at)
  }
}

// "… have removed the seal" and "… can turn the gear" are checks.
fn leads_to_command(catalog: Catalog, tokens: [Token], start: Size) -> Bool {
  for at in start..tokens.size {
    word = tokens[at].key
    if phrases.is_adverb(word) or word is "always" | "first" | "also" | "now" | "then" { continue }
    if clauses.is_known_verb(catalog, word) or word == "avoid" { return true }
    return clauses.could_be_imperative(catalog, tokens, at)
      and word is not "have" | "had" | "already" | "still" | "do" | "did" | "took"
      and word is not "know" | "understand" | "need"
  }

  false
}
