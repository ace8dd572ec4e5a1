// Finds the fittings that put nothing on the machine, since they only speak of later.
import ./clauses
import ./parts { Catalog }
import ./phrases
import ./words { Token, key_at }

// The fitting's verbs start at token `verb_at`, and its objects end at `end`.
pub fn is_for_later(catalog: Catalog, tokens: [Token], verb_at: Size, end: Size) -> Bool {
  if is_purpose(tokens, verb_at) { return true }
  for at in end..command_end(catalog, tokens, end) {
    if tokens[at].key == "now" { return false }
    if phrases.is_at_reassembly(tokens, at) { return true }
  }

  // "On reassembly, …" covers the rest of its sentence. Elsewhere, it only reaches past a comma for
  // the same parts, as in "refit the key on reassembly, and tap it in".
  var is_same_clause = true
  for at in reverse 0..end {
    word = tokens[at].key
    if word is ";" | "but" | "now" { break }
    if phrases.is_at_reassembly(tokens, at) {
      return is_same_clause
        or clauses.starts_clause(tokens, at)
        or tokens[verb_at..end].any(token => token.key is "it" | "them")
    }

    if at < verb_at and word is "," | "then" { is_same_clause = false }
  }

  false
}

// Whether a verb is one of those after "in order to" or "how to". The one in "in order to save time
// refit the key" isn't.
fn is_purpose(tokens: [Token], verb_at: Size) -> Bool {
  link =
    tokens[..verb_at].last_where(token => not phrases.is_adverb(token.key) and token.key != "later")
  if link?.key is not some("to" | "and" | "or" | ",") { return false }
  var has_comma = false
  for at in reverse 0..verb_at {
    word = tokens[at].key
    if word == "how" and key_at(tokens, at + 1) == "to" { return true }
    if phrases.is_in_order_to(tokens, at) {
      return not (has_comma and clauses.starts_clause(tokens, at))
    }

    // A list of verbs goes on past its commas, as in "how to clean, oil and refit it".
    if word == "," and key_at(tokens, at - 2) is "to" | "," and key_at(tokens, at + 1) != "and" {
      has_comma = true
    } else if not tokens[at].is_word or word is "then" | "but" {
      break
    }
  }

  false
}

// Returns where the words about a command end, looking on from its objects.
fn command_end(catalog: Catalog, tokens: [Token], start: Size) -> Size {
  for at in start..tokens.size {
    is_end = match tokens[at].key {
      ";" | "but" => true
      "and" | "or" | "then" => not phrases.starts_object(catalog, tokens, at + 1)
        and not phrases.is_adverb(key_at(tokens, at + 1))
      else => clauses.is_command(catalog, tokens, at)
        or (clauses.starts_clause(tokens, at) and clauses.opens_command(catalog, tokens, at))
    }

    if is_end { return at }
  }

  tokens.size
}
