// Finds the fittings that put nothing on the machine, since they only speak of later, or put the
// part in a holder such as a vice.
import ./clauses
import ./joining
import ./particles
import ./parts { Catalog }
import ./phrases
import ./words { Token, key_at }

// Whether a sentence has anything that this module looks for. Most don't, and that saves a search
// for each item of a long list. It asks what the searches ask, so it has no words of its own.
pub fn has_cue(tokens: [Token]) -> Bool {
  for at, token in tokens {
    if opens_purpose(tokens, at) or phrases.is_at_reassembly(tokens, at) or is_holder(token.key) {
      return true
    }
  }

  false
}

fn opens_purpose(tokens: [Token], at: Size) -> Bool {
  (tokens[at].key == "how" and key_at(tokens, at + 1) == "to") or phrases.is_in_order_to(tokens, at)
}

// The fitting's verbs start at token `verb_at`, and its objects end at `end`.
pub fn is_for_later(catalog: Catalog, tokens: [Token], verb_at: Size, end: Size) -> Bool {
  if is_purpose(tokens, verb_at) { return true }
  for at in end..command_end(catalog, tokens, end) {
    if tokens[at].key == "now" { return false }
    if phrases.is_at_reassembly(tokens, at) { return true }
  }

  // "On reassembly, …" covers the rest of its sentence. Elsewhere, it only reaches past a comma for
  // the same parts, as in "refit the key on reassembly, and tap it in".
  var is_same_clause = true
  for at in reverse 0..end {
    word = tokens[at].key
    if word is ";" | "but" | "now" { break }
    if phrases.is_at_reassembly(tokens, at) {
      return is_same_clause
        or clauses.starts_clause(tokens, at)
        or tokens[verb_at..end].any(token => token.key is "it" | "them")
    }

    if at < verb_at and word is "," | "then" { is_same_clause = false }
  }

  false
}

// Whether a verb is one of those after "in order to" or "how to". The one in "in order to save time
// refit the key" isn't.
fn is_purpose(tokens: [Token], verb_at: Size) -> Bool {
  link =
    tokens[..verb_at].last_where(token => not phrases.is_adverb(token.key) and token.key != "later")
  if link?.key is not some("to" | "and" | "or" | ",") { return false }
  var has_comma = false
  for at in reverse 0..verb_at {
    word = tokens[at].key
    if opens_purpose(tokens, at) {
      // A comma ends an "in order to" that opens its clause.
      return not (word == "in" and has_comma and clauses.starts_clause(tokens, at))
    }

    // A list of verbs goes on past its commas, as in "how to clean, oil and refit it".
    if word == "," and key_at(tokens, at - 2) is "to" | "," and key_at(tokens, at + 1) != "and" {
      has_comma = true
    } else if not tokens[at].is_word or word is "then" | "but" {
      break
    }
  }

  false
}

// Returns where the words about a command end, looking on from its objects. Unlike
// `joining.ends_clause`, this goes on past conditions and lists, since a place or a time after
// those still counts, as in "refit the key, if sound, on reassembly".
fn command_end(catalog: Catalog, tokens: [Token], start: Size) -> Size {
  for at in start..tokens.size {
    is_end = match tokens[at].key {
      ";" | "but" => true
      "and" | "or" | "then" => not phrases.starts_object(catalog, tokens, at + 1)
        and not phrases.is_adverb(key_at(tokens, at + 1))
      else => clauses.is_command(catalog, tokens, at)
        or (clauses.starts_clause(tokens, at) and clauses.opens_command(catalog, tokens, at))
    }

    if is_end { return at }
  }

  tokens.size
}

// Whether the first place that a fitting names is a vice, a tray or the like, or none if it names
// no place. Its objects end at `start`.
pub fn is_in_holder(catalog: Catalog, tokens: [Token], start: Size) -> Bool? {
  limit = command_end(catalog, tokens, start)
  var at = start
  while at < limit {
    word = tokens[at].key
    if is_preposition(word) and tokens[at - 1].key is not "next" | "close" {
      end = place_end(tokens, at + 1)
      if is_place(tokens[at + 1..end]) { return names_holder(catalog, tokens[at + 1..end]) }
      at = end
    } else if word is "," | "and" | "then" {
      at = after_aside(tokens, at)
    } else if joining.ends_clause(catalog, tokens, at) or places_another(catalog, tokens, at) {
      break
    } else {
      at += 1
    }
  }

  none
}

fn is_preposition(word: Str) -> Bool {
  particles.is_inward(word) or word is "to" | "upon" | "inside" | "over" | "through" | "against"
}

// Steps past a link, or past all of the aside in "mount it, if need be, in a vice".
fn after_aside(tokens: [Token], link: Size) -> Size {
  size = tokens[link + 1..].find_where(token => token.key == ",") else return link + 1
  is_aside = tokens[link].key == ","
    and not is_preposition(key_at(tokens, link + 1))
    and is_preposition(key_at(tokens, link + size + 2))
  if is_aside { link + size + 2 } else { link + 1 }
}

// As in "with the gearbox on a stand".
fn places_another(catalog: Catalog, tokens: [Token], at: Size) -> Bool {
  tokens[at].key == "with"
    and key_at(tokens, at + 1) == "the"
    and not phrases.has_part(phrases.read_objects(catalog, tokens, at + 1, []).0)
    and is_preposition(key_at(tokens, phrases.phrase_end(tokens, at + 1)))
}

// Unlike a part's name, a place may be "a clean, lightly oiled tray" or "the jaws of a vice".
fn place_end(tokens: [Token], start: Size) -> Size {
  for at in start..tokens.size {
    (previous, word) = (tokens[at - 1].key, tokens[at].key)
    goes_on = match word {
      "," | "and" if previous is "clean" | "dry" => true
      "," => key_at(tokens, at - 2) is "the" | "a" | "an"
        and not phrases.is_determiner(key_at(tokens, at + 2))
      "first" | "next" => previous == "the"
      "the" | "a" | "an" => at == start or previous == "of"
      else => tokens[at].is_word
        and (phrases.could_be_in_name(word)
          or phrases.is_determiner(word)
          or phrases.is_adverb(word))
    }

    if not goes_on { return at }
  }

  tokens.size
}

// "In turn" names none, and the bench only says where a vice is.
fn is_place(phrase: [Token]) -> Bool {
  phrase.any(token => not phrases.is_adverb(token.key))
    and phrase[0].key is not "place" | "position" | "turn" | "order" | "pairs" | "sequence"
    and phrase[phrase.size - 1].key is not "bench" | "workbench"
}

fn is_holder(word: Str) -> Bool {
  noun = word.cut_last('-').1 else word
  noun.trim_suffix("s") is "vice" | "vise" | "tray" | "pallet" | "jig" | "stand" | "bag"
}

// "The stand pipe" isn't a holder, and nor is a listed part.
fn names_holder(catalog: Catalog, place: [Token]) -> Bool {
  var at: Size = 0
  while at < place.size {
    if catalog.name_at(place[at..]) is some((meaning, size)) and meaning.is_part() {
      at += size
      continue
    }

    next = key_at(place, at + 1)
    is_last_noun = place[0].key is "a" | "an"
      or next.size <= 1
      or next.ends_with("ed")
      or next is "holding" | "containing"
      or next is "jaws" | "ready" | "overnight" | "nearby" | "face" | "upside" | "you"
      or not phrases.could_be_in_name(next)
    if is_holder(place[at].key) and is_last_noun { return true }
    at += 1
  }

  false
}
