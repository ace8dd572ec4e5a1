// The small words that change what a verb means, such as the "off" in "lift the cover off".
import ./clauses
import ./phrases
import ./words { Token, key_at }

pub type Particle =
  | outward  // off, out or away
  | freeing  // free or clear, which leave it unclear whether a part comes off
  | from
  | inward  // in, into or onto
  | on
  | back
  | back_inward  // "Put it back on" isn't "put it on".
  | in_the_bin   // However that's worded.
  | aimless      // up, down or over, which only show that the word before them is a verb

// Returns none if the word isn't a particle.
pub fn of(word: Str) -> Particle? {
  match word {
    "from" => :from
    "on" => :on
    "back" => :back
    "up" | "down" | "over" => :aimless
    _ if is_freeing(word) => :freeing
    _ if is_outward(word) => :outward
    _ if is_inward(word) => :inward
    else => none
  }
}

pub fn is_outward(word: Str) -> Bool { word is "off" | "out" | "away" or is_freeing(word) }

pub fn is_inward(word: Str) -> Bool { word is "in" | "into" | "on" | "onto" }

pub fn is_freeing(word: Str) -> Bool { word is "free" | "clear" }

// Whether this is the particle of a word that `is_outward`.
pub fn leads_off(particle: Particle?) -> Bool { particle is some(:outward | :freeing) }

// Finds the particle that follows an object, as in "lift the cover gently up and off".
pub fn after(tokens: [Token], start: Size) -> Particle? {
  first = clauses.after_manner(tokens, start)
  var at = first, is_back = false
  loop {
    word = key_at(tokens, at)
    if word is "in" | "into" and is_scrap_bin(tokens, at + 1) { return :in_the_bin }
    if is_inward(word) and is_off_machine(tokens, at + 1) { return none }
    if phrases.is_in_order_to(tokens, at) {
      return if is_back { :back } else { none }
    }

    if is_back and is_inward(word) { return :back_inward }

    // "In" and "on" only count if they're first, since "screw them down in turn" fits nothing.
    if is_outward(word) or word is "from" | "into" | "onto" { return of(word) }
    is_back = is_back or word == "back"
    is_skipped = word is "up" | "down" | "back" | "clean"
      or (word == "and" and at > start and is_second_particle(tokens, at + 1))
    if not is_skipped { return of(key_at(tokens, first)) }
    at = clauses.after_manner(tokens, at + 1)
  }
}

// Whether this place is "the bin" or "the scrap bin", and not "the parts bin" or "bin 4".
pub fn is_scrap_bin(tokens: [Token], start: Size) -> Bool {
  var at = start
  if key_at(tokens, at) == "the" { at += 1 }
  if key_at(tokens, at) == "scrap" { at += 1 }
  if key_at(tokens, at) != "bin" { return false }
  if tokens[start].key != "the" { return phrases.phrase_end(tokens, at) == at + 1 }
  key_at(tokens, at + 1) is not "marked" | "labeled" | "labelled" | "of"
}

// Whether this place is the bench or a bin, where nothing is fitted.
fn is_off_machine(tokens: [Token], start: Size) -> Bool {
  if not phrases.is_determiner(key_at(tokens, start)) { return false }
  end = phrases.phrase_end(tokens, start + 1)
  tokens[end - 1].key is "bench" | "workbench" | "bin"
}

// The "clear" in "lift it up and clear" is one, but not that in "and clear the bench".
fn is_second_particle(tokens: [Token], at: Size) -> Bool {
  word = key_at(tokens, at)
  if not is_freeing(word) { return is_outward(word) }
  next = tokens.get(at + 1) else return true
  not next.is_word or next.key is "of" | "from" | "with"
}
