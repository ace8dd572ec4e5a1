// Finds how far a "not" reaches, since nothing within that is a command.
import ./clauses
import ./parts { Catalog }
import ./phrases
import ./verbs
import ./words { Token, key_at }

// The tokens that are denied, from the word that denies them.
pub data Prohibition { start: Size, end: Size }

// Returns none if the word at `at` denies nothing.
pub fn read(catalog: Catalog, tokens: [Token], at: Size) -> Prohibition? {
  Prohibition { start: at, end: try end_of(catalog, tokens, at) }
}

// A part that's named after "taking care not to" or "… to avoid" is only a bystander.
pub fn Prohibition.names_bystander(self, tokens: [Token]) -> Bool {
  key_at(tokens, @start + 1) == "to"
    or (tokens[@start].key == "avoid"
      and key_at(tokens, @start - 1) == "to"
      and not spares_work(tokens, @start))
}

// What follows "avoid damage by" is to be done.
pub fn Prohibition.gives_order(self, tokens: [Token]) -> Bool {
  tokens[@start].key == "avoid" and key_at(tokens, @end) == "by"
}

fn end_of(catalog: Catalog, tokens: [Token], at: Size) -> Size? {
  is_warning = opens_warning(catalog, tokens, at)
  if not is_warning and not denies_verb(catalog, tokens, at) { return none }

  var limit = at + 1
  while limit < tokens.size and not ends_warning(catalog, tokens, limit) { limit += 1 }
  if spares_work(tokens, at) and tokens[at..limit].all(token => not is_pause(token.key)) {
    return end_of_condition(catalog, tokens, at, limit)
  }

  if tokens[at].key == "avoid" { return end_of_avoiding(catalog, tokens[..limit], at) }
  if is_warning and not is_after_if_you(tokens, at) {
    return end_of_warning(catalog, tokens[..limit], at)
  }

  end_of_condition(catalog, tokens, at, limit)
}

// A condition, such as "if it does not turn,", has no lists, and its comma may be left out.
fn end_of_condition(catalog: Catalog, tokens: [Token], opening: Size, limit: Size) -> Size {
  for end in opening + 2..limit {
    is_run_on = tokens[end - 1].key != "to"
      and not clauses.starts_clause(tokens, end)
      and clauses.is_command(catalog, tokens, end)
    if is_run_on or not tokens[end].is_word { return end }
  }

  limit
}

// Whether this "avoid" is in "to avoid having to", and only says what another command is for.
fn spares_work(tokens: [Token], at: Size) -> Bool {
  at > 0
    and tokens[at].key == "avoid"
    and words.phrase_key(tokens[at - 1..].first_items(4)) == "to avoid having to"
    and not is_urging(key_at(tokens, at - 2))
}

// As in "take care to avoid".
pub fn is_urging(word: Str) -> Bool {
  word is "care" | "careful" | "try" | "sure" | "remember" | "best" | "important"
}

// As in "does not turn" or "never fully remove".
fn denies_verb(catalog: Catalog, tokens: [Token], at: Size) -> Bool {
  if key_at(tokens, at) is not "not" | "never" | "neither" { return false }
  next = key_at(tokens, at + 1)
  verb = if phrases.is_adverb(next) { key_at(tokens, at + 2) } else { next }
  clauses.is_known_verb(catalog, verb)
}

// Whether this word tells the mechanic not to do something, whatever the verb.
fn opens_warning(catalog: Catalog, tokens: [Token], at: Size) -> Bool {
  (previous, next) = (key_at(tokens, at - 1), key_at(tokens, at + 1))
  if next is "forget" | "fail" | "omit" | "neglect" | "hesitate" { return false }
  match key_at(tokens, at) {
    "not" if previous == "do" => not is_about_things(tokens[..at - 1])
    "not" if previous is "will" | "would" =>
      key_at(tokens, at - 2) == "you" and next is "need" | "have"
    "not" => previous is "must" | "should" | "need" or next is "to" | "necessary"
    "never" => clauses.starts_clause(tokens, at)
      or previous is "must" | "should"
      or next == "to"
      or denies_verb(catalog, tokens, at)
    // "To avoid damage" and "that will avoid damage" aren't commands.
    "avoid" if previous == "to" => is_urging(key_at(tokens, at - 2)) or spares_work(tokens, at)
    "avoid" => previous is not "not" | "you" | "will" | "would" | "can" | "may" | "help" | "helps"
    "neither" => denies_verb(catalog, tokens, at)
    "no" => next is "need" | "account" | "circumstances"
    else => false
  }
}

// Whether these words end as "if the bearings" does, so that a "do not" after them isn't an order.
fn is_about_things(before: [Token]) -> Bool {
  subject = before.last()?.key else return false
  if subject != "they" and not subject.ends_with("s") { return false }
  opening = before.find_last_where(token => {
    not token.is_word or token.key is "if" | "when" | "unless" | "until" | "that" | "sure"
  })

  opening is some(at) and before[at].is_word and not key_at(before, at + 1).ends_with("ing")
}

fn is_after_if_you(tokens: [Token], at: Size) -> Bool {
  subject = if key_at(tokens, at - 1) == "you" { at - 1 } else { at - 2 }
  key_at(tokens, subject) == "you" and key_at(tokens, subject - 1) is "if" | "when" | "unless"
}

fn ends_warning(catalog: Catalog, tokens: [Token], at: Size) -> Bool {
  tokens[at].key is ";" | "then" | "but"
    or (tokens[at].key == "so" and clauses.is_known_verb(catalog, key_at(tokens, at + 1)))
    or opens_warning(catalog, tokens, at)
}

fn is_pause(word: Str) -> Bool { word is "," | ":" | "-" | "–" | "—" }

// A warning covers its lists. It ends at the first command that follows a pause and isn't in one of
// them, as in "do not reuse the seal, fit a new one", or else with `tokens`.
fn end_of_warning(catalog: Catalog, tokens: [Token], opening: Size) -> Size {
  start = if tokens[opening].key == "no" { opening + 2 } else { opening + 1 }
  lists_end = max(end_of_verbs(catalog, tokens, start), last_alternative(catalog, tokens, start))
  var has_paused = false
  for at in lists_end..tokens.size {
    if has_paused and is_new_command(catalog, tokens, at) { return at }
    has_paused = has_paused or is_pause(tokens[at].key)
  }

  tokens.size
}

// "Avoid" can only govern a plain verb after "to", and is then like "do not use … to". So until
// there, any command ends it, as in "avoid damage and remove the seal". So does "by using …".
fn end_of_avoiding(catalog: Catalog, tokens: [Token], opening: Size) -> Size {
  for at in opening + 2..tokens.size {
    (previous, word, next) = (tokens[at - 1].key, tokens[at].key, key_at(tokens, at + 1))
    if clauses.starts_clause(tokens, at) and is_new_command(catalog, tokens, at) { return at }
    if word == "by" and next.ends_with("ing") { return at }
    is_infinitive = word == "to"
      and previous is not "damage" | "harm" | "injury"
      and (verbs.plain_meaning(next) is not none
        or not phrases.starts_object(catalog, tokens, at + 1))
    if is_infinitive { return end_of_warning(catalog, tokens, at) }
  }

  tokens.size
}

fn is_new_command(catalog: Catalog, tokens: [Token], at: Size) -> Bool {
  word = tokens[at].key
  key_at(tokens, at - 1) is not "to" | "not"
    and word is not "even" | "except"
    and not word.ends_with("ing")
    and (clauses.starts_clause(tokens, at) or clauses.is_command(catalog, tokens, at))
    and clauses.opens_command(catalog, tokens, at)
}

// Skips the commas in "do not, for any reason, remove" and "do not remove, clean and refit".
fn end_of_verbs(catalog: Catalog, tokens: [Token], start: Size) -> Size {
  // In "taking care not to slip, remove and discard it", the verbs after the comma are commands.
  if key_at(tokens, start) == "to" and key_at(tokens, start - 3).ends_with("ing") { return start }

  var first = start
  if is_pause(key_at(tokens, start)) {
    first += 1
    is_remark =
      key_at(tokens, first) != "ever" and not clauses.opens_command(catalog, tokens, first)
    if is_remark and tokens[first..].find_where(token => token.key == ",") is some(size) {
      first += size + 1
    }
  }

  for at in first..tokens.size {
    word = tokens[at].key
    is_third = word == "," and key_at(tokens, at - 2) == "," and at - 2 > first
    if is_third { return at + 1 }
    if word == "and" and tokens[at - 1].is_word { return at }
    if verbs.plain_meaning(word) is none and phrases.starts_object(catalog, tokens, at) { break }
  }

  first
}

// Finds the last "or" that has a verb after it, as in "do not bend the seal, heat it or remove it".
fn last_alternative(catalog: Catalog, tokens: [Token], start: Size) -> Size {
  // In "taking care not to …, loosen or remove it", what follows the last comma is the command. So
  // it is after "to avoid having to …".
  var end = tokens.size
  is_opening_phrase = tokens[..start].all(token => token.is_word)
    and tokens.first_items(2).any(token => token.key.ends_with("ing"))
    and key_at(tokens, start) == "to"
  is_opening_purpose =
    words.phrase_key(tokens[..start]).trim_prefix("in order ") == "to avoid having to"
  if is_opening_phrase or is_opening_purpose {
    end = tokens[..end - 1].find_last_where(token => token.key == ",") else end
  }

  var found = start
  for at in start + 1..end {
    word = tokens[at].key
    if is_pause(word) and (word != "," or key_at(tokens, at + 1) == "and") { break }
    if word is not "or" | "nor" | "and/or" { continue }

    verb = if phrases.is_adverb(key_at(tokens, at + 1)) { at + 2 } else { at + 1 }
    is_before_name = verb < tokens.size
      and phrases.could_be_verb(tokens[verb].key)
      and catalog.name_at(tokens[verb..]) is none
      and phrases.starts_object(catalog, tokens, verb + 1)
    if is_before_name or clauses.opens_command(catalog, tokens, verb) { found = at }
  }

  found
}
