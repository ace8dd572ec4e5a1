// Finds where the commands in a sentence start, and reads their verbs and particles.
import ./particles { Particle }
import ./parts { Catalog }
import ./phrases { Object }
import ./pouring
import ./verbs { Verb }
import ./words { Token, key_at }

pub fn starts_clause(tokens: [Token], at: Size) -> Bool {
  previous = tokens.get(at - 1) else return true
  not previous.is_word
    or previous.key is "and" | "or" | "but" | "then" | "now" | "first" | "next" | "always" | "also"
    or phrases.is_adverb(previous.key)
}

// Whether this word ends what's said of an object, of a part or a fluid alike.
// `joining.ends_clause` and `pouring.item_end` each add a few more.
pub fn is_break(tokens: [Token], at: Size) -> Bool {
  match key_at(tokens, at) {
    ";" | "." | "or" | "but" | "then" | "followed" | "so" | "not" | "never" | "without" => true
    "if" | "when" | "before" | "after" | "while" => true
    "as" => key_at(tokens, at + 1) == "well"
    else => false
  }
}

// "Drain" and the like are only known where there's a fluid.
pub fn is_known_verb(catalog: Catalog, word: Str) -> Bool {
  verbs.plain_meaning(word) is not none
    or (not catalog.fluids.is_empty() and verbs.fluid_meaning(word) is not none)
}

// Tells a verb that gives an order from the same word in "the fit" or "before you remove it".
pub fn is_command(catalog: Catalog, tokens: [Token], at: Size) -> Bool {
  if verbs.plain_meaning(tokens[at].key) is none and not is_binning(tokens, at) { return false }
  if is_listed_noun(tokens, at) or is_quality(catalog, tokens, at) { return false }
  not is_container(catalog, tokens, at) and is_placed_as_command(catalog, tokens, at)
}

pub fn is_placed_as_command(catalog: Catalog, tokens: [Token], at: Size) -> Bool {
  if starts_clause(tokens, at) { return true }
  match tokens[at - 1].key {
    // "To remove the cover, ..." only says what the sentence is for.
    "to" => {
      (_, end) = read_command(tokens, at, tokens[at].key)
      at > 1 and (phrases.starts_object(catalog, tokens, end) or has_particle(tokens, at))
    }
    "the" | "a" | "an" | "new" | "old" | "you" | "will" | "can" => false
    "they" | "we" | "you'll" | "we'll" => false
    else => catalog.name_at(tokens[at..]) is none and has_own_object(catalog, tokens, at)
  }
}

// Whether the bin shows that an unknown word is a verb, as in "if worn drop it in the bin" and
// "remove it and toss in the bin".
fn is_binning(tokens: [Token], at: Size) -> Bool {
  if tokens[at].key == "drop" { return tokens[at..].any(token => token.key == "bin") }

  // "The" is no verb, and ruling it out early saves a search for each item of a list.
  key_at(tokens, at - 1) is "and" | "then"
    and tokens[at].key != "the"
    and particles.after(tokens, at + 1) == :in_the_bin
    and tokens[at].is_word
    and phrases.could_be_verb(tokens[at].key)
}

// Whether this "bin" is a noun, as in "a tray or bin" and "rack A, bin 4".
fn is_container(catalog: Catalog, tokens: [Token], at: Size) -> Bool {
  if tokens[at].key != "bin" { return false }
  name_start = phrases.after_modifiers(catalog, tokens, at + 1)
  if phrases.starts_object(catalog, tokens, name_start) { return false }
  not starts_clause(tokens, at)
    or key_at(tokens, at - 1) == "or"
    or key_at(tokens, at + 1).to_int() is not none
}

// Whether an object follows this verb, as in "using a puller remove both bearings". It takes more
// to show that of a word that's a noun too, since "press fit bearings" isn't a command.
fn has_own_object(catalog: Catalog, tokens: [Token], at: Size) -> Bool {
  word = tokens[at].key
  is_taken_out = has_particle(tokens, at) and particles.is_outward(key_at(tokens, at + 1))
  start = if is_taken_out { at + 2 } else { at + 1 }
  if key_at(tokens, start) is "the" | "a" | "all" { return true }
  if may_have_subject(tokens, at) { return false }
  if key_at(tokens, start) is "it" | "them" { return true }
  if is_taken_out or not verbs.is_also_noun(word) {
    return phrases.starts_object(catalog, tokens, start)
  }

  if key_at(tokens, start) == "of" { return false }
  name_start = phrases.after_modifiers(catalog, tokens, start)
  some((meaning, size)) = catalog.name_at(tokens[name_start..]) else return false

  // The number in "a tight fit 6205 bearing" isn't a count.
  is_label = key_at(tokens, name_start - 1).to_int() is some(number) and number != 1
  if not meaning.is_part() or (meaning is :singular(_) and is_label) { return false }
  name_start > start or verbs.takes_particle(word, key_at(tokens, name_start + size))
}

// As in "most mechanics replace it", but not "using pliers remove it".
pub fn may_have_subject(tokens: [Token], verb_at: Size) -> Bool {
  (first, previous) = (tokens[0].key, tokens[verb_at - 1].key)
  has_opening_phrase =
    first.ends_with("ing") or first is "with" | "if" | "when" | "after" | "before" | "once"
  previous is "may" | "might" or (previous.ends_with("s") and not has_opening_phrase)
}

// Whether a command starts here with no comma before it, as in "holding it steady remove the key".
// The "fit" in "check the bearing fit all round" isn't one.
pub fn runs_on(catalog: Catalog, tokens: [Token], at: Size) -> Bool {
  is_command(catalog, tokens, at)
    and (key_at(tokens, at + 1) == "the" or phrases.starts_object(catalog, tokens, at + 2))
}

fn is_modal(word: Str) -> Bool {
  word is "will" | "would" | "can" | "could" | "may" | "might" | "must" | "should"
}

// Whether this word shows that a bare name before it is a verb, as in "seal the hole".
pub fn shows_verb(word: Str) -> Bool { word is "the" | "it" | "them" | "its" | "any" }

// Whether a name of `size` words is the subject or the verb of a new clause, as in "and the gear
// will turn" or "and seal the hole".
pub fn opens_with_name(catalog: Catalog, tokens: [Token], at: Size, size: Size) -> Bool {
  next = key_at(tokens, at + size)
  if is_modal(next) {
    // "Check the key and the gear can turn" is about both.
    if tokens[..at].any(token => verbs.is_observing(token.key)) { return false }
    return starts_clause(tokens, if key_at(tokens, at - 1) == "the" { at - 1 } else { at })
  }

  if size > 1 or not starts_clause(tokens, at) { return false }

  // Where a command could start, "both" shows a verb too, as in "and seal both holes".
  is_verb = verbs.plain_meaning(tokens[at].key) is not none
  shows_verb(next) or next == "both" or (is_verb and phrases.starts_object(catalog, tokens, at + 1))
}

const statement_openers: Set<Text> = Set.of([
  "across", "afterward", "although", "are", "around", "assuming", "beside", "between", "beyond",
  "despite", "during", "except", "given", "hence", "here", "however", "later", "lest", "like",
  "maybe", "meanwhile", "near", "next", "often", "opposite", "outside", "past", "provided",
  "therefore", "though", "toward", "underneath", "unlike", "via", "were", "whenever", "whether",
  "whilst", "within",
])

pub fn is_statement_opener(word: Str) -> Bool { statement_openers.has(word) or is_modal(word) }

// Whether an unknown word opens a statement and not a command, as in "sometimes the seal leaks",
// "wear on the key is normal" and "removing the cover exposes the seal".
pub fn opens_statement(catalog: Catalog, tokens: [Token], at: Size) -> Bool {
  (word, next) = (tokens[at].key, key_at(tokens, at + 1))
  if is_statement_opener(word) or next == "of" { return true }
  if word.ends_with("s") and not word.ends_with("ss") { return true }
  if next is "in" | "on" {
    return kinds_of_dirt.has(word) or word is "wear" | "play" | "damage" | "corrosion" | "pitting"
  }

  verbs.is_ing_form(word)
    and key_at(tokens, at - 1) is "" | ";" | ":"
    and not has_command_after(catalog, tokens, at)
}

fn has_command_after(catalog: Catalog, tokens: [Token], start: Size) -> Bool {
  for at in start + 1..tokens.size {
    if is_command(catalog, tokens, at) { return true }
  }

  false
}

// Whether a command of any kind starts here, even one that names no part, as in "start by …" and
// "let the oil run out".
pub fn gives_order(catalog: Catalog, tokens: [Token], at: Size) -> Bool {
  (word, next) = (tokens[at].key, key_at(tokens, at + 1))
  opens_prohibition =
    next == "not" or (next is "care" | "careful" and key_at(tokens, at + 2) == "not")
  if opens_prohibition { return false }
  is_known = is_command(catalog, tokens, at) or not pouring.read(catalog, tokens, at, []).is_empty()
  if not is_known and not (starts_clause(tokens, at) and could_be_imperative(catalog, tokens, at)) {
    return false
  }

  if phrases.is_determiner(next) or verbs.is_observing(word) or next == "sure" { return true }
  if has_verb_ahead(tokens, at) { return false }

  // Otherwise it may be a name, as in "oil runs out" and "… the screws, lid and cover".
  if catalog.name_at(tokens[at..]) is not none {
    return is_known and phrases.starts_object(catalog, tokens, at + 1)
  }

  may_be_listed = next is "," | ":"
    or key_at(tokens, at - 1) is "and" | "or"
    or phrases.is_determiner(tokens[0].key)
  is_known or not may_be_listed
}

pub fn could_be_imperative(catalog: Catalog, tokens: [Token], at: Size) -> Bool {
  word = tokens[at].key
  is_participle = (word.ends_with("ed") and not word.ends_with("eed")) or verbs.is_ing_form(word)
  tokens[at].is_word
    and (phrases.could_be_verb(word) or word is "keep" | "leave" | "note")
    and word is not "it" | "they" | "you" | "we" | "i" | "these" | "those" | "there" | "is"
    and not word.has('\'')
    and not is_participle
    and not opens_statement(catalog, tokens, at)
}

// Whether a verb such as "is" follows in the same clause, as in "easy access is gained".
fn has_verb_ahead(tokens: [Token], start: Size) -> Bool {
  for token in tokens[start + 1..] {
    word = token.key
    if is_modal(word) or word is "is" | "are" | "was" | "were" | "has" | "have" { return true }
    if word is "starts" | "begins" | "comes" | "gets" | "becomes" { return true }
    is_new_clause =
      word is "by" | "after" | "if" | "when" | "until" | "that" | "which" | "so" | "while"
    if is_new_clause or not token.is_word { break }
  }

  false
}

const kinds_of_dirt: List<Text> = [
  "debris", "dirt", "dust", "grease", "grit", "oil", "paint", "residue", "rust", "sealant", "water",
]

// Whether a word that could be a verb only ends a list, as in "use a hammer and drift" or "wipe the
// dirt and grease off the cover".
pub fn is_listed_noun(tokens: [Token], at: Size) -> Bool {
  if key_at(tokens, at - 1) is not "and" | "or" { return false }
  (word, next) = (key_at(tokens, at), key_at(tokens, at + 1))
  if word is "drift" | "lever" { return next is "," | "." | ";" | "" }
  kinds_of_dirt.has(word)
    and particles.is_outward(next)
    and tokens[..at].any(token => verbs.is_cleaning(token.key) or token.key is "scrape" | "keep")
}

// Whether this is the noun in "check it for wear and fit", or "check the size and fit of the key".
fn is_quality(catalog: Catalog, tokens: [Token], at: Size) -> Bool {
  if tokens[at].key != "fit" { return false }
  if is_in_list_before_of(tokens, at) { return true }

  // In "for wear, fit and tighten it", two verbs share an object.
  is_shared = key_at(tokens, at + 1) == "and"
    and (key_at(tokens, at - 1) == "," or key_at(tokens, at + 2) == "tighten")
    and key_at(tokens, at + 3) is "it" | "them" | "the"
  is_bare = phrases.phrase_end(tokens, at + 1) == at + 1
    and not phrases.starts_object(catalog, tokens, at + 1)
  is_bare and not is_shared and is_in_list_after_for(tokens, at)
}

fn is_in_list_before_of(tokens: [Token], word_at: Size) -> Bool {
  var at = word_at
  while key_at(tokens, at + 1) is "," | "and" | "or" {
    at += if key_at(tokens, at + 2) is "and" | "or" { 3 } else { 2 }
  }

  key_at(tokens, at + 1) == "of" and tokens[at].key is not "dispose" | "one" | "both" | "all"
}

// Whether only nouns come between a "for" and this word. "For ten minutes" starts no list.
fn is_in_list_after_for(tokens: [Token], word_at: Size) -> Bool {
  for at in reverse 0..word_at {
    (word, next) = (tokens[at].key, key_at(tokens, at + 1))
    if word == "for" { return true }
    if word is ";" | "then" | "but" | "if" { return false }
    is_time = word.trim_suffix("s") is "second" | "minute" | "min" | "hour"
    if is_time and key_at(tokens, at - 2) != "after" { return false }
    is_verb = word is "clean" | "wipe"
      or (verbs.plain_meaning(word) is not none and not verbs.is_also_noun(word))
      or (phrases.could_be_verb(word)
        and not word.ends_with("ing")
        and next is "it" | "them" | "the")
    if is_verb and tokens[at].is_word and starts_clause(tokens, at) { return false }
  }

  false
}

// Whether a verb that's here, known or not, has something after it to act on.
pub fn opens_command(catalog: Catalog, tokens: [Token], at: Size) -> Bool {
  verb = tokens.get(at) else return false
  if not verb.is_word or not phrases.could_be_verb(verb.key) { return false }
  (commands, end) = read_commands(catalog, tokens, at)
  names_part = catalog.name_at(tokens[end..]) is some((:singular(_) | :plural(_), _))
  verbs.is_applying(verb.key)
    or phrases.is_determiner(key_at(tokens, end))
    or commands.any(command => verbs.meaning(command.word, command.particle) != :work_on)
    or (names_part and is_command(catalog, tokens, at) and catalog.name_at(tokens[at..]) is none)
    or not pouring.read(catalog, tokens, at, []).is_empty()
}

fn has_particle(tokens: [Token], at: Size) -> Bool {
  verbs.takes_particle(tokens[at].key, key_at(tokens, at + 1))
}

// A verb as it's written, with the particle that came before its object, if any.
pub data Command { word: Text, particle: Particle?, start: Size }

// Some verbs and their first objects, which end at token `end`. Those have no start if they were
// left out, as in "remove the seal and discard".
pub data Clause { commands: List<Command>, objects: List<Object>, objects_start: Size?, end: Size }

// Returns what each verb means, with the word that it was written as.
pub fn meanings_of(commands: [Command], particle_after_objects: Particle?) -> List<(Verb, Text)> {
  var meanings = commands.map(command => {
    (verbs.meaning(command.word, command.particle else particle_after_objects), copy command.word)
  })

  // "Loosen and pull the plug out" leaves no doubt, and "cut and peel it off" takes it off once.
  if meanings.any(((verb, _)) => verb.takes_away()) {
    meanings.retain(((verb, _)) => verb != :unclear)
  }

  meanings.dedup_by(((verb, _)) => verb)
  meanings
}

pub fn moves_parts(commands: [Command], particle: Particle?) -> Bool {
  meanings_of(commands, particle).any(((verb, _)) => verb.moves_parts())
}

pub fn is_plain_work(commands: [Command], particle: Particle?) -> Bool {
  meanings_of(commands, particle).all(((verb, _)) => verb == :work_on)
}

// The particle in "check the seal is out" goes with the extra words, and not with the verb.
pub fn particle_for(
  tokens: [Token],
  commands: [Command],
  objects: [Object],
  end: Size,
) -> Particle? {
  has_extra_words =
    objects.last() is some(:longer_name(target, _)) and tokens[end - 1].end > target.end
  if has_extra_words and commands.any(command => verbs.is_observing(command.word)) { return none }
  particles.after(tokens, end)
}

// Skips the words that say how something is done, such as "gently and evenly" or "all the way".
pub fn after_manner(tokens: [Token], start: Size) -> Size {
  var at = start
  loop {
    (word, next) = (key_at(tokens, at), key_at(tokens, at + 1))
    if phrases.is_adverb(word) or word is "straight" | "well" {
      at += 1
    } else if word is "and" | "but" and at > start and phrases.is_adverb(next) {
      if verbs.plain_meaning(key_at(tokens, at + 2)) is not none { return at }
      at += 2
    } else if word == "all" and next == "the" and key_at(tokens, at + 2) == "way" {
      at += 3
    } else {
      return at
    }
  }
}

pub fn read_commands(catalog: Catalog, tokens: [Token], start: Size) -> (List<Command>, Size) {
  var commands = List<Command>(), at = start
  loop {
    (command, end) = read_command(tokens, at, tokens[at].key)
    commands.push(command)
    at = end
    while phrases.is_adverb(key_at(tokens, at)) { at += 1 }

    next = phrases.after_separator(tokens, at) else break
    if verbs.plain_meaning(key_at(tokens, next)) is none { break }
    if is_quality(catalog, tokens, next) { break }

    // "Switch off and check the plug" and "Guard off, check the plug" say nothing of taking it off.
    ends_list = tokens[next - 1].key == "," and phrases.after_separator(tokens, next + 1) is none
    stands_alone = ends_list or command.word is "switch" | "shut" | "power"
    if stands_alone and verbs.meaning(command.word, command.particle) == :unclear { break }
    at = next
  }

  (commands, at)
}

// Reads one verb, whose plain form is `word`, and the small words between it and its object.
pub fn read_command(tokens: [Token], start: Size, word: Str) -> (Command, Size) {
  var at = start + 1
  while key_at(tokens, at) is "up" | "down" { at += 1 }

  // "Tap gently in a new seal" names its part next, but "… and tap gently in the bore" doesn't.
  manner_end = after_manner(tokens, at)
  if key_at(tokens, manner_end) is "in" | "on" | "back" {
    if key_at(tokens, start - 1) is not "and" | "then" | "," { at = manner_end }
  }

  // A verb that moves a part may have a place here, as in "remove it and discard in the bin".
  is_work = not verbs.meaning(word, none).moves_parts()
  if is_work and not verbs.takes_particle(word, key_at(tokens, at)) {
    if key_at(tokens, at) is "over" | "back" | "aside" { at += 1 }
  }

  next = key_at(tokens, at)
  is_particle = match next {
    "in" | "into" if particles.is_scrap_bin(tokens, at + 1) => false
    _ if verbs.takes_particle(word, next) => true
    // "Out of the bearings" names a place too, and so does "check for wear and play in them".
    "off" | "out" | "away" => is_work and key_at(tokens, at + 1) != "of"
    // Neither "stand clear of it" nor "apply clear grease" has a particle.
    "free" | "clear" =>
      is_work and key_at(tokens, at + 1) != "of" and phrases.is_determiner(key_at(tokens, at + 1))
    "in" | "on" => is_work and key_at(tokens, start - 1) is not "and" | "or"
    else => false
  }

  if not is_particle { return (Command { word, particle: none, start }, at) }
  (Command { word, particle: particles.of(next), start }, at + 1)
}
