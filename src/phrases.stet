// Reads a phrase that names parts, such as "the four cover screws and the old seal".
import ./ages { Pick }
import ./clauses
import ./particles
import ./parts { Catalog, Count }
import ./verbs { Verb }
import ./words { Token }

// Some pieces of one part. With no count, it's all those that the verb could apply to. The range
// is that of the words that name it. A joined part was named after "with".
pub data Target {
  part: Size,
  count: Count?,
  age: Age,
  start: Size,
  end: Size,
  is_joined: Bool = false,
  // It has no "the", number or "new" of its own.
  is_bare: Bool = false,
  // It's "the new" one, which may have been tried in place, and not just "a new" one.
  is_definite: Bool = false,
  // It's replaced "with the new" one.
  has_definite_successor: Bool = false,
  // Which pieces are meant, if the words say.
  pick: Pick? = none,
  // It came before "then" in a list, so only "them" brings it back.
  is_earlier: Bool = false,
  // What last moved these very pieces, for a later "it" or "them".
  moved_by: Verb? = none,
}

// The key in "new bearings and key" is `maybe_new`.
pub type Age = unstated | new | maybe_new | used

pub fn Target.is_the_new(self) -> Bool { @age == :new and @is_definite }

pub type Object =
  | part(Target)
  | longer_name(Target, Text)  // It has other words too, as "seal lip" and "oil seal" do.
  | fluid(Size, Age)
  | untracked(Age)
  | unknown(Text)  // Words that stand where a part's name should.
  | skipped(Size)  // A pronoun has passed over this part, which it might have meant.

pub fn Object.target(self) -> Target? {
  (:part(target) | :longer_name(target, _)) = self else return none
  target
}

pub fn Object.is_joined(self) -> Bool { @target()?.is_joined else false }

pub fn Object.is_earlier(self) -> Bool { @target()?.is_earlier else false }

pub fn Object.forget_new(edit self) {
  if edit self is :part(target) and target.age != :used { target.age = :unstated }
}

pub fn Object.is_new(self) -> Bool {
  self is :fluid(_, :new) | :untracked(:new) or @target()?.age == :new
}

pub fn Object.note_after_new(edit self) {
  if edit self is :part(target) and target.is_bare { target.age = :maybe_new }
}

// Whether the pieces are already where this verb would put them.
pub fn Object.is_done_by(self, verb: Verb) -> Bool {
  self is :part(target) and target.moved_by is some(earlier) and verbs.repeats(verb, earlier)
}

pub fn Object.note_move(edit self, verb: Verb) {
  if @is_done_by(verb) or not verb.moves_parts() { return }
  if edit self is :part(target) { (target.moved_by, target.pick) = (verb, :latest) }
}

const small_numbers: List<Text> = [
  "one", "two", "three", "four", "five", "six", "seven", "eight", "nine", "ten", "eleven", "twelve",
  "thirteen", "fourteen", "fifteen", "sixteen", "seventeen", "eighteen", "nineteen",
]

const tens: List<Text> = [
  "twenty", "thirty", "forty", "fifty", "sixty", "seventy", "eighty", "ninety",
]

// Writes a count as a manual would.
pub fn spell(count: Int) -> Text {
  if 1 <= count <= 12 { small_numbers[count - 1] } else { "{count}" }
}

pub fn count_of(word: Str) -> Count? {
  if word is "a" | "an" { return 1 }
  if word == "both" { return 2 }
  if word.parse_digits(10) is some(number) { return Count.of(number) }
  if small_numbers.find_where(name => name == word) is some(index) { return index + 1 }

  (first, rest) = word.cut('-')
  whole_tens = ((try tens.find_where(name => name == first)) + 2) * 10
  units = rest else return whole_tens
  whole_tens + (try small_numbers[..9].find_where(name => name == units)) + 1
}

// The words that may come before a name.
type Modifier = number(Count) | age(Age) | every_piece | filler

fn modifier_of(word: Str) -> Modifier? {
  match word {
    "new" | "fresh" | "replacement" => :age(:new)
    "old" | "used" | "worn" | "original" => :age(:used)
    "each" | "every" => :every_piece
    "the" | "all" | "any" | "of" | "its" | "their" | "remaining" | "other" | "last" => :filler
    else => :number(try count_of(word))
  }
}

pub fn is_modifier(word: Str) -> Bool { modifier_of(word) is not none }

pub fn means_new(word: Str) -> Bool { modifier_of(word) is some(:age(:new)) }

// Skips words such as "two of the old", up to a name.
pub fn after_modifiers(catalog: Catalog, tokens: [Token], start: Size) -> Size {
  var at = start
  while modifier_of(words.key_at(tokens, at)) is not none {
    if catalog.name_at(tokens[at..]) is not none { break }
    at += 1
  }

  at
}

// Whether the words here count pieces without naming them, as "two" and "the top one" do.
pub fn is_bare_count(tokens: [Token], at: Size) -> Bool {
  first = words.key_at(tokens, at)
  (first is not "a" | "an" and count_of(first) is not none)
    or tokens[at..phrase_end(tokens, at)].any(token => token.key is "one" | "ones" | "those")
}

pub fn is_adverb(word: Str) -> Bool {
  word.ends_with("ly") and not word.ends_with("assembly") and not verbs.is_applying(word)
}

pub fn is_negation(word: Str) -> Bool { word is "not" | "never" }

pub fn is_pronoun(word: Str) -> Bool { word is "it" | "them" | "one" | "ones" }

const linking_words: Set<Text> = Set.of([
  "after", "again", "against", "all", "along", "and", "as", "aside", "at", "away", "back", "before",
  "but", "by", "first", "followed", "for", "from", "if", "in", "into", "now", "off", "on", "onto",
  "or", "out", "over", "so", "that", "then", "through", "to", "together", "under", "until", "using",
  "when", "which", "while", "with", "without",
])

// These may trail a name, as in "wipe the seal clean", or be part of one, as in "cover down pipe".
fn is_trailing(word: Str) -> Bool {
  word is "up" | "down" | "straight" | "well" | "clean" | "dry"
    or word is "complete" | "still" | "attached" | "fitted" | "removed"
    or particles.is_freeing(word)
}

// A part only moves if the phrase ends with its name. So "the cover plate" never moves the cover.
pub fn is_phrase_end(tokens: [Token], at: Size) -> Bool {
  var next = at
  while is_trailing(words.key_at(tokens, next)) { next += 1 }
  token = tokens.get(next) else return true
  not token.is_word
    or linking_words.has(token.key)
    or token.key == "including"
    or is_at_reassembly(tokens, next)
    or is_adverb(token.key)
    or is_negation(token.key)
    or (next > at and token.key is "the" | "its")
    or (next > at and token.key == "of" and particles.is_freeing(tokens[next - 1].key))
}

pub fn is_at_reassembly(tokens: [Token], at: Size) -> Bool {
  if words.key_at(tokens, at) is not "on" | "during" { return false }
  noun_at = if words.key_at(tokens, at + 1) == "the" { at + 2 } else { at + 1 }
  words.key_at(tokens, noun_at) is "reassembly" | "re-assembly"
}

pub fn is_in_order_to(tokens: [Token], at: Size) -> Bool {
  words.key_at(tokens, at) == "in"
    and words.phrase_key(tokens[at..].first_items(3)) == "in order to"
}

pub fn phrase_end(tokens: [Token], start: Size) -> Size {
  var end = start
  while not is_phrase_end(tokens, end) { end += 1 }
  end
}

// Rules out the small words, and those such as "leave" that don't touch the part. "Back" is a
// verb too, as in "back out the plug".
pub fn could_be_verb(word: Str) -> Bool {
  (word == "back" or not linking_words.has(word))
    and not hands_off_words.has(word)
    and not is_adverb(word)
    and not is_negation(word)
    and modifier_of(word) is none
}

const hands_off_words: Set<Text> = Set.of([
  "above", "avoid", "because", "behind", "below", "beneath", "inside", "keep", "leave", "nor",
  "note", "once", "order", "otherwise", "see", "since", "unless", "where",
])

pub fn starts_object(catalog: Catalog, tokens: [Token], at: Size) -> Bool {
  word = tokens.get(at)?.key else return false
  is_determiner(word) or catalog.name_at(tokens[at..]) is not none
}

// Words such as "the", "two" and "it", which can only start an object.
pub fn is_determiner(word: Str) -> Bool { modifier_of(word) is not none or is_pronoun(word) }

pub fn has_part(objects: [Object]) -> Bool { objects.any(object => object is :part(_)) }

// Unlike `has_part`, this counts longer names.
pub fn is_about_part(objects: [Object]) -> Bool {
  objects.any(object => object is :part(_) | :longer_name(_, _))
}

pub fn targets_of(objects: [Object]) -> List<Target> {
  objects.filter_map(object => if object is :part(target) { target } else { none })
}

pub fn fluids_of(objects: [Object]) -> List<Size> {
  objects.filter_map(object => if object is :fluid(fluid, _) { fluid } else { none })
}

// Reads a list of objects from `start`, and returns where it ends. "It" and "them" stand for
// `recent`. The list is empty if nothing is named there.
pub fn read_objects(
  catalog: Catalog,
  tokens: [Token],
  start: Size,
  recent: [Object],
) -> (List<Object>, Size) {
  var (objects, end) = read_object(catalog, tokens, start, recent)
  first_size = objects.size
  while not objects.is_empty() and after_separator(tokens, end) is some(next) {
    (more, more_end) = read_object(catalog, tokens, next, [])
    if more.is_empty() { break }

    // After "and" may come a misspelled part, or a new clause such as "drain the oil".
    word = tokens[next].key
    is_last_word = more_end == next + 1 and more_end + 1 >= tokens.size
    is_listed = modifier_of(word) is not none
      or (is_last_word and verbs.plain_meaning(word) is none)
      or leads_to_part(catalog, tokens, next)
    if more is [:unknown(_)] and not is_listed { break }
    objects.append(more)
    end = more_end
  }

  // The "both" in "both the screws and the plug" isn't a count.
  is_pair =
    objects.size > first_size and words.phrase_key(tokens[start..].first_items(2)) == "both the"
  if is_pair { read_objects(catalog, tokens, start + 1, recent) } else { (objects, end) }
}

// Whether a list goes on to a part after names that aren't known, as in "gaskit, shim and seal".
fn leads_to_part(catalog: Catalog, tokens: [Token], start: Size) -> Bool {
  var at = start
  while unlisted_name_end(catalog, tokens, at) is some(end) {
    at = after_separator(tokens, end) else break
    if read_object(catalog, tokens, at, []).0 is [:part(_)] { return true }
  }

  false
}

// Returns where these words end, if they could be a name. Those in "drain the oil", "drain oil" and
// "shaft will turn" couldn't.
pub fn unlisted_name_end(catalog: Catalog, tokens: [Token], start: Size) -> Size? {
  end = phrase_end(tokens, start)
  if end == start or verbs.plain_meaning(tokens[start].key) is not none { return none }
  for at in start..end {
    is_untracked = catalog.name_at(tokens[at..end]) is some((:untracked | :fluid(_), _))
    if is_untracked or clauses.is_command(catalog, tokens, at) { return none }
    if not could_be_in_name(tokens[at].key) { return none }
  }

  end
}

pub fn could_be_in_name(word: Str) -> Bool {
  could_be_verb(word)
    and not is_pronoun(word)
    and not clauses.is_statement_opener(word)
    and word != "is"
}

// Returns the position after a comma, an "and" or both.
pub fn after_separator(tokens: [Token], start: Size) -> Size? {
  var at = start
  if words.key_at(tokens, at) == "," { at += 1 }
  if words.key_at(tokens, at) == "and" { at += 1 }
  if at > start { at } else { none }
}

// What the words before a name have said so far.
type Modifiers {
  count: Count? = none,
  age: Age = :unstated,
  is_every_piece: Bool = false,
  has_the: Bool = false,
  is_definite: Bool = false,
  is_other: Bool = false,
}

fn Modifiers.pick(self) -> Pick? {
  if @age == :new { return :new_first }
  if @age == :used or @is_other { :old_first } else { none }
}

fn read_object(
  catalog: Catalog,
  tokens: [Token],
  start: Size,
  recent: [Object],
) -> (List<Object>, Size) {
  var said = Modifiers {}, at = start
  while at < tokens.size {
    // A name is tried first, since it may begin with a number, as "2 mm shim" does.
    if catalog.name_at(tokens[at..]) is some((meaning, size)) and is_phrase_end(tokens, at + size) {
      return ([said.object(meaning, tokens[at..at + size])], at + size)
    }

    word = tokens[at].key
    if is_pronoun(word) and is_phrase_end(tokens, at + 1) {
      if word == "one" { said.count = 1 }
      return (said.stand_for(recent, tokens[at]), at + 1)
    }

    match modifier_of(word) {
      some(:number(count)) if said.count is none => said.count = count
      // In "two of the four screws", the first number is the one that counts.
      some(:number(_)) if tokens[start..at].any(token => token.key == "of") => {}
      some(:age(age)) => said.age = age
      some(:every_piece) if words.key_at(tokens, at + 1) == "other" => break
      some(:every_piece) => said.is_every_piece = true
      some(:filler) => {}
      some(:number(_)) | none => break
    }

    if word == "the" { said.has_the = true }
    if word is "the" | "both" | "each" | "its" | "their" { said.is_definite = true }
    if word is "other" | "remaining" { said.is_other = true }
    at += 1
  }

  if at > start and words.phrase_key(tokens[at - 1..].first_items(2)) == "all but" {
    end = phrase_end(tokens, at + 1)
    return ([:unknown(words.phrase_key(tokens[at - 1..end]))], end)
  }

  for name_start in start..min(at + 1, tokens.size) {
    if read_longer_name(catalog, tokens, name_start, said, recent) is some(found) { return found }
  }

  if described_name(catalog, tokens, at) is some(name_start)
      and read_longer_name(catalog, tokens, name_start, said, recent) is some((objects, end)) {
    name = words.phrase_key(tokens[at..phrase_end(tokens, end)])
    return (objects.filter_map(object => Object.longer_name(try object.target(), name)), end)
  }

  end = phrase_end(tokens, at)
  if end == at { ([], start) } else { ([:unknown(words.phrase_key(tokens[at..end]))], end) }
}

// Finds the part's name in "the inner bearing", given where "inner" is. "An Allen key" is a tool,
// "the spare bearing" isn't on the machine, and the first word in "and heat bearing" may be a verb.
fn described_name(catalog: Catalog, tokens: [Token], first: Size) -> Size? {
  if words.key_at(tokens, first - 1) is "a" | "an" | "and" | "then" | "," { return none }
  var at = first
  while not is_phrase_end(tokens, at) and not clauses.is_command(catalog, tokens, at) {
    match catalog.name_or_possessive_at(tokens[at..]) {
      some((:untracked | :fluid(_), size)) => at += size
      some(_) => return at
      none if tokens[at].key == "spare" => break
      none if could_be_in_name(tokens[at].key) => at += 1
      none => break
    }
  }

  none
}

// Reads a part's name or a pronoun with more words after it, as in "seal lip" and "it clockwise".
fn read_longer_name(
  catalog: Catalog,
  tokens: [Token],
  start: Size,
  said: Modifiers,
  recent: [Object],
) -> (List<Object>, Size)? {
  (named, size) = if catalog.name_or_possessive_at(tokens[start..]) is some((meaning, size)) {
    (List.filled(1, said.object(meaning, tokens[start..start + size])), size)
  } else if tokens[start].key is "it" | "them" {
    (said.stand_for(recent, tokens[start]), 1)
  } else {
    return none
  }

  if not is_about_part(named) or clauses.opens_with_name(catalog, tokens, start, size) {
    return none
  }

  var end = start + size
  while not is_phrase_end(tokens, end) {
    if particles.is_freeing(tokens[end].key) or clauses.runs_on(catalog, tokens, end) { break }
    end += 1
  }

  name = words.phrase_key(tokens[start..phrase_end(tokens, end)])

  // A number may count something else, as in "the 24 output gear teeth".
  objects = named.filter_map(object => {
    Object.longer_name(Target { ..try object.target(), count: none }, name)
  })

  (objects, end)
}

fn Modifiers.object(self, meaning: parts.Meaning, name: [Token]) -> Object {
  if meaning is :fluid(fluid) { return :fluid(fluid, @age) }
  (:singular(part) | :plural(part)) = meaning else return :untracked(@age)
  count: Count? = if meaning is :singular(_) and not @is_every_piece {
    @count else 1
  } else {
    @count
  }

  :part(Target {
    part,
    count,
    age: @age,
    start: name[0].start,
    end: name[name.size - 1].end,
    is_bare: not @has_the and @count is none and @age != :new,
    is_definite: @is_definite,
    pick: @pick(),
  })
}

// After "the plug with its washer", "it" is just the plug.
fn Modifiers.stand_for(self, recent: [Object], pronoun: Token) -> List<Object> {
  meant = recent.filter(object => pronoun.key is "them" | "ones" or not object.is_joined())
  meant.map(object => match object {
    :part(target) => Object.part(@refer_to(target, pronoun))
    :longer_name(target, name) => Object.longer_name(@refer_to(target, pronoun), name)
    :fluid(_, _) | :untracked(_) | :unknown(_) | :skipped(_) => object
  })
}

fn Modifiers.refer_to(self, target: Target, pronoun: Token) -> Target {
  // "The other one" and "two of them" may be pieces that haven't moved yet.
  is_same = pronoun.key is "it" | "them" and self == Modifiers {}
  Target {
    ..target,
    count: @count else target.count,
    age: if @age == :unstated { target.age } else { @age },
    start: pronoun.start,
    end: pronoun.end,
    is_bare: false,
    is_definite: if @age == :unstated { target.is_definite } else { @is_definite },
    has_definite_successor: false,
    pick: @pick() else target.pick,
    is_earlier: false,
    moved_by: if is_same { target.moved_by } else { none },
  }
}
