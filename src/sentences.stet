// Splits a procedure into sentences, and finds what each one tells the mechanic to do.
import ./parts { Catalog }
import ./phrases { Object, Target }
import ./verbs { Verb }
import ./words { Token, key_at }

// All but `act` are steps that would move something, but can't be followed as they're written.
pub type Instruction =
  | act(Verb, Target)
  | unknown_part(Text)
  | no_object(verb: Text)
  | misspelled(intended: Text)

// The range is in bytes from the start of the procedure, and a Target's is from the start of the
// sentence's line.
pub data Sentence { start: Size, end: Size, line_start: Size, instructions: List<Instruction> }

// Only steps are read. A remark is a line that starts with "Note:", "Caution:" or "Warning:".
pub type LineKind = blank | heading | remark | step

pub fn line_kind(line: Str) -> LineKind {
  content = line.trim()
  if content.is_empty() { return :blank }
  if content.starts_with("#") { return :heading }
  (label, rest) = content.cut(':')
  is_remark = ["note", "caution", "warning"].any(name => label.equals_no_case_ascii(name))
  if is_remark and rest is not none { :remark } else { :step }
}

pub fn heading_title(line: Str) -> Str { line.trim().trim_chars("#").trim() }

pub fn read(catalog: Catalog, procedure: Str) -> List<Sentence> {
  var found = List<Sentence>(), recent = List<Object>(), line_start: Size = 0
  for line in procedure.split('\n') {
    if line_kind(line) == :step {
      for tokens in split_sentences(words.tokens(line)) {
        var reader = Reader { recent }
        reader.read_sentence(catalog, tokens)
        recent = if reader.has_object { reader.recent } else { [] }
        found.push(Sentence {
          start: line_start + tokens[0].start,
          end: line_start + tokens[tokens.size - 1].end,
          line_start,
          instructions: reader.instructions,
        })
      }
    }

    line_start += line.size + 1
  }

  found
}

fn split_sentences(line: [Token]) -> List<[Token]> {
  var found = List<[Token]>(), start: Size = 0
  for at, token in line {
    if token.key is "." | "!" | "?" or at == line.size - 1 {
      found.push(line[start..at + 1])
      start = at + 1
    }
  }

  found
}

type Reader {
  // What "it" or "them" would stand for. That's never from before the previous sentence.
  recent: List<Object>,
  has_object: Bool = false,
  instructions: List<Instruction> = [],
}

fn Reader.read_sentence(edit self, catalog: Catalog, tokens: [Token]) {
  var at: Size = 0
  while at < tokens.size {
    if is_prohibition(tokens, at) {
      while at < tokens.size and tokens[at].is_word and tokens[at].key is not "then" | "but" {
        at += 1
      }
    } else if is_command(catalog, tokens, at) {
      at = @read_clause(catalog, tokens, at)
    } else if starts_clause(tokens, at) or (at > 1 and tokens[at - 1].key == "to") {
      at = @read_other_verb(catalog, tokens, at)
    } else {
      at += 1
    }
  }
}

// As in "do not remove" or "never fully remove".
fn is_prohibition(tokens: [Token], at: Size) -> Bool {
  if key_at(tokens, at) is not "not" | "never" | "don't" | "cannot" { return false }
  next = key_at(tokens, at + 1)
  verb = if next == "to" or phrases.is_adverb(next) { key_at(tokens, at + 2) } else { next }
  verbs.plain_meaning(verb) is not none
}

fn starts_clause(tokens: [Token], at: Size) -> Bool {
  previous = tokens.get(at - 1) else return true
  not previous.is_word
    or previous.key is "and" | "or" | "but" | "then" | "now" | "first" | "next" | "always" | "also"
    or phrases.is_adverb(previous.key)
}

// Tells a verb that gives an order from the same word in "the fit" or "before you remove it".
fn is_command(catalog: Catalog, tokens: [Token], at: Size) -> Bool {
  if verbs.plain_meaning(tokens[at].key) is none or is_listed_noun(tokens, at) { return false }

  if starts_clause(tokens, at) { return true }
  is_taken_out = has_particle(tokens, at) and verbs.is_outward(key_at(tokens, at + 1))
  after_verb = key_at(tokens, if is_taken_out { at + 2 } else { at + 1 })
  match tokens[at - 1].key {
    // "To remove the cover, ..." only says what the sentence is for.
    "to" => {
      (_, end) = read_command(tokens, at)
      at > 1 and (phrases.starts_object(catalog, tokens, end) or has_particle(tokens, at))
    }
    "the" | "a" | "an" | "new" | "old" | "you" | "will" | "can" => false
    else => catalog.name_at(tokens[at..]) is none and after_verb is "the" | "a" | "all"
  }
}

const kinds_of_dirt: List<Text> = [
  "debris", "dirt", "dust", "grease", "grit", "oil", "paint", "residue", "rust", "sealant", "water",
]

// Whether a word that could be a verb only ends a list, as in "use a hammer and drift" or "wipe the
// dirt and grease off the cover".
fn is_listed_noun(tokens: [Token], at: Size) -> Bool {
  if key_at(tokens, at - 1) is not "and" | "or" { return false }
  (word, next) = (key_at(tokens, at), key_at(tokens, at + 1))
  if word is "drift" | "lever" { return next is "," | "." | ";" | "" }
  kinds_of_dirt.has(word)
    and verbs.is_outward(next)
    and tokens[..at].any(token => verbs.is_cleaning(token.key) or token.key is "scrape" | "keep")
}

// Whether a verb that's here, known or not, has something after it to act on.
fn opens_command(catalog: Catalog, tokens: [Token], at: Size) -> Bool {
  verb = tokens.get(at) else return false
  if not verb.is_word or not phrases.could_be_verb(verb.key) { return false }
  (commands, end) = read_commands(tokens, at)
  names_part = catalog.name_at(tokens[end..]) is some((:singular(_) | :plural(_), _))
  verbs.is_applying(verb.key)
    or phrases.is_determiner(key_at(tokens, end))
    or commands.any(command => verbs.meaning(command.word, command.particle else "") != :work_on)
    or (names_part and is_command(catalog, tokens, at) and catalog.name_at(tokens[at..]) is none)
}

fn has_particle(tokens: [Token], at: Size) -> Bool {
  verbs.meaning_with_particle(tokens[at].key, key_at(tokens, at + 1)) is not none
}

// A verb as it's written, with the particle that came before its object, if any.
type Command { word: Text, particle: Text? }

// Reads verbs and then their objects, as in "remove and discard the seal and the gasket". Returns
// where that ends.
fn Reader.read_clause(edit self, catalog: Catalog, tokens: [Token], start: Size) -> Size {
  (commands, verbs_end) = read_commands(tokens, start)
  var (objects, end) = phrases.read_objects(catalog, tokens, verbs_end, @recent)

  // "Remove the seal and discard" leaves out the "it".
  if objects.is_empty() and @has_object { objects = @recent }

  meanings = meanings_of(commands, particle_after(tokens, end))

  // In "remove the cover, wipe off the oil and refit it", "it" is still the cover.
  is_aside = not phrases.has_part(objects)
    and meanings.all(((verb, _)) => not verb.moves_parts())
    and key_at(tokens, start + 1) is "off" | "out" | "away" | "up" | "down" | "over" | "in" | "on"
  for (verb, word) in meanings { @add_instructions(verb, word, objects) }
  if not objects.is_empty() and not is_aside { (@recent, @has_object) = (objects, true) }
  end
}

// Reads a word that isn't a known verb as a verb, if a listed part comes after it. Returns where to
// go on from.
fn Reader.read_other_verb(edit self, catalog: Catalog, tokens: [Token], at: Size) -> Size {
  word = tokens[at].key
  is_verb = tokens[at].is_word and phrases.could_be_verb(word) and verbs.plain_meaning(word) is none
  if not is_verb or is_listed_noun(tokens, at) { return at + 1 }

  // Only "off" or "out" shows that a word before a list of verbs is one of them.
  (commands, verbs_end) = read_commands(tokens, at)
  is_outward = verbs.is_outward(commands[0].particle else "")
  if commands.size > 1 and (not is_outward or catalog.name_at(tokens[at..]) is not none) {
    return at + 1
  }

  (objects, end) = read_applied_to(catalog, tokens, at, @recent)
    else phrases.read_objects(catalog, tokens, verbs_end, @recent)
  if not phrases.has_part(objects) { return at + 1 }

  // "Use a torch to heat the bearing" is an order, but "remove the cover to reach it" isn't.
  particle = particle_after(tokens, end)
  is_order = starts_clause(tokens, at)
    or is_outward
    or verbs.is_outward(particle)
    or tokens[..at].any(token => token.key == "use")
  if not is_order { return at + 1 }

  // With nothing but a name after it, the word may be an adjective, as in "spare bearing".
  may_be_adjective = catalog.name_at(tokens[at + 1..]) is not none
    and not verbs.is_applying(word)
    and particle is not "off" | "out" | "away" | "up" | "down" | "over"
  if verbs.intended_by(word) is some(intended) {
    @instructions.push(:misspelled(intended))
  } else if not may_be_adjective {
    for (verb, written) in meanings_of(commands, particle) {
      @add_instructions(verb, written, objects)
    }
  }

  (@recent, @has_object) = (objects, true)
  end
}

// Finds the parts in "apply oil to the seal and grease to the bearings", and where they end.
fn read_applied_to(
  catalog: Catalog,
  tokens: [Token],
  verb_at: Size,
  recent: [Object],
) -> (List<Object>, Size)? {
  if not verbs.is_applying(tokens[verb_at].key) { return none }
  var found = List<Object>(), end = verb_at
  for at in verb_at + 1..tokens.size {
    is_new_command = is_command(catalog, tokens, at) or starts_clause(tokens, at)
    if is_new_command and opens_command(catalog, tokens, at) { break }
    if tokens[at].key is ";" | "then" | "but" | "not" | "never" | "don't" { break }
    if tokens[at].key != "to" { continue }
    (objects, objects_end) = phrases.read_objects(catalog, tokens, at + 1, recent)
    if phrases.has_part(objects) {
      found.append(objects)
      end = objects_end
    }
  }

  if found.is_empty() { none } else { (found, end) }
}

// Returns what each verb means, with the word that it was written as.
fn meanings_of(commands: [Command], particle_after_objects: Str) -> List<(Verb, Text)> {
  var meanings = commands.map(command => {
    (verbs.meaning(command.word, command.particle else particle_after_objects), copy command.word)
  })

  // "Loosen and pull the plug out" leaves no doubt, and "cut and peel it off" takes it off once.
  if meanings.any(((verb, _)) => verb is :remove | :discard | :renew) {
    meanings.retain(((verb, _)) => verb != :unclear)
  }

  meanings.dedup_by(((verb, _)) => verb)
  meanings
}

// Finds the particle that follows an object, as in "lift the cover gently up and off".
fn particle_after(tokens: [Token], start: Size) -> Str {
  var at = start
  loop {
    word = key_at(tokens, at)
    if verbs.is_outward(word) or word == "from" { return word }
    is_skipped = phrases.is_adverb(word)
      or word is "up" | "down" | "back" | "straight" | "clean" | "well"
      or (word == "and" and at > start and verbs.is_outward(key_at(tokens, at + 1)))
    if not is_skipped { return key_at(tokens, start) }
    at += 1
  }
}

fn read_commands(tokens: [Token], start: Size) -> (List<Command>, Size) {
  var commands = List<Command>(), at = start
  loop {
    (command, end) = read_command(tokens, at)
    commands.push(command)
    at = end
    while phrases.is_adverb(key_at(tokens, at)) { at += 1 }

    next = phrases.after_separator(tokens, at) else break
    if verbs.plain_meaning(key_at(tokens, next)) is none { break }

    // "Switch off and check the plug" and "Guard off, check the plug" say nothing of taking it off.
    ends_list = tokens[next - 1].key == "," and phrases.after_separator(tokens, next + 1) is none
    stands_alone = ends_list or command.word is "switch" | "shut" | "power"
    if stands_alone and verbs.meaning(command.word, command.particle else "") == :unclear { break }
    at = next
  }

  (commands, at)
}

// Reads one verb and the small words between it and its object.
fn read_command(tokens: [Token], start: Size) -> (Command, Size) {
  word = tokens[start].key
  var at = start + 1
  while key_at(tokens, at) is "up" | "down" { at += 1 }

  // A verb that moves a part may have a place here, as in "remove it and discard in the bin".
  is_work = not verbs.meaning(word, "").moves_parts()
  if is_work and not has_particle(tokens, start) {
    if key_at(tokens, at) is "over" | "back" | "aside" { at += 1 }
  }

  next = key_at(tokens, at)
  is_particle = match next {
    _ if verbs.meaning_with_particle(word, next) is not none => true
    // "Out of the bearings" names a place too, and so does "check for wear and play in them".
    "off" | "out" | "away" => is_work and key_at(tokens, at + 1) != "of"
    "in" | "on" => is_work and key_at(tokens, start - 1) is not "and" | "or"
    else => false
  }

  if not is_particle { return (Command { word, particle: none }, at) }
  (Command { word, particle: next }, at + 1)
}

// Work on something that isn't a part, as in "check the oil level", is just prose.
fn Reader.add_instructions(edit self, verb: Verb, word: Str, objects: [Object]) {
  if objects.is_empty() and verb.moves_parts() { @instructions.push(:no_object(word)) }
  for object in objects {
    match object {
      :part(target) => @instructions.push(:act(verb, target))
      :unknown(name) => if verb.moves_parts() { @instructions.push(:unknown_part(name)) }
      :untracked => {}
    }
  }
}
