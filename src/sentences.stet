// Splits a procedure into sentences, and finds what each one tells the mechanic to do.
import ./parts { Catalog }
import ./phrases { Object, Target }
import ./verbs { Verb }
import ./words { Token, key_at }

// All but `act` are steps that would move something, but can't be followed as they're written.
pub type Instruction =
  | act(Verb, Target)
  | unknown_part(Text)
  | no_object(verb: Text)
  | misspelled(intended: Text)

// The range is in bytes from the start of the procedure, and a Target's is from the start of the
// sentence's line.
pub data Sentence { start: Size, end: Size, line_start: Size, instructions: List<Instruction> }

// Only steps are read. A remark is a line that starts with "Note:", "Caution:" or "Warning:".
pub type LineKind = blank | heading | remark | step

pub fn line_kind(line: Str) -> LineKind {
  content = line.trim()
  if content.is_empty() { return :blank }
  if content.starts_with("#") { return :heading }
  (label, rest) = content.cut(':')
  is_remark = ["note", "caution", "warning"].any(name => label.equals_no_case_ascii(name))
  if is_remark and rest is not none { :remark } else { :step }
}

pub fn heading_title(line: Str) -> Str { line.trim().trim_chars("#").trim() }

pub fn read(catalog: Catalog, procedure: Str) -> List<Sentence> {
  var found = List<Sentence>(), recent = List<Object>(), line_start: Size = 0
  for line in procedure.split('\n') {
    if line_kind(line) == :step {
      for tokens in split_sentences(words.tokens(line)) {
        var reader = Reader { recent }
        reader.read_sentence(catalog, tokens)
        recent = if reader.has_object { reader.recent } else { [] }
        found.push(Sentence {
          start: line_start + tokens[0].start,
          end: line_start + tokens[tokens.size - 1].end,
          line_start,
          instructions: reader.instructions,
        })
      }
    }

    line_start += line.size + 1
  }

  found
}

fn split_sentences(line: [Token]) -> List<[Token]> {
  var found = List<[Token]>(), start: Size = 0
  for at, token in line {
    if token.key is "." | "!" | "?" or at == line.size - 1 {
      found.push(line[start..at + 1])
      start = at + 1
    }
  }

  found
}

type Reader {
  // What "it" or "them" would stand for. That's never from before the previous sentence.
  recent: List<Object>,
  has_object: Bool = false,
  instructions: List<Instruction> = [],
}

fn Reader.read_sentence(edit self, catalog: Catalog, tokens: [Token]) {
  var at: Size = 0
  while at < tokens.size {
    if is_prohibition(tokens, at) {
      while at < tokens.size and tokens[at].is_word and tokens[at].key is not "then" | "but" {
        at += 1
      }
    } else if is_command(catalog, tokens, at) {
      at = @read_clause(catalog, tokens, at)
    } else if starts_clause(tokens, at) {
      at = @read_other_verb(catalog, tokens, at)
    } else {
      at += 1
    }
  }
}

// As in "do not remove" or "never fully remove".
fn is_prohibition(tokens: [Token], at: Size) -> Bool {
  if key_at(tokens, at) is not "not" | "never" | "don't" | "cannot" { return false }
  next = key_at(tokens, at + 1)
  verb = if next == "to" or phrases.is_adverb(next) { key_at(tokens, at + 2) } else { next }
  verbs.plain_meaning(verb) is not none
}

fn starts_clause(tokens: [Token], at: Size) -> Bool {
  previous = tokens.get(at - 1) else return true
  not previous.is_word
    or previous.key is "and" | "or" | "but" | "then" | "now" | "first" | "next" | "always" | "also"
    or phrases.is_adverb(previous.key)
}

// Tells a verb that gives an order from the same word in "the fit" or "before you remove it".
fn is_command(catalog: Catalog, tokens: [Token], at: Size) -> Bool {
  if verbs.plain_meaning(tokens[at].key) is none { return false }
  if starts_clause(tokens, at) { return true }
  match tokens[at - 1].key {
    // "To remove the cover, ..." only says what the sentence is for.
    "to" => at > 1 and (phrases.starts_object(catalog, tokens, at + 1) or has_particle(tokens, at))
    "the" | "a" | "an" | "new" | "old" | "you" | "will" | "can" => false
    else => catalog.name_at(tokens[at..]) is none and key_at(tokens, at + 1) is "the" | "a" | "all"
  }
}

fn has_particle(tokens: [Token], at: Size) -> Bool {
  verbs.meaning_with_particle(tokens[at].key, key_at(tokens, at + 1)) is not none
}

// A verb as it's written, with the particle that came straight after it, if any.
type Command { word: Text, particle: Text? }

// Reads verbs and then their objects, as in "remove and discard the seal and the gasket". Returns
// where that ends.
fn Reader.read_clause(edit self, catalog: Catalog, tokens: [Token], start: Size) -> Size {
  (commands, verbs_end) = read_commands(tokens, start)
  var (objects, end) = phrases.read_objects(catalog, tokens, verbs_end, @recent)

  // "Remove the seal and discard" leaves out the "it".
  if objects.is_empty() and @has_object { objects = @recent }

  for command in commands {
    particle = command.particle else key_at(tokens, end)
    verb = verbs.meaning_with_particle(command.word, particle)
      else verbs.plain_meaning(command.word)
      else panic("a command starts with a verb")
    @add_instructions(verb, command.word, objects)
  }

  if not objects.is_empty() { (@recent, @has_object) = (objects, true) }
  end
}

// No list has every verb. Whatever "Heat the bearing" means, the bearing has to be within reach.
// Returns where to go on from.
fn Reader.read_other_verb(edit self, catalog: Catalog, tokens: [Token], at: Size) -> Size {
  word = tokens[at].key
  if not tokens[at].is_word or not phrases.could_be_verb(word) { return at + 1 }
  (objects, end) = phrases.read_objects(catalog, tokens, at + 1, @recent)
  if not objects.any(object => object is :part(_)) { return at + 1 }

  if verbs.intended_by(word) is some(intended) {
    @instructions.push(:misspelled(intended))
  } else if catalog.name_at(tokens[at + 1..]) is none {
    // With no "the" or number after it, the word may be an adjective, as in "spare bearing".
    @add_instructions(:work_on, word, objects)
  }

  (@recent, @has_object) = (objects, true)
  end
}

fn read_commands(tokens: [Token], start: Size) -> (List<Command>, Size) {
  var commands = List<Command>(), at = start
  loop {
    particle: Text? = if has_particle(tokens, at) { tokens[at + 1].key } else { none }
    commands.push(Command { word: tokens[at].key, particle })
    at += if particle is none { 1 } else { 2 }
    while phrases.is_adverb(key_at(tokens, at)) { at += 1 }

    next = phrases.after_separator(tokens, at) else break
    if verbs.plain_meaning(key_at(tokens, next)) is none { break }
    at = next
  }

  (commands, at)
}

// Work on something that isn't a part, as in "check the oil level", is just prose.
fn Reader.add_instructions(edit self, verb: Verb, word: Str, objects: [Object]) {
  if objects.is_empty() and verb != :work_on { @instructions.push(:no_object(word)) }
  for object in objects {
    match object {
      :part(target) => @instructions.push(:act(verb, target))
      :unknown(name) => if verb != :work_on { @instructions.push(:unknown_part(name)) }
      :untracked => {}
    }
  }
}
