// Splits a procedure into sentences, and finds what each one tells the mechanic to do.
import ./acting
import ./clauses { Clause }
import ./fittings
import ./line_kinds
import ./other_verbs
import ./participles
import ./particles
import ./parts { Catalog }
import ./phrases { Object, Target }
import ./pouring { Pouring }
import ./prohibitions
import ./reminders
import ./respelling
import ./topic { Topic }
import ./verbs { Verb }
import ./words { Token, key_at }

// All but the first four are steps that would move something, but can't be followed as they're
// written.
pub type Instruction =
  | act(Verb, Target)
  | act_if_fitted(Verb, Target)       // Work on a longer name, such as "the gasket face".
  | act_together(Verb, List<Target>)  // The order in which they're written doesn't matter.
  | pour(Pouring)
  | unknown_part(Text)
  | no_object(verb: Text)
  | no_count(verb: Text)
  | misspelled(intended: Text)
  | broken_line
  | unclear_age(Target)
  | doubtful(Verb, Target)  // It may be meant, as in "toss it in the bin" and "or the gasket".
  | taken_as_off(Target)    // It follows "by removing" or "after removing".
  | new_for_later(Target)   // As in "fit a new one on reassembly".

pub fn Instruction.targets(self) -> List<Target> {
  match self {
    :act(_, target) | :act_if_fitted(_, target) => [target]
    :act_together(_, targets) => targets
    else => []
  }
}

// The range is in bytes from the start of the procedure, and a Target's is from the start of the
// sentence's line. A bullet or a step number belongs to the sentence after it.
pub data Sentence { start: Size, end: Size, line_start: Size, instructions: List<Instruction> }

pub fn read(catalog: Catalog, procedure: Str) -> List<Sentence> {
  var found = List<Sentence>(), reader = Reader {}, line_start: Size = 0, above: Str = ""
  for line in procedure.split('\n') {
    indent = line.size - line.trim_start().size
    if line_kinds.goes_on_from(above, line) {
      reader = Reader {}
      found.push(Sentence {
        start: line_start + indent,
        end: line_start + line.trim_end().size,
        line_start,
        instructions: [:broken_line],
      })
    } else if line_kinds.of(line) == :step {
      text_start = line.size - line_kinds.without_marker(line).size
      text = words.tokens(line).filter(token => token.start >= text_start)
      for index, tokens in split_sentences(respelling.spell_out(catalog, text)) {
        bare = reminders.strip(catalog, tokens)
        found.push(Sentence {
          start: line_start + if index == 0 { indent } else { tokens[0].start },
          end: line_start + tokens[tokens.size - 1].end,
          line_start,
          instructions: reader.read_sentence(
            catalog,
            if bare is some(rest) { rest[..] } else { tokens },
          ),
        })
      }
    }

    line_start += line.size + 1
    above = line
  }

  found
}

fn split_sentences(line: [Token]) -> List<[Token]> {
  var found = List<[Token]>(), start: Size = 0
  for at, token in line {
    if token.key is "." | "!" | "?" or at == line.size - 1 {
      found.push(line[start..at + 1])
      start = at + 1
    }
  }

  found
}

type Reader {
  topic: Topic = Topic.new(),
  // Whether this sentence may have a fitting that's for later, or into a holder.
  has_fitting_cue: Bool = false,
  instructions: List<Instruction> = [],
}

fn Reader.read_sentence(edit self, catalog: Catalog, tokens: [Token]) -> List<Instruction> {
  has_removing = tokens.any(token => token.key == "removing")
  @topic.start_sentence(catalog, tokens)
  @has_fitting_cue = fittings.has_cue(tokens)
  var at: Size = 0, has_command = false
  while at < tokens.size {
    @instructions.append(participles.read(catalog, tokens, at, @topic))
    if prohibitions.read(catalog, tokens, at) is some(prohibition) {
      @topic.note_prohibition(catalog, tokens, prohibition)
      has_command = has_command or prohibition.gives_order(tokens)
      at = prohibition.end
      continue
    }

    @topic.recall_poured(catalog, tokens, at)
    has_command = has_command or (has_removing and clauses.gives_order(catalog, tokens, at))
    @read_anywhere(catalog, tokens, at)
    end = @read_parts(catalog, tokens, at)
    if end > at + 1 { @topic.forget_poured() }
    for inner in at + 1..end { @read_anywhere(catalog, tokens, inner) }

    at = end
  }

  // "The seal is reached by removing the cover" only describes the machine.
  if not has_command {
    @instructions.retain(instruction => instruction is not :taken_as_off(_))
  }

  replace(edit @instructions, [])
}

// Reads any command about parts that starts here, and returns where to go on from.
fn Reader.read_parts(edit self, catalog: Catalog, tokens: [Token], at: Size) -> Size {
  if clauses.is_command(catalog, tokens, at) {
    @read_clause(catalog, tokens, at)
  } else if clauses.starts_clause(tokens, at) or (at > 1 and tokens[at - 1].key == "to") {
    @read_other_verb(catalog, tokens, at)
  } else {
    at + 1
  }
}

// Reads what may start even inside a command about parts: "by removing", or a command about fluids.
fn Reader.read_anywhere(edit self, catalog: Catalog, tokens: [Token], at: Size) {
  @instructions.append(participles.read_removing(catalog, tokens, at, @topic))
  if verbs.fluid_meaning(tokens[at].key) is none { return }
  found = @topic.with_referents(tokens, at, meant => pouring.read(catalog, tokens, at, meant))
  for each in found { @instructions.push(:pour(each)) }
  @topic.note_poured(found.map(each => each.fluid))
}

// Reads verbs and then their objects, as in "remove and discard the seal and the gasket". Returns
// where that ends.
fn Reader.read_clause(edit self, catalog: Catalog, tokens: [Token], start: Size) -> Size {
  (commands, verbs_end) = clauses.read_commands(catalog, tokens, start)
  var (objects, end) = @topic.read_objects(catalog, tokens, start, verbs_end)
  objects_start: Size? = if objects.is_empty() { none } else { verbs_end }

  // "Remove the seal and discard" leaves out the "it".
  if objects.is_empty() {
    end = phrases.after_modifiers(catalog, tokens, verbs_end)
    if key_at(tokens, end) is "it" | "them" { end += 1 }
    is_work = not clauses.moves_parts(commands, particles.after(tokens, end))
    if is_work or leaves_out_object(tokens, verbs_end, end) {
      objects = @topic.left_out(catalog, tokens, start)
    }
  }

  // In "remove the cover, wipe off the oil and refit it", "it" is still the cover.
  is_aside = not phrases.has_part(objects)
    and not clauses.moves_parts(commands, particles.after(tokens, end))
    and key_at(tokens, start + 1) is "off" | "out" | "away" | "up" | "down" | "over" | "in" | "on"
  if is_aside and not phrases.is_about_part(objects) { return end }
  clause = Clause { commands, objects, objects_start, end }
  if is_aside { @act_in_passing(catalog, tokens, clause) } else { @act_on(catalog, tokens, clause) }
}

// Whether a verb is about just the earlier parts, given the range of the words such as "the" and
// "two" that follow it. Those in "discard two" and "remove and bag the key" aren't.
fn leaves_out_object(tokens: [Token], start: Size, end: Size) -> Bool {
  if end > start {
    return tokens[start..end].all(token => token.key is "both" | "all" | "each" | "of")
  }

  shares_object = key_at(tokens, end) == "and"
    and phrases.could_be_verb(key_at(tokens, end + 1))
    and key_at(tokens, end + 2) is not "it" | "them"
    and phrases.is_determiner(key_at(tokens, end + 2))
  not shares_object
}

// Adds a clause's instructions, and returns where it ends. "It" then stands for its objects.
fn Reader.act_on(edit self, catalog: Catalog, tokens: [Token], clause: Clause) -> Size {
  outcome = acting.read(catalog, tokens, clause, not @topic.has_object(), @has_fitting_cue)
  @instructions.append(outcome.instructions)
  @topic.turn_to(outcome.objects, clause.objects_start)
  outcome.end
}

// Like `act_on`, but doesn't change what "it" stands for, or look for holders and talk of later.
fn Reader.act_in_passing(edit self, catalog: Catalog, tokens: [Token], clause: Clause) -> Size {
  outcome = acting.read(catalog, tokens, clause, not @topic.has_object(), has_fitting_cue: false)
  @instructions.append(outcome.instructions)
  outcome.end
}

// Reads a command whose verb isn't a known one, and returns where to go on from.
fn Reader.read_other_verb(edit self, catalog: Catalog, tokens: [Token], at: Size) -> Size {
  clause = other_verbs.read(catalog, tokens, at, @topic) else return at + 1
  if verbs.intended_by(tokens[at].key) is some(intended) {
    @instructions.push(:misspelled(intended))
  } else if not phrases.has_part(clause.objects) and @topic.has_object() {
    return @act_in_passing(catalog, tokens, clause)
  } else if not other_verbs.may_be_adjective(catalog, tokens, at, clause.end) {
    return @act_on(catalog, tokens, clause)
  }

  @topic.turn_to(clause.objects, clause.objects_start)
  clause.end
}
