// Goes through a sentence word by word, and hands each command to the module that reads its kind.
import ./acting
import ./clauses { Clause }
import ./fittings
import ./other_verbs
import ./participles
import ./particles
import ./parts { Catalog }
import ./phrases
import ./pouring
import ./prohibitions
import ./sentences { Instruction }
import ./topic { Topic }
import ./verbs
import ./words { Token, key_at }

// A Reader takes sentences in order, since "it" may look back to the one before.
pub type Reader {
  topic: Topic = Topic.new(),
  // Whether this sentence may have a fitting that's for later, or into a holder.
  has_fitting_cue: Bool = false,
  instructions: List<Instruction> = [],
}

pub fn Reader.new() -> Reader { Reader {} }

pub fn Reader.read_sentence(edit self, catalog: Catalog, tokens: [Token]) -> List<Instruction> {
  @topic.start_sentence(catalog, tokens)
  @has_fitting_cue = fittings.has_cue(tokens)
  may_need_command = tokens.any(token => token.key == "removing")
  var at: Size = 0, has_command = false
  while at < tokens.size {
    @instructions.append(participles.read(catalog, tokens, at, @topic))
    if prohibitions.read(catalog, tokens, at) is some(prohibition) {
      @topic.note_prohibition(catalog, tokens, prohibition)
      has_command = has_command or prohibition.gives_order(tokens)
      at = prohibition.end
      continue
    }

    @topic.recall_poured(catalog, tokens, at)
    has_command = has_command or (may_need_command and clauses.gives_order(catalog, tokens, at))
    @read_anywhere(catalog, tokens, at)
    end = @read_parts(catalog, tokens, at)
    if end > at + 1 { @topic.forget_poured() }
    for inner in at + 1..end { @read_anywhere(catalog, tokens, inner) }

    at = end
  }

  // "The seal is reached by removing the cover" only describes the machine.
  if not has_command {
    @instructions.retain(instruction => instruction is not :taken_as_off(_))
  }

  replace(edit @instructions, [])
}

// Reads any command about parts that starts here, and returns where to go on from.
fn Reader.read_parts(edit self, catalog: Catalog, tokens: [Token], at: Size) -> Size {
  if clauses.is_command(catalog, tokens, at) {
    @read_clause(catalog, tokens, at)
  } else if clauses.starts_clause(tokens, at) or (at > 1 and tokens[at - 1].key == "to") {
    @read_other_verb(catalog, tokens, at)
  } else {
    at + 1
  }
}

// Reads what may start even inside a command about parts: "by removing", or a command about fluids.
fn Reader.read_anywhere(edit self, catalog: Catalog, tokens: [Token], at: Size) {
  @instructions.append(participles.read_removing(catalog, tokens, at, @topic))
  if verbs.fluid_meaning(tokens[at].key) is none { return }
  found = @topic.with_referents(tokens, at, meant => pouring.read(catalog, tokens, at, meant))
  for each in found { @instructions.push(:pour(each)) }
  @topic.note_poured(found.map(each => each.fluid))
}

// Reads verbs and then their objects, as in "remove and discard the seal and the gasket". Returns
// where that ends.
fn Reader.read_clause(edit self, catalog: Catalog, tokens: [Token], start: Size) -> Size {
  (commands, verbs_end) = clauses.read_commands(catalog, tokens, start)
  var (objects, end) = @topic.read_objects(catalog, tokens, start, verbs_end)
  objects_start: Size? = if objects.is_empty() { none } else { verbs_end }

  // "Remove the seal and discard" leaves out the "it".
  if objects.is_empty() {
    end = phrases.after_modifiers(catalog, tokens, verbs_end)
    if key_at(tokens, end) is "it" | "them" { end += 1 }
    is_work = not clauses.moves_parts(commands, particles.after(tokens, end))
    if is_work or leaves_out_object(tokens, verbs_end, end) {
      objects = @topic.left_out(catalog, tokens, start)
    }
  }

  // In "remove the cover, wipe off the oil and refit it", "it" is still the cover.
  is_aside = not phrases.has_part(objects)
    and not clauses.moves_parts(commands, particles.after(tokens, end))
    and key_at(tokens, start + 1) is "off" | "out" | "away" | "up" | "down" | "over" | "in" | "on"
  if is_aside and not phrases.is_about_part(objects) { return end }
  clause = Clause { commands, objects, objects_start, end }
  if is_aside { @act_in_passing(catalog, tokens, clause) } else { @act_on(catalog, tokens, clause) }
}

// Whether a verb is about just the earlier parts, given the range of the words such as "the" and
// "two" that follow it. Those in "discard two" and "remove and bag the key" aren't.
fn leaves_out_object(tokens: [Token], start: Size, end: Size) -> Bool {
  if end > start {
    return tokens[start..end].all(token => token.key is "both" | "all" | "each" | "of")
  }

  shares_object = key_at(tokens, end) == "and"
    and phrases.could_be_verb(key_at(tokens, end + 1))
    and key_at(tokens, end + 2) is not "it" | "them"
    and phrases.is_determiner(key_at(tokens, end + 2))
  not shares_object
}

// Adds a clause's instructions, and returns where it ends. "It" then stands for its objects.
fn Reader.act_on(edit self, catalog: Catalog, tokens: [Token], clause: Clause) -> Size {
  outcome = acting.read(catalog, tokens, clause, not @topic.has_object(), @has_fitting_cue)
  @instructions.append(outcome.instructions)
  @topic.turn_to(outcome.objects, clause.objects_start)
  outcome.end
}

// Like `act_on`, but doesn't change what "it" stands for, or look for holders and talk of later.
fn Reader.act_in_passing(edit self, catalog: Catalog, tokens: [Token], clause: Clause) -> Size {
  outcome = acting.read(catalog, tokens, clause, not @topic.has_object(), has_fitting_cue: false)
  @instructions.append(outcome.instructions)
  outcome.end
}

// Reads a command whose verb isn't a known one, and returns where to go on from.
fn Reader.read_other_verb(edit self, catalog: Catalog, tokens: [Token], at: Size) -> Size {
  clause = other_verbs.read(catalog, tokens, at, @topic) else return at + 1
  if verbs.intended_by(tokens[at].key) is some(intended) {
    @instructions.push(:misspelled(intended))
  } else if not phrases.has_part(clause.objects) and @topic.has_object() {
    return @act_in_passing(catalog, tokens, clause)
  } else if not other_verbs.may_be_adjective(catalog, tokens, at, clause.end) {
    return @act_on(catalog, tokens, clause)
  }

  @topic.turn_to(clause.objects, clause.objects_start)
  clause.end
}
