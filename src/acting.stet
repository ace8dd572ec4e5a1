// Turns a clause's verbs, and the parts that they're about, into instructions.
import ./clauses { Clause, Command }
import ./fittings
import ./joining { Group }
import ./parts { Catalog }
import ./phrases { Object }
import ./pronouns
import ./sentences { Instruction }
import ./verbs { Verb }
import ./words { Token }

// `objects` is what "it" or "them" would now stand for, and `end` is where the clause ends.
pub data Outcome { instructions: List<Instruction>, objects: List<Object>, end: Size }

// `is_first` is whether no earlier command in the sentence has had an object.
pub fn read(
  catalog: Catalog,
  tokens: [Token],
  clause: Clause,
  is_first: Bool,
  has_fitting_cue: Bool,
) -> Outcome {
  var actor = Actor { catalog, tokens, commands: clause.commands, has_fitting_cue }
  var objects = List<Object>(), end = clause.end
  for group in joining.read_groups(catalog, tokens, clause, is_first) {
    end = group.end
    objects = actor.act_on(group, objects)
  }

  Outcome { instructions: actor.instructions, objects, end }
}

// Goes through the groups of one clause.
type Actor {
  catalog: read Catalog,
  tokens: [Token],
  commands: [Command],
  has_fitting_cue: Bool,
  // Whether the last place that was named is a holder, such as a vice.
  is_held: Bool = false,
  instructions: List<Instruction> = [],
}

// Takes what a pronoun stood for after the earlier groups, and returns what it does after this one.
fn Actor.act_on(edit self, take group: Group, earlier: [Object]) -> List<Object> {
  meanings = @meanings_for(group)
  for (verb, word) in meanings {
    if @is_for_later(verb, group) {
      @put_off(verb, word, group)
    } else if verb.moves_parts() and group.has_exception(@catalog, @tokens) {
      @instructions.push(:no_count(word))
    } else if verb.moves_parts() and group.skips_part(verb) {
      @instructions.push(:no_object(word))
    } else {
      @carry_out(verb, word, group.objects)
      for edit object in group.objects { object.note_move(verb) }
    }
  }

  @add_doubts(group, meanings)
  last_move = meanings.last_where(((verb, _)) => verb.moves_parts())?.0
  pronouns.after_command(earlier, take group.objects, last_move)
}

// Returns what each verb means for a group. A fitting into a holder is just work on the parts.
fn Actor.meanings_for(edit self, group: Group) -> List<(Verb, Text)> {
  var meanings = clauses.meanings_of(@commands, group.particle)
  for edit meaning in meanings {
    if meaning.0 != :fit or not @has_fitting_cue { continue }

    // Parts with no place of their own go where those before them did.
    @is_held = fittings.is_in_holder(@catalog, @tokens, group.first_end) else @is_held
    if @is_held { meaning.0 = :work_on }
  }

  meanings
}

fn Actor.is_for_later(self, verb: Verb, group: Group) -> Bool {
  verb is :fit | :renew
    and @has_fitting_cue
    and fittings.is_for_later(@catalog, @tokens, @commands[0].start, group.end)
}

// Nothing moves, so a piece that is or may be new would go unordered.
fn Actor.put_off(edit self, verb: Verb, word: Str, group: Group) {
  may_be_new = verb == :renew
    or @tokens[@commands[0].start..group.end].any(token => phrases.means_new(token.key))
  if may_be_new and group.objects.is_empty() { @instructions.push(:no_object(word)) }
  for object in group.objects {
    if may_be_new and object is :unknown(name) { @instructions.push(:unknown_part(name)) }
    target = object.target() else continue
    if (verb == :renew or target.age is :new | :maybe_new) and not object.is_done_by(verb) {
      @instructions.push(:new_for_later(target))
    }
  }
}

// Work on something that isn't a part, as in "check the oil level", is just prose.
fn Actor.carry_out(edit self, verb: Verb, word: Str, named: [Object]) {
  if named.is_empty() and verb.moves_parts() { @instructions.push(:no_object(word)) }
  var objects = List<Object>()
  for object in named {
    if object.is_done_by(verb) { continue }
    if verb == :fit and object is :part(target) and target.age == :maybe_new {
      @instructions.push(:unclear_age(target))
    } else {
      objects.push(object)
    }
  }

  is_together = verb.moves_parts() and objects.any(object => object.is_joined())
  if is_together {
    @instructions.push(:act_together(verb, phrases.targets_of(objects)))
  }

  for object in objects {
    match object {
      :part(target) => if not is_together { @instructions.push(:act(verb, target)) }
      :longer_name(target, name) => @instructions.push(
        if verb.moves_parts() { :unknown_part(name) } else { :act_if_fitted(verb, target) }
      )
      :unknown(name) => if verb.moves_parts() { @instructions.push(:unknown_part(name)) }
      :fluid(_, _) | :untracked(_) | :skipped(_) => {}
    }
  }
}

// Adds what else the verbs may be meant to move: second parts, parts that end up in the bin, and
// names that aren't listed.
fn Actor.add_doubts(edit self, group: Group, meanings: [(Verb, Text)]) {
  if meanings.last_where(((verb, _)) => verb.takes_away()) is some((verb, _)) {
    for target in group.doubtful { @instructions.push(:doubtful(verb, target)) }
  }

  is_settled = meanings.any(((verb, word)) => {
    verb is :discard | :renew or verbs.is_cleaning(word) or verbs.is_observing(word)
  })

  if not is_settled and joining.leads_to_bin(@catalog, @tokens, group.end) {
    @instructions.append(doubts(:discard, group.objects))
  }

  for name in group.unlisted {
    if clauses.moves_parts(@commands, group.particle) { @instructions.push(:unknown_part(name)) }
  }
}

// Returns a doubt for each of these parts that the verb would move.
pub fn doubts(verb: Verb, objects: [Object]) -> List<Instruction> {
  objects.filter_map(object => {
    if object.is_done_by(verb) { none } else { Instruction.doubtful(verb, try object.target()) }
  })
}
