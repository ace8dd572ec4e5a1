// Finds the parts after words such as "discarding" and "by removing". Those aren't commands, but
// the writer may well mean them as such, so they can be flagged.
import ./acting
import ./clauses
import ./particles
import ./parts { Catalog }
import ./phrases
import ./sentences { Instruction }
import ./topic { Topic }
import ./verbs
import ./words { Token, key_at }

// Finds the parts in "…, discarding the gasket" and "… while removing it".
pub fn read(catalog: Catalog, tokens: [Token], at: Size, topic: Topic) -> List<Instruction> {
  stem = verbs.stem_of(tokens[at].key) else return []
  previous = key_at(tokens, at - 1)
  is_run_on = stem == "discard"
    and topic.has_object()
    and (phrases.could_be_verb(previous) or particles.is_outward(previous))
  if not clauses.starts_clause(tokens, at) and previous != "while" and not is_run_on { return [] }
  if stem != "dispose" and clauses.opens_statement(catalog, tokens, at) { return [] }

  // "Without bending, removing or discarding it" is one list.
  is_set_aside = tokens[..at].any(token => token.key is "without" | "before" | "than")
  if is_set_aside and (previous != "," or tokens[at..].any(token => token.key == "or")) {
    return []
  }

  (command, verb_end) = clauses.read_command(tokens, at, stem)
  (objects, end) = topic.read_objects(catalog, tokens, at, verb_end)
  verb = verbs.meaning(stem, command.particle else particles.after(tokens, end))
  if verb.takes_away() { acting.doubts(verb, objects) } else { [] }
}

// Finds the parts in "by removing the plug" and "after carefully removing the cover".
pub fn read_removing(
  catalog: Catalog,
  tokens: [Token],
  at: Size,
  topic: Topic,
) -> List<Instruction> {
  if tokens[at].key is not "by" | "after" or key_at(tokens, at - 1) is "not" | "never" | "than" {
    return []
  }

  verb_at =
    clauses.after_manner(tokens, if key_at(tokens, at + 1) == "first" { at + 2 } else { at + 1 })
  if key_at(tokens, verb_at) != "removing" { return [] }
  (objects, _) = topic.read_objects(catalog, tokens, at, verb_at + 1)
  objects.filter_map(object => {
    target = try object.target()

    // A command may run on from the name, but "the cover plate" isn't the cover.
    after = tokens.partition_point(token => token.end <= target.end)
    is_exact = phrases.is_phrase_end(tokens, after) or clauses.gives_order(catalog, tokens, after)
    if is_exact { Instruction.taken_as_off(target) } else { none }
  })
}
