// Finds the commands whose verbs the editor doesn't know, such as "heat the bearing".
import ./clauses { Clause }
import ./particles
import ./parts { Catalog }
import ./phrases { Object }
import ./topic { Topic }
import ./verbs
import ./words { Token, key_at }

// Reads the word at `at` as a verb, if a listed part comes after it.
pub fn read(catalog: Catalog, tokens: [Token], at: Size, topic: Topic) -> Clause? {
  if not could_be_other_verb(tokens, at) { return none }

  // Only "off" or "out" shows that a word before a list of verbs is one of them.
  (commands, verbs_end) = clauses.read_commands(catalog, tokens, at)
  is_outward = particles.leads_off(commands[0].particle)
  if commands.size > 1 and (not is_outward or catalog.name_at(tokens[at..]) is not none) {
    return none
  }

  (objects, end) = topic.with_referents(tokens, at, meant => {
    read_applied_to(catalog, tokens, at, meant)
      else phrases.read_objects(catalog, tokens, verbs_end, meant)
  })

  is_exact = phrases.has_part(objects)
  if not is_exact and not works_on_longer_name(catalog, tokens, at, objects, end) { return none }

  // "Use a torch to heat the bearing" is an order, but "remove the cover to reach it" isn't.
  is_order = clauses.starts_clause(tokens, at)
    or is_outward
    or (particles.leads_off(particles.after(tokens, end))
      and tokens[at].key is not "prevent" | "stop")
    or tokens[..at].any(token => token.key == "use")
  if is_order { Clause { commands, objects, objects_start: verbs_end, end } } else { none }
}

fn could_be_other_verb(tokens: [Token], at: Size) -> Bool {
  word = tokens[at].key
  is_verb = tokens[at].is_word and phrases.could_be_verb(word) and verbs.plain_meaning(word) is none
  if not is_verb or clauses.is_listed_noun(tokens, at) { return false }
  if phrases.is_at_reassembly(tokens, at) { return false }

  // "Including its washer, remove the plug" is read with its command.
  if word == "including" and at == 0 { return false }

  // In "put it gently back in the cover", this is a particle.
  if word == "back" and particles.is_inward(key_at(tokens, at + 1)) { return false }

  // "Without bending or scratching the seal" is a warning.
  not (word.ends_with("ing") and tokens[..at].any(token => token.key is "without" | "avoid"))
}

// With nothing but a name after it, the word may be an adjective, as in "spare bearing". Its
// objects end at `end`.
pub fn may_be_adjective(catalog: Catalog, tokens: [Token], at: Size, end: Size) -> Bool {
  catalog.name_at(tokens[at + 1..]) is not none
    and not verbs.is_applying(tokens[at].key)
    and particles.after(tokens, end) is not some(:outward | :freeing | :aimless)
}

// With more words after a name, there's less to show that an unknown word before it is a verb, or
// that it's about the part. "Loose bearings wear out", "use a bearing puller" and "apply bearing
// grease to the shaft" aren't work on the bearings.
fn works_on_longer_name(
  catalog: Catalog,
  tokens: [Token],
  at: Size,
  objects: [Object],
  end: Size,
) -> Bool {
  word = tokens[at].key
  if not phrases.is_about_part(objects) or word == "use" { return false }
  if verbs.is_applying(word) {
    return tokens[at..end].any(token => token.key == "to") or key_at(tokens, end) != "to"
  }

  (_, verbs_end) = clauses.read_commands(catalog, tokens, at)
  (verbs_end > at + 1 or phrases.is_determiner(key_at(tokens, at + 1)))
    and not clauses.opens_statement(catalog, tokens, at)
}

// Finds the parts in "apply oil to the seal and grease to the bearings", and where they end.
fn read_applied_to(
  catalog: Catalog,
  tokens: [Token],
  verb_at: Size,
  recent: [Object],
) -> (List<Object>, Size)? {
  if not verbs.is_applying(tokens[verb_at].key) { return none }
  var found = List<Object>(), end = verb_at
  for at in verb_at + 1..tokens.size {
    is_new_command = clauses.is_command(catalog, tokens, at) or clauses.starts_clause(tokens, at)
    if is_new_command and clauses.opens_command(catalog, tokens, at) { break }
    if tokens[at].key is ";" | "then" | "but" or phrases.is_negation(tokens[at].key) { break }
    if tokens[at].key != "to" { continue }
    (objects, objects_end) = phrases.read_objects(catalog, tokens, at + 1, recent)
    if phrases.is_about_part(objects) {
      found.append(objects)
      end = objects_end
    }
  }

  if found.is_empty() { none } else { (found, end) }
}
