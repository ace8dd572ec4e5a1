// Reads what follows a command's objects, for more parts that the command is about: those joined by
// "with" or "using", and those that share its verb, as in "remove the cover, then the gasket".
import ./clauses { Clause, Command }
import ./particles { Particle }
import ./parts { Catalog }
import ./phrases { Object, Target }
import ./verbs { Verb }
import ./words { Token, key_at }

// `is_firm` is for "together with" and the like, which can't name a tool or describe the machine.
// `is_using` is for "using", which only joins new parts, and only to a fitting.
type Joiner { end: Size, is_firm: Bool, is_using: Bool = false }

fn joiner_at(tokens: [Token], at: Size) -> Joiner? {
  match key_at(tokens, at) {
    "with" => Joiner { end: at + 1, is_firm: false }
    "using" => Joiner { end: at + 1, is_firm: false, is_using: true }
    "including" => Joiner { end: at + 1, is_firm: true }
    "together" | "along" | "complete" if key_at(tokens, at + 1) == "with" => Joiner {
      end: at + 2,
      is_firm: true,
    }
    "and" if key_at(tokens, at + 1) == "with" and key_at(tokens, at + 2) is "it" | "them" => {
      if not phrases.is_determiner(key_at(tokens, at + 3)) { return none }
      Joiner { end: at + 3, is_firm: true }
    }
    else => none
  }
}

// Parts that a clause's verbs act on in one go, and the particle that goes with those verbs.
pub data Group {
  objects: List<Object>,
  // Names in the list, or joined to it, that aren't in the parts file.
  unlisted: List<Text> = [],
  // Parts that the verbs may or may not be about, as in "from its bore and the gasket".
  doubtful: List<Target> = [],
  particle: Particle?,
  // Where the objects end without the joined ones, and with them.
  first_end: Size,
  end: Size,
  // Where more objects for the same verbs start, if any do.
  next: Size? = none,
}

// Reads all that a clause is about. "Remove the plug with its washer, then the cover" has two
// groups. Only the first clause of a sentence can have parts joined from before its verb.
pub fn read_groups(
  catalog: Catalog,
  tokens: [Token],
  clause: Clause,
  is_first: Bool,
) -> List<Group> {
  (commands, end) = (clause.commands[..], clause.end)
  particle = clauses.particle_for(tokens, commands, clause.objects, end)
  var group = Group { objects: clause.objects, particle, first_end: end, end }
  if group.objects.is_empty() { return [group] }
  if is_first { group.read_opening(catalog, tokens, commands) }

  var groups = List<Group>()
  loop {
    group.read_on(catalog, tokens, commands)
    group.settle_skipped()
    following = group.read_next(catalog, tokens, commands)
    groups.push(group)
    group = following else break
  }

  note_names_after_new(edit groups)
  groups
}

// The seal in "take the cover off, then the seal" shares the cover's particle.
fn Group.read_next(self, catalog: Catalog, tokens: [Token], commands: [Command]) -> Group? {
  (objects, end) = phrases.read_objects(catalog, tokens, try @next, [])
  own = clauses.particle_for(tokens, commands, objects, end)
  is_shared = clauses.is_plain_work(commands, own) and not @puts_elsewhere(tokens, end)
  Group { objects, particle: if is_shared { @particle } else { own }, first_end: end, end }
}

// The key in "new bearings, then key" may be new too.
fn note_names_after_new(edit groups: [Group]) {
  var is_after_new = false
  for edit group in groups {
    for edit object in group.objects {
      if is_after_new { object.note_after_new() }
      is_after_new = is_after_new or object.is_new()
    }
  }
}

// Adds the parts that are joined to these objects, up to the end of the clause.
fn Group.read_on(edit self, catalog: Catalog, tokens: [Token], commands: [Command]) {
  var at = @end, has_description = false
  while at < tokens.size and not ends_clause(catalog, tokens, at) {
    joiner = joiner_at(tokens, at) else {
      at = max(at + 1, clauses.after_manner(tokens, at))
      continue
    }

    // In "replace them with the new ones", "ones" stands for these same parts.
    looks_back = is_renewal(commands) and not joiner.is_firm and key_at(tokens, joiner.end) == "the"
    recent = if looks_back { @objects[..] } else { [] }
    var (listed, end) = phrases.read_objects(catalog, tokens, joiner.end, recent)
    if joiner.is_using {
      listed = new_parts(listed)
      is_fitting = fits(commands, @particle) or fits(commands, particles.after(tokens, end))
      if listed.is_empty() or not is_fitting {
        at += 1
        continue
      }
    }

    at = end
    doubtful = if joiner.is_firm {
      []
    } else {
      listed.filter_map(object => likely_part(object, tokens, joiner.end))
    }

    if not joiner.is_firm and not phrases.has_part(listed) and doubtful.is_empty() { continue }

    is_own = joiner.is_firm
      or key_at(tokens, joiner.end) is "its" | "their"
      or listed.any(object => object is :part(Target { age: :new, .. }))
    is_description = not joiner.is_firm and describes(tokens, end, is_own)

    // The verb's particle may come last, as in "take the plug with its washer out".
    particle = clauses.particle_for(tokens, commands, listed, end)
    can_be_the_verbs = not is_description
      or (is_own and particles.leads_off(particle))
      or (leads_to_place(tokens, end) and clauses.moves_parts(commands, particle))
    gives_particle = can_be_the_verbs
      and clauses.is_plain_work(commands, @particle)
      and not clauses.is_plain_work(commands, particle)
    if gives_particle { @particle = particle }

    if is_description and not gives_particle {
      has_description = true
    } else {
      @join(listed, joiner, commands)
      @doubtful.append(doubtful)
    }

    @end = end
  }

  if not has_description { @read_rest_of_list(catalog, tokens, at) }
  if @next is none { @read_doubtful(catalog, tokens, at, has_description) }
}

// The seal in "a new gasket and seal" may be new too, so it's kept, to be flagged.
fn new_parts(listed: [Object]) -> List<Object> {
  var found = List<Object>()
  for target in phrases.targets_of(listed) {
    may_be_new = target.is_bare and target.age == :unstated and not found.is_empty()
    if target.age == :new or may_be_new { found.push(:part(target)) }
  }

  found
}

fn fits(commands: [Command], particle: Particle?) -> Bool {
  clauses.meanings_of(commands, particle).any(((verb, _)) => verb is :fit | :renew)
}

// Returns the part in a longer name that's no tool, as in "its copper washer" and "the washer
// intact". The list that it's in starts at `start`.
fn likely_part(object: Object, tokens: [Token], start: Size) -> Target? {
  :longer_name(target, name) = object else return none
  is_part = key_at(tokens, start) is "its" | "their"
    or name.cut_last(' ').1 is some(
      "intact" | "undamaged" | "unbroken" | "whole" | "included" | "inside" | "too" | "also"
    )
  if is_part { target } else { none }
}

// Finds the parts that are listed after the clause, but may be places, tools or alternatives.
fn Group.read_doubtful(
  edit self,
  catalog: Catalog,
  tokens: [Token],
  clause_end: Size,
  has_description: Bool,
) {
  var at = clause_end
  loop {
    var start = after_links(tokens, at)
    while key_at(tokens, start) is "or" | "else" | "plus" { start = after_links(tokens, start + 1) }
    if start == at or not phrases.starts_object(catalog, tokens, start) { return }
    if clauses.opens_command(catalog, tokens, start) { return }

    (objects, end) = phrases.read_objects(catalog, tokens, start, [])
    may_describe = has_description or tokens[start - 1].key == ","
    if not (may_describe and describes(tokens, end, false)) and not @puts_elsewhere(tokens, end) {
      for object in objects {
        target = object.target() else continue
        is_part = ends_with_name(tokens, target) or likely_part(object, tokens, start) is not none
        if is_part { @doubtful.push(target) }
      }
    }

    at = end
    while at < tokens.size and not ends_clause(catalog, tokens, at) { at += 1 }
  }
}

// "The paper gasket" does, and "the gasket scraper" doesn't.
fn ends_with_name(tokens: [Token], target: Target) -> Bool {
  after = tokens.partition_point(token => token.end <= target.end)
  phrases.phrase_end(tokens, after) == after
}

// Whether later objects that end here have a place of their own, as the key does in "put the seal
// in the bin, and the key in a tray".
fn Group.puts_elsewhere(self, tokens: [Token], end: Size) -> Bool {
  at = clauses.after_manner(tokens, end)
  @particle == :in_the_bin and tokens.get(at)?.is_word == true and leads_to_place(tokens, at)
}

// Whether some of the pieces are then taken back, as in "the screws but one". Only after a stated
// number can "leaving one in place" be about the others.
pub fn Group.has_exception(self, catalog: Catalog, tokens: [Token]) -> Bool {
  targets = phrases.targets_of(@objects).filter(target => target.count != 1)
  if targets.is_empty() { return false }
  for at in @end..tokens.size {
    if tokens[at].key == ";" or clauses.is_command(catalog, tokens, at) { break }
    is_exception = match (tokens[at].key[..], key_at(tokens, at + 1)) {
      ("except", "for") | ("apart", "from") | ("other", "than") => names_pieces(tokens, at + 2)
      ("except", _) => names_pieces(tokens, at + 1)
      ("but", _) => phrases.is_bare_count(tokens, at + 1)
      ("leave" | "leaving", _) =>
        phrases.is_bare_count(tokens, at + 1) and targets.any(target => target.count is none)
      else => false
    }

    if is_exception { return true }
  }

  false
}

// Whether this verb would move what a pronoun stands for, past another part that it might mean.
pub fn Group.skips_part(self, verb: Verb) -> Bool {
  @objects.any(object => object is :skipped(_))
    and not @objects.all(object => object is :skipped(_) or object.is_done_by(verb))
}

// A part isn't skipped if the command is about it too, as in "with a new washer, refit it".
fn Group.settle_skipped(edit self) {
  named = @objects.filter_map(object => object.target()?.part)
  @objects.retain(object => not (object is :skipped(part) and named.has(part)))
}

// Whether the rest of the clause puts the objects that end here in the bin, whatever its verb.
pub fn leads_to_bin(catalog: Catalog, tokens: [Token], end: Size) -> Bool {
  for at in end..tokens.size {
    word = tokens[at].key
    is_way = word is "in" | "into" or (word == "to" and tokens[at - 1].key is not "next" | "close")
    if is_way and particles.is_scrap_bin(tokens, at + 1) { return true }
    is_aside = key_at(tokens, at + 1) is "if" | "in" | "into"
    if word == "," and not is_aside { break }
    if word is ";" | "and" | "or" | "then" | "but" | "without" or phrases.is_negation(word) {
      break
    }

    if clauses.is_command(catalog, tokens, at) { break }
  }

  false
}

fn names_pieces(tokens: [Token], at: Size) -> Bool {
  phrases.is_determiner(key_at(tokens, at)) or phrases.is_bare_count(tokens, at)
}

// Adds the parts of a sentence that starts as "Together with its washer, remove the plug" does.
fn Group.read_opening(edit self, catalog: Catalog, tokens: [Token], commands: [Command]) {
  joiner = joiner_at(tokens, 0) else return
  (listed, end) = phrases.read_objects(catalog, tokens, joiner.end, [])
  if key_at(tokens, end) != "," { return }
  if not joiner.is_using {
    @join(listed, joiner, commands)
  } else if fits(commands, @particle) {
    @join(new_parts(listed), joiner, commands)
  }
}

// After plain "with", whatever isn't a listed part is a tool.
fn Group.join(edit self, listed: [Object], joiner: Joiner, commands: [Command]) {
  // "Align the gear with the key" isn't work on the key.
  if not joiner.is_firm and not clauses.moves_parts(commands, @particle) { return }

  earlier = phrases.targets_of(@objects)
  for target in phrases.targets_of(listed) {
    match earlier.first_where(other => other.part == target.part) {
      // "Replace the seal with a new seal" only says what takes its place.
      some(other) if is_renewal(commands) and (not joiner.is_firm or target.age == :new) => {
        replaced = @objects.find(:part(other)) else continue
        @objects[replaced] = :part(Target { ..other, has_definite_successor: target.is_the_new() })
        continue
      }
      // In "refit them with new washers", the old washers are no longer among "them".
      some(other) if other.is_joined and other.start == earlier[0].start =>
        @objects.retain(object => object != :part(other))
      else => {}
    }

    @objects.push(:part(Target { ..target, is_joined: true }))
  }

  if not joiner.is_firm { return }
  for object in listed {
    match object {
      :longer_name(target, name) =>
        @objects.push(:longer_name(Target { ..target, is_joined: true }, name))
      :unknown(name) => @unlisted.push(name)
      :part(_) | :fluid(_, _) | :untracked(_) | :skipped(_) => {}
    }
  }
}

fn is_renewal(commands: [Command]) -> Bool {
  commands.any(command => verbs.plain_meaning(command.word) == :renew)
}

// Whether the words after a list say how its parts stand, as in "with the cover off".
fn describes(tokens: [Token], list_end: Size, is_own: Bool) -> Bool {
  var at = clauses.after_manner(tokens, list_end)
  while key_at(tokens, at) is "still" | "now" { at = clauses.after_manner(tokens, at + 1) }
  next = key_at(tokens, at + 1)
  match key_at(tokens, at) {
    _ if phrases.is_at_reassembly(tokens, at) => false
    "removed" | "fitted" | "aside" | "up" | "down" => true
    "to" => next == "one"
    "in" => next is "place" | "position" | "situ" | "," | "." | ";" | ""
    "on" | "off" | "out" | "away" | "free" | "clear" =>
      next is not "it" | "them" and not (is_own and leads_to_place(tokens, at))
    else => false
  }
}

// Whether a part is moved to or from a place, as in "off the shaft" and "gently out of the
// housing". "Completely off the gearbox" only says where it is.
fn leads_to_place(tokens: [Token], start: Size) -> Bool {
  at = clauses.after_manner(tokens, start)
  is_degree = key_at(tokens, start) is "completely" | "entirely" | "fully" | "partly"
  if is_degree and particles.is_outward(key_at(tokens, at)) { return false }
  phrases.is_determiner(key_at(tokens, at + 1)) and key_at(tokens, at + 3) != "way"
}

// After this, a "with" is about something else, as in "so that it lines up with the key". It ends
// sooner than `pouring.item_end` or `fittings.command_end`, since going too far would move a part.
pub fn ends_clause(catalog: Catalog, tokens: [Token], at: Size) -> Bool {
  (word, next) = (key_at(tokens, at), key_at(tokens, at + 1))
  match word {
    "," => joiner_at(tokens, at + 1) is none
    "and" => joiner_at(tokens, at) is none
    "that" | "which" | "until" | "plus" => true
    "to" => not phrases.starts_object(catalog, tokens, at + 1)
    "flush" | "level" | "line" | "aligned" | "contact" | "mesh" | "square" => next == "with"
    "using" | "including" => false
    else => not tokens[at].is_word
      or clauses.is_break(tokens, at)
      or (word.ends_with("ing") and phrases.is_determiner(next))
      or clauses.is_command(catalog, tokens, at)
  }
}

// Finds the second objects in "remove the cover, then the seal" and "take the cover off and the
// seal out", or else an unlisted name that stands in their place.
fn Group.read_rest_of_list(edit self, catalog: Catalog, tokens: [Token], clause_end: Size) {
  start = after_links(tokens, clause_end)
  if start == clause_end { return }
  link = tokens[clause_end..start].map(token => token.key[..])
  is_sequence =
    link.any(word => is_sequence_word(word) or word is "followed" | "well") and not link.has("if")

  // After "from the housing", a plain "and" may add another place.
  is_listing =
    link.has("and") and (link.has(",") or clauses.after_manner(tokens, @end) == clause_end)

  (objects, end) = phrases.read_objects(catalog, tokens, start, [])
  if phrases.is_about_part(objects) {
    after = key_at(tokens, clauses.after_manner(tokens, end))
    is_moved = particles.is_outward(after)
      or (after is "from" | "to" | "into" | "onto" and leads_to_place(tokens, end))
      or leads_to_bin(catalog, tokens, end)
    is_item = is_listing and (phrases.has_part(objects) or after is "." | "")
    if is_sequence or is_moved or is_item { @next = start }
    return
  }

  // With no "the", a word after "then" is more likely a verb, as in "then wait".
  name_start = phrases.after_modifiers(catalog, tokens, start)
  is_named = if name_start > start {
    is_sequence or is_listing
  } else {
    is_listing and not is_sequence
  }

  name_end = phrases.unlisted_name_end(catalog, tokens, name_start) else return
  name = tokens[name_start..name_end]
  is_like_part = name.any(token => catalog.has_name_ending(token.key))
  is_last_item = key_at(tokens, name_end) is "." | "" and not is_everyday_verb(name[0].key)
  if is_named and (is_like_part or is_last_item) { @unlisted.push(words.phrase_key(name)) }
}

// These often have no "the", as in "and use gloves".
fn is_everyday_verb(word: Str) -> Bool {
  word is "allow" | "drain" | "let" | "repeat" | "use" | "wait" | "wear"
}

fn is_sequence_word(word: Str) -> Bool { word is "then" | "also" | "next" | "finally" | "lastly" }

// Skips the words between two parts of a list, such as ", and then" or "and, if worn,".
pub fn after_links(tokens: [Token], start: Size) -> Size {
  var at = start
  loop {
    word = key_at(tokens, at)
    if word is "," | "and" or is_sequence_word(word) {
      at += 1
    } else if word == "followed" and key_at(tokens, at + 1) == "by" {
      at += 2
    } else if words.phrase_key(tokens[at..].first_items(3)) == "as well as" {
      at += 3
    } else if word == "if" and key_at(tokens, at + 2) == "," {
      at += 3
    } else {
      return at
    }
  }
}
