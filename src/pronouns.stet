// Works out what "it" and "them" stand for, when their sentence has named parts outside its
// commands, as "if the seal is worn, replace it" does.
import ./clauses
import ./parts { Catalog }
import ./phrases { Object, Target }
import ./verbs { Verb }
import ./words { Token, key_at }

// What the words before a name make of it. A `topic` is in a condition or a check, which opens at
// that token. A `bystander` follows "without", "taking care not to" and the like.
type Role = plain | topic(opening: Size) | tool | bystander

// A part's name, at some token. It has no target if it can't be what a pronoun means.
pub type Mention {
  at: Size,
  part: Size,
  role: Role,
  target: Target? = none,
  is_plural: Bool = false,
  follows_pronoun: Bool = false,
}

// Finds the names in a sentence. `earlier` is what the sentence before it was about.
pub fn mentions_in(catalog: Catalog, tokens: [Token], earlier: [Object]) -> List<Mention> {
  var found = List<Mention>(), role = Role.plain, at: Size = 0
  var has_pronoun = false, has_other_thing = false
  while at < tokens.size {
    word = tokens[at].key
    name = catalog.name_or_possessive_at(tokens[at..])
    if name is some((:singular(part) | :plural(part), size)) {
      start = phrase_start(tokens, at)
      target = exact_target(catalog, tokens, start, at, at + size)
      is_verb = start == at and reads_as_verb(tokens, at + size)
      if role == :plain and is_subject(tokens, start, at + size) { role = :topic(start) }

      // The cover only says where the hose is in "the hose behind the cover".
      is_in_passing = role is :tool | :bystander or (has_other_thing and tokens[start].key != "of")
      is_tool = role == :tool and target is none and names_tool(tokens, at)
      if not is_verb and not is_tool {
        found.push(Mention {
          at,
          part,
          role,
          target: if is_in_passing { none } else { target },
          is_plural: name is some((:plural(_), _)),
          follows_pronoun: has_pronoun,
        })
      }

      at += size
      continue
    }

    if role is :topic(_)
        and name is none
        and key_at(tokens, at - 1) == "the"
        and shortened(catalog, word, found, earlier) is some(part) {
      found.push(Mention { at, part, role })
    }

    if role_from(catalog, tokens, at, role) is some(next) {
      (role, has_other_thing) = (next, false)
    }

    has_pronoun = has_pronoun or word is "it" | "them"
    has_other_thing = (has_other_thing and word != "and")
      or (name is not none and role == :plain)
      or (key_at(tokens, at - 1) == "the" and not phrases.is_determiner(word))
    at += name?.1 else 1
  }

  found
}

// Returns the role that this word gives to the names after it, if it gives any.
fn role_from(catalog: Catalog, tokens: [Token], at: Size, role: Role) -> Role? {
  (previous, word, next) = (key_at(tokens, at - 1), tokens[at].key, key_at(tokens, at + 1))
  is_opening = clauses.starts_clause(tokens, at)
  match word {
    "using" | "use" | "apply" => :tool
    "with" if role is not :topic(_) => :tool
    "without" | "avoid" => :bystander
    "not" if next == "to" => :bystander
    "if" | "when" | "whenever" | "unless" | "where" | "should" if is_opening => :topic(at)
    "look" | "see" | "reuse" if role != :bystander => :topic(at)
    "sure" if previous is "make" | "be" => :topic(at)
    "it" | "them" if role is :topic(_) => :plain
    // A list of tools or bystanders goes on past its commas.
    "," if role is :tool | :bystander and phrases.is_determiner(next) => none
    "," | ";" | ":" => :plain
    _ if is_opening and verbs.is_observing(word) => :topic(at)
    _ if is_opening and word.ends_with("ing") and word != "looking" => :bystander
    _ if role != :bystander and clauses.is_command(catalog, tokens, at) => :plain
    else => none
  }
}

// Whether a bare name that ends here is a verb, as in "seal the hole" and "seal and refit it".
// Unlike in `clauses.opens_with_name`, the name may be a subject here. So "both" doesn't count,
// since "if bearings both leak" is about the bearings.
fn reads_as_verb(tokens: [Token], end: Size) -> Bool {
  clauses.shows_verb(key_at(tokens, end))
    or (end == 1
      and key_at(tokens, 1) == "and"
      and verbs.plain_meaning(key_at(tokens, 2)) is not none)
}

// Tells "a bearing puller" and "the Allen key" from "the seal lip" and "the inner bearing".
fn names_tool(tokens: [Token], name_at: Size) -> Bool {
  tokens[..name_at].last_items(2).all(token => token.key != "the")
    or tools.has(key_at(tokens, phrases.phrase_end(tokens, name_at) - 1))
}

const tools: List<Text> = [
  "drift", "driver", "extractor", "key", "pick", "pliers", "puller", "scraper", "spanner", "tool",
  "wrench",
]

// Whether these words open a statement, as in "the seal is worn, so replace it".
fn is_subject(tokens: [Token], start: Size, end: Size) -> Bool {
  (clauses.starts_clause(tokens, start) or key_at(tokens, start - 1) is "as" | "since" | "because")
    and key_at(tokens, end) is "is" | "are" | "has" | "have"
}

// Goes back from a name over words such as "one of the old".
fn phrase_start(tokens: [Token], name_at: Size) -> Size {
  var start = name_at
  while start > 0 and phrases.is_modifier(tokens[start - 1].key) { start -= 1 }
  start
}

// Reads a name with the words before it, unless it's in a longer one, such as "the pump seal" or
// "the seal lip". In "the seal leaks" and "the bearings turn", the next word is a verb.
fn exact_target(
  catalog: Catalog,
  tokens: [Token],
  start: Size,
  name_at: Size,
  end: Size,
) -> Target? {
  previous = key_at(tokens, name_at - 1)
  is_described = start == name_at
    and not clauses.starts_clause(tokens, name_at)
    and phrases.could_be_in_name(previous)
    and not verbs.is_observing(previous)
    and previous is not "sure" | "this" | "these" | "either"
  if is_described { return none }
  [:part(target)] = phrases.read_objects(catalog, tokens[..end], start, []).0 else return none

  next = key_at(tokens, end)
  is_verb = catalog.name_at(tokens[name_at..]) is some((:plural(_), _))
    or not phrases.could_be_in_name(next)
    or next is "be" | "still"
    or next.ends_with("ed")
    or (next.ends_with("s") and not next.ends_with("ss") and key_at(tokens, end + 1) != "are")
  if is_verb or phrases.is_phrase_end(tokens, end) { target } else { none }
}

// Returns the sealing washer for "the washer". If several names end that way, it's the latest one
// that has been used.
fn shortened(catalog: Catalog, word: Str, found: [Mention], earlier: [Object]) -> Size? {
  if not catalog.has_name_ending(word) { return none }
  used = earlier.filter_map(object => object.target()?.part) + found.map(mention => mention.part)
  used.last_where(part => has_ending(catalog.parts[part], word))
    else catalog.parts.find_where(part => has_ending(part, word))
}

fn has_ending(part: parts.Part, word: Str) -> Bool {
  [part.name[..], part.plural[..]].any(name => words.tokens(name).last()?.key == word)
}

// Returns what a pronoun stands for in the command at token `at`, or none if that's just `recent`.
// Those are the last objects that were read, and start at `recent_at` if they're in this sentence.
pub fn referents(
  tokens: [Token],
  at: Size,
  mentions: [Mention],
  recent: [Object],
  recent_at: Size?,
) -> List<Object>? {
  named = mentions[..mentions.partition_point(mention => mention.at < at)]
  if named.is_empty() { return none }
  targets = phrases.targets_of(recent)

  // In "check it against the gear and discard it", the part is still an earlier sentence's.
  is_own = recent_at is not none
    and targets.all(target => named.any(mention => mention.part == target.part))
  since = recent_at else 0
  rivals = named.filter(mention => match mention.role {
    _ if not is_own => true
    :topic(opening) if not targets.is_empty() => opening >= since
    :topic(_) | :plain if targets.is_empty() => mention.at >= since
    else => false
  })

  first = try rivals.first()
  same = targets.filter(target => target.part == first.part)
  is_one_part = rivals.all(mention => mention.part == first.part)
    and (not is_own or targets.is_empty() or not same.is_empty())
  pronoun = tokens[at..].first_where(token => phrases.is_pronoun(token.key))?.key else ""
  for mention in reverse rivals {
    target = mention.target else continue
    is_contested = mention.follows_pronoun and not is_own and not targets.is_empty()
    if is_one_part and not is_contested and mention.agrees_with(pronoun) {
      meant = same.last_where(earlier => is_same_pieces(earlier, target)) else target
      return [:part(Target { ..meant, is_joined: false, is_earlier: false })]
    }
  }

  if not is_own and not phrases.is_about_part(recent) { return none }

  // A step that only repeats the last one would have no flag, but it may be about a rival.
  var unsure: List<Object> = recent
  if recent_at is none or rivals.any(mention => mention.role is :topic(_)) {
    for edit object in unsure {
      if edit object is :part(target) and rivals.any(mention => mention.part != target.part) {
        target.moved_by = none
      }
    }
  }

  for mention in rivals { unsure.push_unique(:skipped(mention.part)) }
  unsure
}

// Returns what a pronoun stands for once a command has acted on `objects`. `earlier` is what it
// stood for after the same command's other objects, if any came first.
pub fn after_command(
  earlier: [Object],
  take objects: List<Object>,
  last_move: Verb?,
) -> List<Object> {
  var meant = objects

  // After "the key, then the gear", "it" is the gear, and "them" can only be both.
  if meant is [:part(Target { count: some(1), .. })] {
    others = phrases.targets_of(earlier)
      .map(target => Object.part(Target { ..target, is_joined: true, is_earlier: true }))
    meant = others + meant
  }

  // In "remove the new shim and refit it", "it" is on the bench, and isn't another new one.
  if last_move is some(:remove | :discard) {
    for edit object in meant { object.forget_new() }
  }

  meant
}

fn Mention.agrees_with(self, pronoun: Str) -> Bool {
  is_one = @target?.count == some(1)
  match pronoun {
    "it" => is_one or not @is_plural
    "them" => not is_one
    else => true
  }
}

// Whether a name only repeats an earlier one, as "the seal" does after "a new seal".
fn is_same_pieces(earlier: Target, named: Target) -> Bool {
  age = if earlier.moved_by == :renew { phrases.Age.new } else { earlier.age }
  (named.count == earlier.count or (named.count is none and earlier.count != 1))
    and (named.pick is none or (named.age == age and age != :unstated))
}
