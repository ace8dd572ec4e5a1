// Reads the commands about fluids, such as "drain the oil". The words are also read for parts, as
// they would be if every fluid were untracked.
import ./clauses
import ./joining
import ./measures
import ./parts { Catalog, Meaning }
import ./phrases { Object }
import ./verbs { FluidVerb }
import ./words { Token, key_at }

pub data Pouring { verb: FluidVerb, fluid: Size, has_other_amount: Bool = false }

// Returns what the word at `at` says to do to fluids, if it's a command about any. "It" and
// "them" stand for `recent`.
pub fn read(catalog: Catalog, tokens: [Token], at: Size, recent: [Object]) -> List<Pouring> {
  verb = verb_at(catalog, tokens, at) else return []
  first = objects_start(tokens, at)
  var found = List<Pouring>(), start = first
  var words_start = start  // Where the words about the next fluid start.
  loop {
    var named = name_in(catalog, tokens, start)
    if verb == :fill {
      // "Fill the seal with oil" is just work on the seal.
      if named?.meaning.is_part() == true { return found }
      if phrases.is_about_part(recent) and key_at(tokens, start) is "it" | "them" { return found }
      if named is none { named = name_after_with(catalog, tokens, start) }
    }

    end = item_end(tokens, named?.end else start)
    fluids: List<Size> = match named?.meaning {
      some(:fluid(fluid)) => [fluid]
      _ if start == first and looks_back(tokens, start, verb == :fill) => phrases.fluids_of(recent)
      else => []
    }

    for fluid in fluids {
      amount = catalog.fluids[fluid].amount
      has_other_amount = measures.contradict(catalog, tokens[words_start..end], amount)
      found.push(Pouring { verb, fluid, has_other_amount })
    }

    if not fluids.is_empty() { words_start = end }
    start = next_item(catalog, tokens, end, verb) else return found
  }
}

// Whether a command starts here that suits this many earlier fluids, as "discard it" does.
pub fn could_refer_to(catalog: Catalog, tokens: [Token], at: Size, fluid_count: Size) -> Bool {
  verb = verb_at(catalog, tokens, at)
  is_discarding =
    tokens[at].key is "discard" | "dispose" and clauses.is_command(catalog, tokens, at)
  if verb is none and not is_discarding { return false }
  start = objects_start(tokens, if key_at(tokens, at + 1) == "of" { at + 1 } else { at })
  match key_at(tokens, start) {
    "it" => fluid_count == 1
    "them" => fluid_count > 1
    else => looks_back(tokens, start, verb == :fill)
  }
}

// "Fill it with solvent" isn't about an earlier fluid, but "refill it with 2 L" is.
fn looks_back(tokens: [Token], start: Size, is_filling: Bool) -> Bool {
  rest = tokens[start..item_end(tokens, start)]
  if is_filling and rest.find_where(token => token.key == "with") is some(with_at) {
    return key_at(rest, 0) is "it" | "them" | "with"
      and measures.number_after_hedges(rest, with_at + 1) is not none
      and not rest.any(token => token.key == "of")
  }

  // The object is left out in "check the oil and refill if need be".
  key_at(tokens, start) is "it" | "them" | "" | "." | "!" | "," | ";" | "if" | "as" | "when"
}

fn verb_at(catalog: Catalog, tokens: [Token], at: Size) -> FluidVerb? {
  if catalog.fluids.is_empty() { return none }
  verb = try verbs.fluid_meaning(tokens[at].key)

  // "Drain plug" is a name, and so is "change of oil".
  if catalog.name_at(tokens[at..]) is some((_, size)) and size > 1 { return none }
  if key_at(tokens, at + 1) == "of" { return none }
  is_command = clauses.is_placed_as_command(catalog, tokens, at) or is_order_to_fill(tokens, at)
  if is_command { verb } else { none }
}

// "Remember to fill with oil" needs no object to be one, but "allow it to fill with oil" isn't.
fn is_order_to_fill(tokens: [Token], at: Size) -> Bool {
  at > 1
    and (tokens[at - 1].key is "to" | "so" | "necessary"
      or words.phrase_key(tokens[at - 2..at]) is "you must" | "you should")
    and key_at(tokens, objects_start(tokens, at)) == "with"
    and not tokens[..at].any(
      token => token.key is "allow" | "allowing" | "wait" | "cause" | "causes"
    )
}

// Skips a verb's particles, and the verbs that share its objects, as in "drain off and discard".
fn objects_start(tokens: [Token], verb: Size) -> Size {
  var at = verb + 1
  loop {
    at = clauses.after_manner(tokens, at)
    while key_at(tokens, at) is "up" | "down" | "off" | "out" | "away" | "in" | "back" { at += 1 }
    next = phrases.after_separator(tokens, at) else return at
    word = tokens.get(next) else return at
    if not word.is_word or not phrases.could_be_verb(word.key) or word.key.ends_with("ing") {
      return at
    }

    at = next + 1
  }
}

type Name { meaning: Meaning, end: Size }

// Finds the part that the phrase at `start` is about, or the fluid whose name it ends with. So "the
// old gear oil" is the oil, but "the oil filter" isn't.
fn name_in(catalog: Catalog, tokens: [Token], start: Size) -> Name? {
  var at = start
  while at < tokens.size {
    word = tokens[at].key
    if catalog.name_or_possessive_at(tokens[at..]) is some((meaning, size)) {
      is_found = match meaning {
        :fluid(_) =>
          ends_name(catalog, tokens, at + size) or key_at(tokens, at + size) is "of" | "iso" | "sae"
        :singular(_) | :plural(_) => not starts_fluid(catalog, tokens, at + size)
        :untracked => false
      }

      if is_found { return Name { meaning, end: at + size } }
      at += size
    } else if measures.number_after_hedges(tokens, at) is some(number_at) {
      // A unit may be a part's name too, as in "1 cartridge of grease".
      has_unit =
        key_at(tokens, number_at + 2) == "of" and starts_fluid(catalog, tokens, number_at + 3)
      at = number_at + if has_unit { 3 } else { 1 }
    } else if phrases.is_determiner(word)
        or phrases.is_adverb(word)
        or measures.is_in_number(tokens, at) {
      at += 1
    } else if word is "is" | "are" or ends_name(catalog, tokens, at) {
      break
    } else {
      at += 1
    }
  }

  none
}

// Finds the fluid in "the gearbox to the mark with fresh oil".
fn name_after_with(catalog: Catalog, tokens: [Token], start: Size) -> Name? {
  for at in start..item_end(tokens, start) {
    if tokens[at].key != "with" { continue }
    if name_in(catalog, tokens, at + 1) is some(name) and name.meaning is :fluid(_) { return name }
  }

  none
}

fn starts_fluid(catalog: Catalog, tokens: [Token], at: Size) -> Bool {
  catalog.name_at(tokens[at..]) is some((:fluid(_), _))
}

fn ends_name(catalog: Catalog, tokens: [Token], at: Size) -> Bool {
  phrases.is_phrase_end(tokens, at)
    or tokens[at].key is "via" | "till" | "once" | "unless" | "afterward" | "afterwards"
    or tokens[at].key is "right" | "twice" | "every" | "rather" | "instead"
    or clauses.runs_on(catalog, tokens, at)
}

// Returns where all that's said of one object ends, as after "the oil into a clean tray". Unlike
// `joining.ends_clause`, this goes on to find the fluid in "fill the sump until level with oil",
// and the amount in "with oil: 2 L". It stops at "together with", since fluids are listed and never
// joined.
fn item_end(tokens: [Token], start: Size) -> Size {
  for at in start..tokens.size {
    next = key_at(tokens, at + 1)
    is_end = match tokens[at].key {
      "," => next is not "using" | "with" and not adds_amount(tokens, at)
      "and" => true
      "together" | "along" => next == "with"
      else => clauses.is_break(tokens, at)
    }

    if is_end { return at }
  }

  tokens.size
}

// The comma in "oil, about 2 L" does, but the one in "oil, 2 L of water" starts another object.
fn adds_amount(tokens: [Token], comma: Size) -> Bool {
  number_at = measures.number_after_hedges(tokens, comma + 1) else return false
  measures.is_in_number(tokens, comma) or key_at(tokens, number_at + 2) != "of"
}

// Returns where the verb's next object starts, if its list goes on.
fn next_item(catalog: Catalog, tokens: [Token], end: Size, verb: FluidVerb) -> Size? {
  var start = joining.after_links(tokens, end)
  if key_at(tokens, start) is "together" | "along" and key_at(tokens, start + 1) == "with" {
    start += 2
  }

  is_object = phrases.starts_object(catalog, tokens, start)
    or measures.number_after_hedges(tokens, start) is not none
  if start == end or not is_object { return none }

  // "Oil" is a verb in "replace the seal and oil lightly", and in "… and oil all the bearings".
  is_verb = verbs.plain_meaning(tokens[start].key) is not none
    and catalog.name_at(tokens[start..]) is some((_, 1))
    and (phrases.starts_object(catalog, tokens, start + 1)
      or (verb == :change and clauses.after_manner(tokens, start + 1) > start + 1))
  if is_verb { none } else { start }
}
