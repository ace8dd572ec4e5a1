// The parts file, which says what a machine is made of, what blocks access to what, which pieces
// have to be replaced, and what fluids it holds.
import unicode
import ./amounts { Amount }
import ./words { Token }

pub type Count = Int where it >= 1

// A part is known by its position in the catalog. It may have several identical pieces.
pub data Part {
  name: Text,
  plural: Text,
  quantity: Count = 1,
  order_number: Text = "",
  // A piece that has been taken off mustn't be fitted again.
  is_single_use: Bool = false,
  // The parts that can't be reached while any piece of this one is fitted.
  beneath: List<Size> = [],
  // The parts whose fitted pieces are spoiled when any piece of this one comes off.
  spoils: List<Size> = [],
  // How many layers of parts lie over this one.
  depth: Int = 0,
  // Added to the drafted sentence that fits this part, such as a torque.
  fitting_note: Text = "",
}

pub fn Part.noun(self, count: Int) -> Str {
  if count == 1 { @name } else { @plural }
}

// A cover's depth is less than that of each part that it blocks. So none block each other in a
// circle, and sorting by depth puts a cover before all that lies beneath it.
pub spec fn is_layered(parts: [Part]) -> Bool {
  every cover in parts { is_over_its_parts(cover, parts) }
}

spec fn is_over_its_parts(cover: Part, parts: [Part]) -> Bool {
  every inner in cover.beneath { inner < parts.size and cover.depth < parts[inner].depth }
}

// A fluid is known by its position in the catalog too.
pub data Fluid {
  name: Text,
  amount: Amount,
  // The part that lets it out, and the others that keep it in.
  drain: Size,
  holders: List<Size> = [],
  filler: Size? = none,
  order_number: Text = "",
  // Added to the drafted sentence that fills it, such as a grade.
  filling_note: Text = "",
}

// Whether the fluid runs out if a piece of this part is off.
pub fn Fluid.is_kept_in_by(self, part: Size) -> Bool { part == @drain or @holders.has(part) }

// Each filler is a single piece that nothing blocks, with no other role for any fluid.
pub spec fn has_sound_fillers(fluids: [Fluid], parts: [Part]) -> Bool {
  every id in 0..fluids.size { has_sound_filler(id, fluids, parts) }
}

spec fn has_sound_filler(id: Int, fluids: [Fluid], parts: [Part]) -> Bool {
  filler = fluids[id].filler else return true
  filler < parts.size
    and parts[filler].quantity == 1
    and (every part in parts { not part.beneath.has(filler) })
    and every other, fluid in fluids {
      fluid.drain != filler
        and not fluid.holders.has(filler)
        and (other >= id or fluid.filler != filler)
    }
}

// What a name stands for. `untracked` is for things such as sealant, which aren't counted.
pub type Meaning = singular(Size) | plural(Size) | fluid(Size) | untracked

pub fn Meaning.is_part(self) -> Bool { self is :singular(_) | :plural(_) }

pub type Catalog {
  pub readonly title: Text = "",
  pub readonly parts: List<Part> = [],
  pub readonly fluids: List<Fluid> = [],
  names: Map<Text, Meaning> = Map(),
  most_words: Size = 0,
  last_words: Set<Text> = Set(),
}
  claim is_layered(@parts)
  claim has_sound_fillers(@fluids, @parts)

// Finds the longest name that `phrase` starts with, and returns how many tokens it has.
pub fn Catalog.name_at(self, phrase: [Token]) -> (Meaning, Size)? {
  for size in reverse 0..min(phrase.size, @most_words) {
    if @names.get(words.phrase_key(phrase[..size + 1])) is some(meaning) {
      return (meaning, size + 1)
    }
  }

  none
}

// Like `name_at`, but also finds the name in "cover screw's head".
pub fn Catalog.name_or_possessive_at(self, phrase: [Token]) -> (Meaning, Size)? {
  plain = @name_at(phrase)
  last = phrase.first_items(@most_words).find_last_where(token => token.key.ends_with("'s"))
    else return plain
  if plain is some((_, size)) and size > last { return plain }
  meaning = @names.get(words.phrase_key(phrase[..last + 1]).trim_suffix("'s")) else return plain
  (meaning, last + 1)
}

// Whether a part's name ends with this word, as "sealing washer" does with "washer".
pub fn Catalog.has_name_ending(self, word: Str) -> Bool { @last_words.has(word) }

pub data Mistake { line_number: Int, message: Text }

// A line of the file, such as "quantity: 4".
type Field { line_number: Int, key: Text, value: Text }

fn Field.mistake(self, message: Str) -> Mistake { Mistake { line_number: @line_number, message } }

fn Field.items(self) -> List<Str> { @value.split(',').map(item => unicode.trim(item)) }

pub fn parse(text: Str) -> Catalog {
  fields = read_fields(text)
  starts = fields.count(field => field.key == "part")
  if starts == 0 {
    fail Mistake { line_number: 1, message: "there's no line such as `part: seal`" }
  }

  // The first group is about the whole machine, and each of the others is about a part or a fluid.
  var groups: List<List<Field>> = [[]]
  for field in fields {
    if field.key is "part" | "fluid" { groups.push([]) }
    groups[groups.size - 1].push(field)
  }

  var catalog = Catalog {}, part_groups = List<[Field]>(), fluid_groups = List<[Field]>()
  for field in groups[0] { catalog.read_header(field) }
  for group in groups[1..] {
    if group[0].key == "part" {
      catalog.add_part(group)
      part_groups.push(group)
    } else {
      catalog.add_name(group[0].value, :fluid(fluid_groups.size), group[0])
      fluid_groups.push(group)
    }
  }

  // A line may name a part that's listed after it, so these are read once every name is known.
  var linked = copy catalog.parts
  for id, group in part_groups {
    for field in group {
      if field.key == "blocks" { linked[id].add_blocks(field, catalog) }
      if field.key == "spoiled by" {
        for other in catalog.spoilers_of(id, field) { linked[other].spoils.push_unique(id) }
      }
    }
  }

  blocker_counts = measure_depths(edit linked)
  if find_cycle(linked, blocker_counts) is some(id) {
    fail part_groups[id][0].mistake("the {linked[id].name} ends up blocking itself")
  }

  fluids = fluid_groups.map(group => catalog.read_fluid(group))
  for id, group in fluid_groups {
    if filler_problem(id, fluids, linked) is some(problem) {
      fail required(group, "filler").mistake(problem)
    }
  }

  Catalog { ..catalog, parts: linked, fluids }
}

fn read_fields(text: Str) -> List<Field> {
  var fields = List<Field>()
  for index, line in text.lines() {
    content = unicode.trim(line)
    if content.is_empty() or content.starts_with("#") { continue }
    (key, value) = content.cut(':')
    field = Field {
      line_number: index + 1,
      key: key.trim().lower_ascii(),
      value: unicode.trim(value else ""),
    }

    if field.value.is_empty() { fail field.mistake("expected a line such as `quantity: 4`") }
    fields.push(field)
  }

  fields
}

fn Catalog.read_header(edit self, field: Field) {
  match field.key {
    "machine" => @title = field.value
    "untracked" => for name in field.items() { @add_name(name, :untracked, field) }
    else => fail field.mistake("expected `machine`, `untracked` or `part`")
  }
}

fn Catalog.add_part(edit self, group: [Field]) {
  heading = group[0]
  var part = Part { name: heading.value, plural: "" }, seen = Set<Text>()
  for field in group[1..] {
    if seen.has(field.key) and field.key is not "blocks" | "spoiled by" {
      fail field.mistake("`{field.key}` is given twice for the {part.name}")
    }

    seen.add(field.key)
    part.read_field(field)
  }

  if part.plural.is_empty() {
    part.plural = regular_plural(part.name)
      else fail heading.mistake("name the part in the singular, or give its `plural`")
  }

  @add_name(part.plural, :plural(@parts.size), heading)
  if name_key(part.name) != name_key(part.plural) {
    @add_name(part.name, :singular(@parts.size), heading)
  }

  @parts.push(part)
}

fn Part.read_field(edit self, field: Field) {
  match field.key {
    "quantity" => {
      number = field.value.to_int() else fail field.mistake("the quantity has to be a whole number")
      @quantity = Count.of(number) else fail field.mistake("the quantity has to be at least 1")
    }
    "replace" => @is_single_use = match field.value.lower_ascii() {
      "yes" => true
      "no" => false
      else => fail field.mistake("`replace` has to be yes or no")
    }
    "number" => @order_number = field.value
    "plural" => @plural = field.value
    "note" => @fitting_note = field.value
    "blocks" | "spoiled by" => {}
    else => fail field.mistake(
      "a part has `quantity`, `blocks`, `replace`, `spoiled by`, `number`, `note` and `plural`"
    )
  }
}

// Returns none for a name that looks plural already.
fn regular_plural(name: Str) -> Text? {
  lower = name.lower_ascii()
  if ["ss", "sh", "ch", "x"].any(ending => lower.ends_with(ending)) { return "{name}es" }
  if lower.ends_with("s") { return none }
  is_after_vowel = ["ay", "ey", "oy", "uy"].any(ending => lower.ends_with(ending))
  if lower.ends_with("y") and not is_after_vowel { "{name[..name.size - 1]}ies" } else { "{name}s" }
}

fn name_key(name: Str) -> Text { words.phrase_key(words.tokens(name)) }

fn Catalog.add_name(edit self, name: Str, meaning: Meaning, field: Field) {
  phrase = words.tokens(name)
  if phrase.is_empty() or name.has('(') or phrase.any(token => not token.is_word) {
    fail field.mistake("a name has to be words, with no punctuation between them")
  }

  key = words.phrase_key(phrase)
  if @names.has(key) { fail field.mistake("the name `{name}` is used twice") }
  @names[key] = meaning
  @most_words = max(@most_words, phrase.size)
  if meaning.is_part() { @last_words.add(phrase[phrase.size - 1].key) }
}

fn Part.add_blocks(edit self, field: Field, catalog: Catalog) {
  for name in field.items() { @beneath.push_unique(catalog.part_called(name, field)) }
}

fn Catalog.spoilers_of(self, id: Size, field: Field) -> List<Size> {
  part = @parts[id]
  if not part.is_single_use {
    fail field.mistake("the {part.name} needs `replace: yes` to have `spoiled by`")
  }

  spoilers = field.items().map(name => @part_called(name, field))
  if spoilers.has(id) {
    fail field.mistake("the {part.name} can't be spoiled by itself")
  }

  spoilers
}

fn Catalog.part_called(self, name: Str, field: Field) -> Size {
  match @names.get(name_key(name)) {
    some(:singular(id)) | some(:plural(id)) => id
    else => fail field.mistake("no part is called `{name}`")
  }
}

fn Catalog.read_fluid(self, group: [Field]) -> Fluid {
  name = group[0].value
  var seen = Set<Text>()
  for field in group[1..] {
    if field.key is not "amount" | "drain" | "held by" | "filler" | "number" | "note" {
      fail field.mistake("a fluid has `amount`, `drain`, `held by`, `filler`, `number` and `note`")
    }

    if seen.has(field.key) and field.key != "held by" {
      fail field.mistake("`{field.key}` is given twice for the {name}")
    }

    seen.add(field.key)
  }

  (amount, drain) = (required(group, "amount"), required(group, "drain"))
  var fluid = Fluid {
    name,
    amount: Amount.read(amount.value) else fail amount.mistake(
      "an amount is a number above zero, with up to three decimals, and a unit, as in `1.8 L`"
    ),
    drain: @part_called(drain.value, drain),
  }

  for field in group[1..] {
    match field.key {
      "held by" => for item in field.items() {
        holder = @part_called(item, field)
        if not fluid.is_kept_in_by(holder) { fluid.holders.push(holder) }
      }
      "filler" => fluid.filler = @part_called(field.value, field)
      "number" => fluid.order_number = field.value
      "note" => fluid.filling_note = field.value
      else => {}
    }
  }

  fluid
}

fn required(group: [Field], key: Str) -> read Field {
  group.first_where(field => field.key == key)
    else fail group[0].mistake("the {group[0].value} has no `{key}` line")
}

// A draft has to be able to take a filler off a whole machine, and spill nothing by that.
fn filler_problem(id: Size, fluids: [Fluid], parts: [Part]) -> Text? {
  claim (result is none) == has_sound_filler(id, fluids, parts)

  filler = try fluids[id].filler
  name = parts[filler].name
  if parts[filler].quantity != 1 { return "a filler has to be a single piece" }
  if parts.first_where(part => part.beneath.has(filler)) is some(cover) {
    return "the {name} can't be a filler, since the {cover.name} blocks it"
  }

  for other, fluid in fluids {
    if fluid.is_kept_in_by(filler) or (other < id and fluid.filler == filler) {
      return "the {name} can't be a filler, since it has another role for the {fluid.name}"
    }
  }

  none
}

// Peels off the parts from the outside in, and sets their depths. Returns how many blockers each
// has left, which is none unless some parts block each other in a circle.
fn measure_depths(edit parts: [Part]) -> List<Int> {
  claim result.size == parts.size
  claim every id, part in parts { part == Part { ..(old parts)[id], depth: part.depth } }
  claim if every count in result { count <= 0 } { is_layered(parts) }

  // What each part blocks, until it has been peeled off.
  spec var pending = parts.map(part => part.beneath)
  spec var is_peeled = parts.map(_ => false)
  var blocker_counts = List.filled(parts.size, 0)
  for at, part in parts {
    invariant blocker_counts.size == parts.size
    invariant every id, count in blocker_counts { count == blockers_of(id, pending[..at]) }

    for done, id in part.beneath {
      invariant blocker_counts.size == parts.size
      invariant every other, count in blocker_counts {
        count == blockers_of(other, pending[..at]) + part.beneath[..done].count_of(other)
      }

      blocker_counts[id] += 1
    }
  }

  var exposed = List<Size>()
  for id, count in blocker_counts {
    invariant every other in exposed { other < id }
    invariant every other, left in blocker_counts {
      exposed.count_of(other) == if other < id and left == 0 { 1 } else { 0 }
    }

    if count == 0 { exposed.push(id) }
  }

  while exposed.pop() is some(top) {
    invariant blocker_counts.size == parts.size
      and pending.size == parts.size
      and is_peeled.size == parts.size
    invariant every id, part in parts { part == Part { ..(old parts)[id], depth: part.depth } }
    invariant every id, count in blocker_counts { count == blockers_of(id, pending) }
    invariant every id in exposed { id < parts.size }
    invariant every id, count in blocker_counts {
      exposed.count_of(id) + Int(is_peeled[id]) == Int(count == 0)
    }

    invariant every id, part in parts { is_peeled[id] or pending[id] == part.beneath }
    invariant every cover in 0..parts.size {
      not is_peeled[cover] or is_over_its_parts(parts[cover], parts)
    }

    spec pending = pending.with_item_at(top, [])
    beneath = copy parts[top].beneath
    for done, id in beneath {
      invariant blocker_counts.size == parts.size
      invariant every other, part in parts {
        part == Part { ..(old parts)[other], depth: part.depth }
      }

      invariant every other, count in blocker_counts {
        count == blockers_of(other, pending) + beneath[done..].count_of(other)
      }

      invariant every other in exposed { other < parts.size }
      invariant every other, count in blocker_counts {
        exposed.count_of(other) + Int(is_peeled[other]) + Int(other == top) == Int(count == 0)
      }

      invariant every cover in 0..parts.size {
        not is_peeled[cover] or is_over_its_parts(parts[cover], parts)
      }

      invariant every inner in beneath[..done] {
        inner < parts.size and parts[top].depth < parts[inner].depth
      }

      parts[id].depth = max(parts[id].depth, parts[top].depth + 1)
      blocker_counts[id] -= 1
      if blocker_counts[id] == 0 { exposed.push(id) }
    }

    spec is_peeled = is_peeled.with_item_at(top, true)
  }

  blocker_counts
}

spec fn blockers_of(id: Size, blocked: [List<Size>]) -> Int {
  claim result >= 0

  blocked.sum(ids => ids.count_of(id))
}

// Returns a part that lies beneath itself, and so could never be taken off.
fn find_cycle(parts: [Part], blocker_counts: [Int]) -> Size? {
  claim (result is none) == every count in blocker_counts { count <= 0 }

  // Each part that's left is under another that's left, so going outward has to enter a cycle.
  var stuck = try blocker_counts.find_where(count => count > 0), seen = Set<Size>()
  while not seen.has(stuck) {
    seen.add(stuck)
    for id, part in parts {
      if blocker_counts[id] > 0 and part.beneath.has(stuck) {
        stuck = id
        break
      }
    }
  }

  stuck
}
