// Keeps track of what a procedure has last spoken of, which is what "it" and "them" stand for.
import ./parts { Catalog }
import ./phrases { Object }
import ./pouring
import ./prohibitions { Prohibition }
import ./pronouns { Mention }
import ./words { Token }

// Where some objects were named. A position is that of a token in this sentence.
type Source = last_sentence | prohibition(Size) | command(Size)

pub type Topic {
  // The last objects that were read. They're never from before the previous sentence.
  recent: List<Object> = [],
  source: Source = :last_sentence,
  // The fluids that have been drained or filled since then, and whether this sentence did that.
  poured: List<Size> = [],
  has_poured: Bool = false,
  // The names in this sentence. They're only looked for if it has a pronoun, or leaves one out.
  mentions: List<Mention> = [],
}

pub fn Topic.new() -> Topic { Topic {} }

// Only what the last sentence's own commands were about carries over.
pub fn Topic.start_sentence(edit self, catalog: Catalog, tokens: [Token]) {
  if not @has_object() { @recent.clear() }
  if not @has_poured { @poured.clear() }
  (@source, @has_poured) = (:last_sentence, false)
  @mentions.clear()
  if tokens.any(token => phrases.is_pronoun(token.key)) { @find_mentions(catalog, tokens) }
}

fn Topic.find_mentions(edit self, catalog: Catalog, tokens: [Token]) {
  if @mentions.is_empty() { @mentions = pronouns.mentions_in(catalog, tokens, @recent) }
}

// Whether a command in this sentence has had an object.
pub fn Topic.has_object(self) -> Bool { @source is :command(_) }

// Passes on what "it" or "them" would stand for in a command that starts here.
pub fn Topic.with_referents<T: Owned>(
  self,
  tokens: [Token],
  at: Size,
  use: fn([Object]) -> T,
) -> T {
  recent_at: Size? = match @source {
    :last_sentence => none
    :prohibition(start) | :command(start) => start
  }

  found = pronouns.referents(tokens, at, @mentions, @recent, recent_at) else return use(@recent)
  use(found)
}

// Reads the objects that start at `start`, for the command at `at`.
pub fn Topic.read_objects(
  self,
  catalog: Catalog,
  tokens: [Token],
  at: Size,
  start: Size,
) -> (List<Object>, Size) {
  @with_referents(tokens, at, meant => phrases.read_objects(catalog, tokens, start, meant))
}

// Returns what the command at `at` is about, if it leaves out its "it".
pub fn Topic.left_out(edit self, catalog: Catalog, tokens: [Token], at: Size) -> List<Object> {
  if not @has_object() { return [] }
  @find_mentions(catalog, tokens)
  @with_referents(tokens, at, meant => meant.filter(each => not each.is_earlier()))
}

// Turns to a command's objects. They have no position if the command left them out.
pub fn Topic.turn_to(edit self, take objects: List<Object>, at: Size?) {
  if objects.is_empty() { return }
  @recent = objects
  if at is some(start) { @source = :command(start) }
}

// "It" is the seal after "do not reuse the seal", and after "do not use a hook to remove the seal".
pub fn Topic.note_prohibition(
  edit self,
  catalog: Catalog,
  tokens: [Token],
  prohibition: Prohibition,
) {
  @poured.clear()
  if @has_object() or prohibition.names_bystander(tokens) { return }
  denied = tokens[prohibition.start..prohibition.end]
  for start in [0, denied.find_where(token => token.key == "to") else 0] {
    at = denied[start..].find_where(token => phrases.is_determiner(token.key)) else return
    (objects, _) = phrases.read_objects(catalog, denied, start + at, @recent)
    if phrases.is_about_part(objects) {
      (@recent, @source) = (objects, :prohibition(prohibition.start + start + at))
      return
    }
  }
}

pub fn Topic.note_poured(edit self, take fluids: List<Size>) {
  if not fluids.is_empty() { (@poured, @has_poured) = (fluids, true) }
}

pub fn Topic.forget_poured(edit self) { @poured.clear() }

// After "remove the plug, drain the oil", "refit it" means the plug, and "refill it" the oil.
pub fn Topic.recall_poured(edit self, catalog: Catalog, tokens: [Token], at: Size) {
  if @poured.is_empty() { return }
  if catalog.name_at(tokens[at..]) is some((meaning, _)) and meaning.is_part() {
    @poured.clear()
  } else if pouring.could_refer_to(catalog, tokens, at, @poured.size) {
    @turn_to(@poured.map(fluid => Object.fluid(fluid, :unstated)), at)
  }
}
