// The verbs that the editor understands.
import ./particles { Particle }

// `renew` swaps pieces for new ones. `work_on` moves nothing, but has to reach the part.
// `unclear` is work that may or may not take the part off, as in "ease out".
pub type Verb = remove | discard | fit | renew | work_on | unclear

pub fn Verb.moves_parts(self) -> Bool { self is not :work_on | :unclear }

pub fn Verb.takes_away(self) -> Bool { self is :remove | :discard | :renew }

// Whether a verb only says again what an earlier one did, as in "unscrew it and lift it out".
pub table repeats(verb: Verb, earlier: Verb) -> Bool {
  :remove  | :remove or :discard => true
  :discard | :discard            => true
  :fit     | :fit or :renew      => true
  _        | _                   => false
}

// No list has every verb. Whatever "Heat the bearing" means, the bearing has to be within reach.
pub fn meaning(word: Str, particle: Particle?) -> Verb {
  if meaning_with_particle(word, particle) is some(verb) { return verb }
  plain = plain_meaning(word) else :work_on
  is_unclear = plain == :work_on and particles.leads_off(particle) and not is_cleaning(word)
  if is_unclear { :unclear } else { plain }
}

pub fn is_cleaning(word: Str) -> Bool { word is "wipe" | "clean" | "wash" | "blow" | "dry" }

pub fn is_observing(word: Str) -> Bool {
  word is "check" | "inspect" | "examine" | "measure" | "test" | "ensure" | "verify" | "confirm"
}

// What a verb means by itself. Many mean something else with a particle, as in "lift off".
pub fn plain_meaning(word: Str) -> Verb? {
  match word {
    "remove" | "unscrew" | "unbolt" | "undo" | "withdraw" | "extract" | "detach" => :remove
    "unclip" | "unplug" | "unfasten" | "disconnect" => :remove
    "discard" | "scrap" | "dispose" | "bin" => :discard
    "fit" | "refit" | "install" | "reinstall" | "insert" | "attach" | "reattach" => :fit
    "mount" | "reconnect" => :fit
    "renew" | "replace" => :renew
    "inspect" | "examine" | "check" | "measure" | "mark" | "clean" | "wipe" | "oil" | "grease" =>
      :work_on
    "lubricate" | "adjust" | "turn" | "rotate" | "loosen" | "slacken" | "tighten" | "torque" =>
      :work_on
    "take" | "put" | "throw" => :work_on
    else => if is_pull(word) or is_push(word) { :work_on } else { none }
  }
}

// What a verb does to a fluid. To anything else, it means what it does without fluids.
pub type FluidVerb = drain | fill | change

pub fn fluid_meaning(word: Str) -> FluidVerb? {
  match word {
    "drain" => :drain
    "fill" | "refill" => :fill
    "replace" | "renew" | "change" => :change
    else => none
  }
}

// A few plain verbs end in "ing" too.
pub fn is_ing_form(word: Str) -> Bool {
  word.ends_with("ing") and word is not "bring" | "spring" | "swing" | "sling" | "wring"
}

// Returns "remove" for "removing", and "scrap" for "scrapping".
pub fn stem_of(word: Str) -> Text? {
  stem = try word.strip_suffix("ing")
  forms = [copy stem, "{stem}e", copy stem.first_bytes(max(stem.size - 1, 0))]
  copy try forms.first_where(form => plain_meaning(form) is not none or form == "drop")
}

// As in "a tight fit" and "a quarter turn".
pub fn is_also_noun(word: Str) -> Bool {
  is_pull(word)
    or is_push(word)
    or word is "fit" | "mount" | "insert" | "scrap" | "check" | "measure" | "mark" | "clean"
    or word is "wipe" | "oil" | "grease" | "turn" | "torque" | "bin"
}

fn is_pull(word: Str) -> Bool {
  word is "lift" | "pull" | "pry" | "prise" | "lever" | "drift" | "draw" | "scrape" | "peel" | "cut"
}

fn is_push(word: Str) -> Bool {
  word is "press" | "push" | "drive" | "slide" | "tap" | "knock" | "screw"
}

// These name what they work on after "to".
pub fn is_applying(word: Str) -> Bool { word is "apply" | "reapply" }

// Whether the word after a verb gives it a meaning of its own, as in "lift off".
pub fn takes_particle(word: Str, next: Str) -> Bool {
  meaning_with_particle(word, particles.of(next)) is not none
}

// "Put the cover on the bench" doesn't fit it, so "put" needs "back".
fn meaning_with_particle(word: Str, particle: Particle?) -> Verb? {
  match try particle {
    :outward if word == "throw" => :discard
    :outward if is_pull(word) or is_push(word) or word == "take" => :remove
    :in_the_bin if word is "throw" | "put" | "drop" => :discard
    :from if is_pull(word) or is_push(word) => :remove
    :inward if is_push(word) => :fit
    :on if word is "slide" | "screw" => :fit
    :back if word == "put" => :fit
    :back_inward if is_push(word) or word == "put" => :fit
    else => none
  }
}

// Returns the verb that this word is one slip of the fingers away from.
pub fn intended_by(word: Str) -> Text? {
  copy try common_verbs.first_where(verb => is_one_slip_apart(word.bytes, verb.bytes))
}

const common_verbs: List<Text> = ["remove", "discard", "refit", "install", "replace", "renew"]

// A slip adds, drops or changes a letter, or swaps two.
fn is_one_slip_apart(typed: [u8], meant: [u8]) -> Bool {
  var a = typed, b = meant
  while not a.is_empty() and a.first() == b.first() { (a, b) = (a[1..], b[1..]) }
  while not a.is_empty() and a.last() == b.last() { (a, b) = (a[..a.size - 1], b[..b.size - 1]) }
  max(a.size, b.size) == 1 or (a.size == 2 and a.reversed() == b)
}

expect ["remvoe", "remov", "remoove", "renove"].all(word => intended_by(word) == "remove")
expect ["remove", "heat", "review", ""].all(word => intended_by(word) is none)
