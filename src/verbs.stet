// The verbs that the editor understands.

// `renew` swaps pieces for new ones. `work_on` moves nothing, but has to reach the part.
pub type Verb = remove | discard | fit | renew | work_on

// What a verb means by itself. Many mean something else with a particle, as in "lift off".
pub fn plain_meaning(word: Str) -> Verb? {
  match word {
    "remove" | "unscrew" | "unbolt" | "undo" | "withdraw" | "extract" | "detach" => :remove
    "unclip" | "unplug" | "unfasten" | "disconnect" => :remove
    "discard" | "scrap" | "dispose" => :discard
    "fit" | "refit" | "install" | "reinstall" | "insert" | "attach" | "reattach" => :fit
    "mount" | "reconnect" => :fit
    "renew" | "replace" => :renew
    "inspect" | "examine" | "check" | "measure" | "mark" | "clean" | "wipe" | "oil" | "grease" =>
      :work_on
    "lubricate" | "adjust" | "turn" | "rotate" | "loosen" | "slacken" | "tighten" | "torque" =>
      :work_on
    "take" | "put" | "throw" | "lift" | "pull" | "pry" | "prise" | "screw" => :work_on
    "press" | "push" | "drive" | "slide" | "tap" | "knock" => :work_on
    else => none
  }
}

// "Put the cover on the bench" doesn't fit it, so "put" needs "back".
pub fn meaning_with_particle(word: Str, particle: Str) -> Verb? {
  is_pull = word is "lift" | "pull" | "pry" | "prise"
  is_push = word is "press" | "push" | "drive" | "slide" | "tap" | "knock" | "screw"
  match particle {
    "off" | "out" | "away" if word == "throw" => :discard
    "off" | "out" | "away" if is_pull or is_push or word == "take" => :remove
    "from" if is_pull or is_push => :remove
    "in" | "into" | "onto" if is_push => :fit
    "on" if word is "slide" | "screw" => :fit
    "back" if word == "put" => :fit
    else => none
  }
}

// Returns the verb that this word is one slip of the fingers away from.
pub fn intended_by(word: Str) -> Text? {
  copy try common_verbs.first_where(verb => is_one_slip_apart(word.bytes, verb.bytes))
}

const common_verbs: List<Text> = ["remove", "discard", "refit", "install", "replace", "renew"]

// A slip adds, drops or changes a letter, or swaps two.
fn is_one_slip_apart(typed: [u8], meant: [u8]) -> Bool {
  var a = typed, b = meant
  while not a.is_empty() and a.first() == b.first() { (a, b) = (a[1..], b[1..]) }
  while not a.is_empty() and a.last() == b.last() { (a, b) = (a[..a.size - 1], b[..b.size - 1]) }
  max(a.size, b.size) == 1 or (a.size == 2 and a.reversed() == b)
}

expect ["remvoe", "remov", "remoove", "renove"].all(word => intended_by(word) == "remove")
expect ["remove", "heat", "review", ""].all(word => intended_by(word) is none)
