// The verbs that the editor understands.

// `renew` swaps pieces for new ones. `work_on` moves nothing, but has to reach the part.
pub type Verb = remove | discard | fit | renew | work_on

// What a verb means by itself. Many mean something else with a particle, as in "lift off".
pub fn plain_meaning(word: Str) -> Verb? {
  match word {
    "remove" | "unscrew" | "unbolt" | "undo" | "withdraw" | "extract" | "detach" => :remove
    "discard" | "scrap" => :discard
    "fit" | "refit" | "install" | "reinstall" | "insert" | "attach" | "reattach" => :fit
    "renew" | "replace" => :renew
    "inspect" | "examine" | "check" | "measure" | "mark" | "clean" | "wipe" | "oil" | "grease" =>
      :work_on
    "lubricate" | "adjust" | "turn" | "rotate" | "loosen" | "slacken" | "tighten" | "torque" =>
      :work_on
    "take" | "put" | "throw" | "lift" | "pull" | "pry" | "prise" | "screw" => :work_on
    "press" | "push" | "drive" | "slide" | "tap" | "knock" => :work_on
    else => none
  }
}

// "Put the cover on the bench" doesn't fit it, so "put" needs "back".
pub fn meaning_with_particle(word: Str, particle: Str) -> Verb? {
  is_pull = word is "lift" | "pull" | "pry" | "prise"
  is_push = word is "press" | "push" | "drive" | "slide" | "tap" | "knock" | "screw"
  match particle {
    "off" | "out" | "away" if word == "throw" => :discard
    "off" | "out" | "away" if is_pull or is_push or word == "take" => :remove
    "from" if is_pull or is_push => :remove
    "in" | "into" | "onto" if is_push => :fit
    "on" if word is "slide" | "screw" => :fit
    "back" if word == "put" => :fit
    else => none
  }
}
