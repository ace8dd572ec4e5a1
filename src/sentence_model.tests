// A slow model of sentences: some for a test to draw, and what README.md and NOTES.md say that each
// does to the model of the parts. It shares no code with the program.
import ./parts_model { Deed, Few, Place, Slot, Workshop, listing, names }

// "*" stands for the words that name the pieces.
pub table Job | age: Str | usual: Str  | other: Str {
  remove      | ""       | "Remove *"  | "Take * off"
  remove_new  | "new "   | "Remove *"  | "Take * off"
  discard     | ""       | "Discard *" | "Throw * away"
  discard_new | "new "   | "Bin *"     | "Drop * in the bin"
  discard_old | "old "   | "Discard *" | "Scrap *"
  refit       | ""       | "Refit *"   | "Put * back"
  fit_new     | "new "   | "Fit *"     | "Press * in"
  replace     | ""       | "Replace *" | "Renew *"
  work        | ""       | "Inspect *" | "Heat *"
  work_on_new | "new "   | "Oil *"     | "Wipe off *"
}

pub type Amount = number(Few) | singular | plural

// A step that looks back says "it" or "them" in place of its own part and amount.
pub data Drawn {
  job: Job,
  part: Slot,
  amount: Amount,
  is_usual: Bool = true,
  looks_back: Bool = false,
}

// Random steps seldom get far inside, so a procedure starts by taking off some outer parts.
pub fn opening(layers: Slot) -> List<Drawn> {
  List.filled_by(layers, part => Drawn { job: :remove, part: Slot(part), amount: :plural })
}

fn Drawn.text(self) -> Text {
  is_one = @amount is :singular | :number(1)
  name = "{@job.age}{names[@part]}"
  object = match @amount {
    _ if @looks_back and @job.age.is_empty() => if is_one { "it" } else { "them" }
    _ if @looks_back => "the {@job.age}{if is_one { "one" } else { "ones" }}"
    :number(count) => "{count} {name}s"
    :singular => "the {name}"
    :plural => "the {name}s"
  }

  "{(if @is_usual { @job.usual } else { @job.other }).replace("*", object)}."
}

// A procedure, one sentence to a line, and the workshop once it has been carried out.
pub data Manual {
  workshop: Workshop,
  lines: List<Text> = [],
  previous: Drawn? = none,
  // Whether "it" would be a new piece or an old one, if that has been said.
  age: Text = "",
  // Whether that was said with "the".
  is_definite: Bool = false,
  // Where a step has put the pieces that "it" would be, if one has.
  place: Place? = none,
}

pub fn Manual.text(self) -> Text { @lines.join("\n") }

// Returns false if the step should be flagged.
pub fn Manual.add(edit self, drawn: Drawn) -> Bool {
  var step = Drawn { ..drawn, looks_back: false }
  if drawn.looks_back and @previous is some(previous) {
    step = Drawn { ..drawn, part: previous.part, amount: previous.amount }
  }

  @lines.push(step.text())
  @previous = step
  if not step.looks_back or not step.job.age.is_empty() {
    (@age, @is_definite) = (step.job.age, step.looks_back or step.amount is not :number(_))
  }

  (age, is_the_new) = (copy @age, @age == "new " and @is_definite)
  step.job = match (step.job, @age[..]) {
    (:remove_new, _) => :remove
    (:discard_new, _) => :discard
    (:refit, "new ") => :fit_new
    (:work, "new ") => :work_on_new
    (:discard, "old ") => :discard_old
    else => step.job
  }

  // A piece that has come off isn't new any more.
  if step.job is :remove | :discard and @age == "new " { @age = "" }

  // "It" is the same piece, which can't be sent to where it already is. "The new one" may be
  // another.
  if not step.looks_back or not drawn.job.age.is_empty() { @place = none }
  is_there = match step.job {
    :remove | :remove_new => @place is some(:bench | :bin)
    :discard | :discard_new | :discard_old => @place == :bin
    :refit | :fit_new => @place == :fitted
    :replace | :work | :work_on_new => false
  }

  if is_there { return true }

  // Where there are both new pieces and old ones, "it" is the one that has just moved.
  wants_new: Bool? = if @place is not none {
    none
  } else {
    age == "new " or (age.is_empty() and step.job is :remove | :refit)
  }

  latest = @workshop.pieces.last_where(piece => piece.part == step.part and piece.place == :fitted)
  points_at_new = if @place is none { age == "new " } else { latest?.is_new == true }

  @place = match step.job {
    :remove | :remove_new => :bench
    :discard | :discard_new | :discard_old => :bin
    :refit | :fit_new | :replace => :fitted
    :work | :work_on_new => @place
  }

  is_about_tried =
    is_the_new and @workshop.tried(step.part) > 0 and step.job is not :remove | :replace
  deeds = if is_about_tried { deeds_for_tried(@workshop, step) } else { deeds_for(@workshop, step) }
  first = @workshop.history.size
  is_sound =
    @carry_out(deeds else return false, step.part, if is_about_tried { true } else { wants_new })
  for at in first..@workshop.history.size {
    if points_at_new { @workshop.pointed_at_new.push(at) }
  }

  is_sound
}

fn Manual.carry_out(edit self, deeds: [Deed], part: Int, wants_new: Bool?) -> Bool {
  var tried = copy @workshop, is_sound = true
  for at, deed in deeds {
    is_sound = is_sound and is_allowed(tried, deed, part)
    is_in_hand = deed == :throw_away and deeds.get(at - 1) == :take_off
    if not tried.force(deed, part, if is_in_hand { none } else { wants_new }) { return false }
  }

  @workshop = tried
  is_sound
}

// "The new …" means the pieces on the bench that were fitted new, and can't be more than those.
fn deeds_for_tried(shop: Workshop, step: Drawn) -> List<Deed>? {
  tried = shop.tried(step.part)
  gaps = shop.designs[step.part].quantity - shop.count(step.part, :fitted)
  count = match step.amount {
    :number(number) => number
    :singular => 1
    :plural => if step.job == :fit_new { min(tried, gaps) } else { tried }
  }

  if not 0 < count <= tried { return none }
  match step.job {
    :fit_new => List.filled(count, Deed.put_back)
    :discard => List.filled(count, Deed.throw_away)
    else => []
  }
}

// Returns what's done to each piece in turn, or none if the step can't be about any piece, or is
// work on one that's out of reach.
fn deeds_for(shop: Workshop, step: Drawn) -> List<Deed>? {
  (fitted, loose) = (shop.count(step.part, :fitted), shop.count(step.part, :bench))
  gaps = shop.designs[step.part].quantity - fitted
  is_discarding_fitted = step.job == :discard and loose == 0
  count = match step.amount {
    :number(number) => number
    :singular => 1
    :plural => match step.job {
      :remove | :remove_new | :work | :work_on_new => fitted
      :discard_old if loose > shop.tried(step.part) => loose - shop.tried(step.part)
      :discard | :discard_new | :discard_old => if is_discarding_fitted { fitted } else { loose }
      :refit => min(loose, gaps)
      :fit_new => gaps
      :replace => if gaps > 0 { gaps } else { fitted }
    }
  }

  if step.job is :work | :work_on_new {
    is_in_box = gaps > 0 or shop.new_pieces(step.part) == 0
    needs_fitted = step.amount is :number(_) and count > loose and fitted > 0
    is_at_hand = if step.job == :work {
      loose > 0 and (not needs_fitted or is_uncovered(shop, step.part))
    } else {
      is_in_box
    }

    can_reach = 0 < count <= fitted and is_uncovered(shop, step.part)
    return if is_at_hand or can_reach { [] } else { none }
  }

  if count == 0 { return none }
  var deeds = List<Deed>()
  for piece in 0..count {
    deeds += match step.job {
      :remove => [:take_off]
      :discard if is_discarding_fitted => [:take_off, :throw_away]
      :discard | :discard_old => [:throw_away]
      :refit => [:put_back]
      // The empty places are filled first, and each takes an old piece from the bench if it can.
      :replace if piece >= gaps => [:take_off, :throw_away]
      :replace if piece < loose => [:throw_away]
      else => []
    }
  }

  if step.job is :fit_new | :replace { deeds.grow_by(count, :put_new) }
  deeds
}

// Only the parts that are listed as blocking this one count, so that one missing sentence gives one
// flag. Until a step has been flagged, that's the same as counting all those that are over it.
fn is_uncovered(shop: Workshop, part: Int) -> Bool {
  listing.all(outer => not shop.blocks(outer, part) or shop.count(outer, :fitted) == 0)
}

fn is_allowed(shop: Workshop, deed: Deed, part: Int) -> Bool {
  can_fit = is_uncovered(shop, part)
    and listing.all(inner => not shop.blocks(part, inner) or shop.is_whole(inner))
  match deed {
    :take_off => is_uncovered(shop, part)
    :throw_away => true
    :put_back => can_fit and not shop.designs[part].is_single_use
    :put_new => can_fit
  }
}
