// Works out which moves a verb and a part's name stand for, on the machine as it is now.
import ./ages { Ages, Pick }
import ./machine { Action, Machine, Move }
import ./parts { Count, Part, is_layered }
import ./phrases { Target }
import ./verbs { Verb }

// Parts come off outermost first, and go on innermost first.
pub fn in_working_order(verb: Verb, targets: [Target], listed: [Part]) -> List<Target> {
  proved require is_layered(listed)

  claim is_permutation(result, targets)

  // No part comes off before one that blocks it, or goes on after one.
  claim every later in 0..result.size {
    every earlier in 0..later {
      (first, second) = (result[earlier].part, result[later].part)
      if verb == :fit {
        not listed[first].beneath.has(second)
      } else {
        not listed[second].beneath.has(first)
      }
    }
  }

  direction = if verb == :fit { -1 } else { 1 }
  targets.sorted_by(target => direction * listed[target.part].depth)
}

// There's only doubt if some piece could be meant.
pub fn could_be_meant(verb: Verb, target: Target, current: Machine, ages: Ages) -> Bool {
  tally = current.tallies[target.part]
  (tally.fitted > 0 or (verb != :remove and tally.on_bench > 0))
    and (target.age != :used or ages.has_old(target.part))
}

// Which of a part's pieces a step means.
pub data Choice {
  // How many of those on the bench were fitted new.
  new_on_bench: Int,
  // Whether it names those as "the new" ones, so that no more are ordered.
  is_tried: Bool,
  pick: Pick,
  // Whether it takes off a good piece before a spoiled one.
  is_good_first: Bool,
}

pub fn choose(verb: Verb, target: Target, ages: Ages) -> Choice {
  new_on_bench = ages.new_on_bench(target.part)
  is_tried = new_on_bench > 0 and match verb {
    :fit | :discard | :work_on => target.is_the_new()
    :renew => target.has_definite_successor
    :remove | :unclear => false
  }

  // Unless the words say otherwise, new pieces are the ones to try in place, and old ones to scrap.
  pick: Pick = match verb {
    :renew if is_tried => :old_first
    _ if is_tried => :new_first
    :discard | :renew => target.pick else :old_first
    :remove | :fit | :work_on | :unclear => target.pick else :new_first
  }

  // "The new bearing" isn't the spoiled one beside it, and nor is "it" if that's just been fitted.
  is_good_first =
    target.pick == :new_first or (target.pick == :latest and ages.is_latest_new(target.part))
  Choice { new_on_bench, is_tried, pick, is_good_first }
}

// Whether a step counts more of "the new" pieces than are on the bench.
pub fn Choice.is_short_of(self, count: Count?) -> Bool {
  @is_tried and count is some(wanted) and wanted > @new_on_bench
}

// The last move of a renewal is the one that fits its new pieces.
pub fn moves_for(verb: Verb, target: Target, choice: Choice, current: Machine) -> List<Move> {
  actions = if choice.is_tried {
    actions_for_tried(verb, target, current, choice.new_on_bench)
  } else {
    actions_for(verb, target, current, choice.new_on_bench)
  }

  actions.filter_map(((action, pieces)) => Move {
    action,
    part: target.part,
    count: try Count.of(pieces),
    is_good_first: choice.is_good_first and action == :remove,
  })
}

// Each is done to a number of pieces, and is left out if that isn't above zero.
type Actions = List<(Action, Int)>

fn actions_for(verb: Verb, target: Target, current: Machine, new_on_bench: Int) -> Actions {
  tally = current.tallies[target.part]
  missing = current.missing(target.part)

  // With no number, a step is about all the pieces that it could apply to. If there are none, it's
  // about the whole quantity, and so is flagged.
  available = match verb {
    :remove | :work_on | :unclear => tally.fitted
    :discard if target.age == :used and tally.on_bench > new_on_bench =>
      tally.on_bench - new_on_bench
    :discard => if tally.on_bench > 0 { tally.on_bench } else { tally.fitted }
    :fit if target.age != :new => min(tally.on_bench, missing)
    :fit | :renew => missing
  }

  count = target.count else Count.of(available) else current.parts[target.part].quantity
  match verb {
    :remove => [(:remove, count)]
    :discard if tally.on_bench == 0 and tally.fitted > 0 and target.age != :used => [
      (:remove, count),
      (:discard, count),
    ]
    :discard => [(:discard, count)]
    :fit => [(if target.age == :new { :fit_new } else { :refit }, count)]
    :renew => renewal(count, missing, tally.on_bench, :fit_new)
    // Loose pieces, and new ones that are still in their box, are within reach. A number beyond
    // those on the bench has to be made up from the machine.
    :work_on | :unclear if tally.on_bench > 0 and target.age != :new => [
      (:reach, min((target.count else 0) - tally.on_bench, tally.fitted)),
    ]
    :work_on | :unclear if target.age == :new and (missing > 0 or tally.replacements == 0) => []
    :work_on | :unclear => [(:reach, count)]
  }
}

// Like `actions_for`, where "the new" pieces are those on the bench.
fn actions_for_tried(verb: Verb, target: Target, current: Machine, new_on_bench: Int) -> Actions {
  old_on_bench = current.tallies[target.part].on_bench - new_on_bench
  missing = current.missing(target.part)
  room = if missing == 0 { current.parts[target.part].quantity } else { missing }
  count = target.count else min(new_on_bench, room)
  match verb {
    :fit => [(:refit, count)]
    :discard => [(:discard, target.count else new_on_bench)]
    :renew => renewal(count, missing, old_on_bench, :refit)
    :remove | :work_on | :unclear => []
  }
}

// The empty places are filled first, and each sends an old piece from the bench to the bin, if
// there is one. The rest come off the machine.
fn renewal(count: Int, missing: Int, old_on_bench: Int, fitting: Action) -> Actions {
  removed = max(count - missing, 0)
  [(:remove, removed), (:discard, removed + min(old_on_bench, count - removed)), (fitting, count)]
}
