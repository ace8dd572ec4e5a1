// Plays a procedure on the machine, sentence by sentence, and flags the steps that are wrong.
import ./ages { Ages, Pick }
import ./flagging
import ./machine { Event, Machine, Move }
import ./moving
import ./parts { Catalog, is_layered }
import ./phrases { Target }
import ./pouring { Pouring }
import ./sentences { Instruction, Sentence }
import ./verbs { Verb }

// A sentence, what took place in it, and what's wrong with it.
pub data Step { sentence: Sentence, events: List<Event> = [], flags: List<Text> = [] }

pub type Review {
  pub readonly steps: List<Step>,
  start: Machine,
  // The machine after the last sentence.
  pub readonly end: Machine,
}
  // No fault goes unflagged.
  claim if every step in @steps { step.flags.is_empty() } { @end.is_in_order }
  // The replacements are just the new pieces that the steps fit.
  claim every id, tally in @end.tallies { tally.replacements == new_pieces_in(@steps, id) }
  // Each fluid has been poured in just as often as the steps fill it.
  claim every id, level in @end.levels { level.fills == fills_in(@steps, id) }

pub spec fn fills_in(steps: [Step], id: Int) -> Int { steps.sum(step => step.fills(id)) }

spec fn Step.fills(self, id: Int) -> Int {
  @events.sum(event => if event is :fill(fluid) and fluid == id { 1 } else { 0 })
}

pub spec fn new_pieces_in(steps: [Step], id: Int) -> Int { steps.sum(step => step.new_pieces(id)) }

spec fn Step.new_pieces(self, id: Int) -> Int {
  @events.sum(event => match event {
    :move(move) if move.part == id and move.action == :fit_new => move.count
    else => 0
  })
}

// Whether a step has gained a flag for any fault since `earlier`, and an event for each new piece
// and each filling.
spec fn Step.accounts_for(self, current: Machine, earlier: Step, before: Machine) -> Bool {
  current.parts == before.parts
    and current.fluids == before.fluids
    and (every id, level in current.levels {
      level.fills - before.levels[id].fills == @fills(id) - earlier.fills(id)
    })
    and @flags.size >= earlier.flags.size
    and (current.is_in_order == before.is_in_order or not @flags.is_empty())
    and every id, tally in current.tallies {
      tally.replacements - before.tallies[id].replacements
        == @new_pieces(id) - earlier.new_pieces(id)
    }
}

pub fn Review.new(catalog: Catalog, procedure: Str) -> Review {
  claim result.end.parts.value == catalog.parts and result.end.fluids.value == catalog.fluids

  start = Machine.new(catalog.parts, catalog.fluids)
  var end = copy start, ages = Ages.new(catalog.parts), steps = List<Step>()
  for sentence in sentences.read(catalog, procedure) {
    var step = Step { sentence }
    spec before = end
    for instruction in sentence.instructions {
      invariant step.accounts_for(end, Step { sentence }, before)

      step.follow(instruction, edit end, edit ages)
    }

    steps.push(step)
  }

  Review { steps, start, end }
}

// Returns how many sentences start at or before this offset.
pub fn Review.steps_up_to(self, offset: Size) -> Size {
  @steps.partition_point(step => step.sentence.start <= offset)
}

pub fn Review.machine_after(self, step_count: Size) -> Machine {
  var replayed = copy @start
  for step in @steps[..step_count] {
    for event in step.events { replayed.replay(event) }
  }

  replayed
}

pub fn Review.flagged_count(self) -> Size { @steps.count(step => not step.flags.is_empty()) }

// Returns where the first flagged sentence starts.
pub fn Review.first_flagged(self) -> Size? {
  @steps.first_where(step => not step.flags.is_empty())?.sentence.start
}

fn Step.follow(edit self, instruction: Instruction, edit current: Machine, edit ages: Ages) {
  proved require is_layered(current.parts.value)
  claim @accounts_for(current, old self, old current)

  match instruction {
    :unknown_part(name) => @flags.push(flagging.unknown_part(name))
    :no_object(verb) => @flags.push(flagging.no_object(verb))
    :no_count(verb) => @flags.push(flagging.no_count(verb))
    :misspelled(intended) => @flags.push(flagging.misspelled(intended))
    :broken_line => @flags.push(flagging.broken_line)
    :unclear_age(target) =>
      @flags.push(flagging.unclear_age(current.parts[target.part], target.count))
    :doubtful(verb, target) => if moving.could_be_meant(verb, target, current, ages) {
      @flags.push_unique(flagging.doubtful(verb, current.parts[target.part]))
    }
    :taken_as_off(target) => if current.missing(target.part) == 0
        and @net_fitted(target.part) == 0 {
      @flags.push_unique(flagging.doubtful(:remove, current.parts[target.part]))
    }
    :new_for_later(target) => @flags.push_unique(flagging.new_for_later(current.parts[target.part]))
    :act(verb, target) => {
      @move_together(verb, [target], edit current, edit ages)
      if verb == :unclear and current.tallies[target.part].fitted > 0 {
        @flags.push_unique(flagging.unclear_verb(current.parts[target.part]))
      }
    }
    :act_if_fitted(verb, target) => if current.tallies[target.part].fitted > 0 {
      @follow(:act(verb, target), edit current, edit ages)
    }
    :act_together(verb, targets) => @move_together(verb, targets, edit current, edit ages)
    :pour(pouring) => @pour(pouring, edit current)
  }
}

fn Step.pour(edit self, pouring: Pouring, edit current: Machine) {
  claim @accounts_for(current, old self, old current)

  id = pouring.fluid
  match pouring.verb {
    :drain => if not current.drain(id) {
      @flags.push_unique(flagging.not_drained(id, current))
      @events.push(:drain(id))
    }
    :fill => {
      if not current.levels[id].is_full { @events.push(:fill(id)) }
      faults = current.fill(id)
      for fault in faults {
        @flags.push_unique(flagging.filling_fault(fault, id, current))
      }

      if pouring.has_other_amount {
        @flags.push_unique(flagging.other_amount(current.fluids[id]))
      }
    }
    :change => @flags.push_unique(flagging.fluid_change(current.fluids[id]))
  }
}

// How many more pieces of a part are fitted than when this step began. "Fit a new seal after
// removing the old one" is sound if that's off already.
fn Step.net_fitted(self, part: Size) -> Int {
  @events.sum(event => match event {
    :move(move) if move.part == part and move.action == :remove => -move.count
    :move(move) if move.part == part and move.action is :refit | :fit_new => move.count
    else => 0
  })
}

fn Step.move_together(
  edit self,
  verb: Verb,
  targets: [Target],
  edit current: Machine,
  edit ages: Ages,
) {
  proved require is_layered(current.parts.value)
  claim @accounts_for(current, old self, old current)

  var new_pieces = List<Move>()
  for target in moving.in_working_order(verb, targets, current.parts.value) {
    choice = moving.choose(verb, target, ages)
    if choice.is_short_of(target.count) {
      @flags.push(flagging.too_few_new(current.parts[target.part], choice.new_on_bench))
      continue
    }

    var moves = moving.moves_for(verb, target, choice, current)

    // A renewal ends by fitting the new pieces, which has to wait until all the old ones are off.
    fitting = if verb == :renew { moves.pop() } else { none }
    is_made = @make(moves, choice.pick, edit current, edit ages)
    if is_made and fitting is some(move) { new_pieces.push(move) }
  }

  _ = @make(new_pieces.reversed(), :new_first, edit current, edit ages)
}

// Stops at a move that's impossible, and then returns false.
fn Step.make(edit self, moves: [Move], pick: Pick, edit current: Machine, edit ages: Ages) -> Bool {
  claim @accounts_for(current, old self, old current)

  for at, move in moves {
    (emptied, spilled) = (current.emptied_by(move), current.spilled_by(move))
    fault = current.apply(move)
    if fault is some(found) { @flags.push_unique(flagging.fault(found, move, current)) }
    if fault is some(:impossible(_)) {
      ages.follow(moves[..at], pick)
      return false
    }

    // A move has one fault at most, but may spill several fluids, and be out of reach as well.
    for id in spilled {
      @flags.push_unique(flagging.fault(:spills(id), move, current))
    }

    @events.push(:move(move))
    for id in emptied { @events.push(:drain(id)) }
  }

  ages.follow(moves, pick)
  true
}
