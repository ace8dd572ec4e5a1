// Where every piece is, whether each fluid is in, and what each kind of step does to that. This
// module knows nothing about sentences or the screen.
import ./parts { Count, Fluid, Part, has_sound_fillers }

// Where the pieces of one part are. `replacements` counts the new ones that have been brought in.
pub data Tally {
  fitted: Int,
  on_bench: Int = 0,
  discarded: Int = 0,
  replacements: Int = 0,
  // How many of the fitted pieces are spoiled.
  spoiled: Int = 0,
  // Which removal last took a piece off, counting from 1.
  removed_at: Int = 0,
}

// `discard` and `refit` take pieces from the bench. `reach` is work on a piece that stays fitted.
pub type Action = remove | discard | refit | fit_new | reach

// A removal takes the spoiled pieces first, unless it `is_good_first`.
pub data Move { action: Action, part: Size, count: Count, is_good_first: Bool = false }

// How many pieces of a part these moves shift by this action.
pub spec fn pieces_moved(moves: [Move], id: Int, action: Action) -> Int {
  moves.sum(move => if move.part == id and move.action == action { move.count } else { 0 })
}

// `fills` counts the times that a fluid has been poured in.
pub data Level { is_full: Bool = true, fills: Int = 0 }

// What takes place in a step: some pieces move, or a fluid runs out or is poured in.
pub type Event = move(Move) | drain(Size) | fill(Size)

// Why a move can't happen at all. Such a move changes nothing.
pub type Shortage = too_few_fitted | too_few_on_bench | no_room | too_many_to_count

// Apart from an impossible one, a move with a fault still takes place. So one missing sentence
// flags one step, and not all those after it.
pub type Fault =
  | impossible(Shortage)
  | blocked_by(Size)  // That part is still fitted, and is in the way.
  | covers(Size)      // That part lies beneath, and isn't all back yet.
  | needs_new
  | spills(Size)  // The part holds that fluid, which is still in.

// Unless the fluid is full already, a filling with a fault still takes place.
pub type FillingFault =
  | already_full
  | leaks_at(Size)   // That part keeps the fluid in, and isn't all back yet.
  | closed_by(Size)  // That's its filler, which is on.

pub type Machine {
  pub readonly parts: Frozen<List<Part>>,
  pub readonly tallies: List<Tally>,
  pub readonly fluids: Frozen<List<Fluid>>,
  pub readonly levels: List<Level>,
  // True as long as nothing has had a fault.
  pub readonly is_in_order: Bool = true,
  removals: Int = 0,
}
  claim @tallies.size == @parts.size and @levels.size == @fluids.size
  // No piece appears or vanishes.
  claim every id, tally in @tallies {
    tally.fitted + tally.on_bench + tally.discarded == @parts[id].quantity + tally.replacements
  }
  claim every id, tally in @tallies {
    0 <= tally.fitted <= @parts[id].quantity
      and tally.on_bench >= 0
      and tally.discarded >= 0
      and tally.replacements >= 0
      and tally.removed_at <= @removals
  }
  // Only fitted pieces are spoiled, and only those of a part that something spoils.
  claim every id, tally in @tallies {
    0 <= tally.spoiled <= tally.fitted
      and (tally.spoiled == 0 or any part in @parts.value { part.spoils.has(id) })
  }
  // While a piece is off, whatever covers it is off too, and came off earlier.
  claim if @is_in_order {
    every cover in 0..@parts.size {
      every inner in 0..@parts.size {
        if @parts[cover].beneath.has(inner) and @tallies[inner].fitted < @parts[inner].quantity {
          @tallies[cover].fitted == 0 and @tallies[cover].removed_at < @tallies[inner].removed_at
        }
      }
    }
  }
  claim has_sound_fillers(@fluids.value, @parts.value)
  // A fluid is never in a machine that it could run out of.
  claim if @is_in_order {
    every id, level in @levels {
      every part, tally in @tallies {
        if level.is_full and (@fluids[id].drain == part or @fluids[id].holders.has(part)) {
          tally.fitted == @parts[part].quantity
        }
      }
    }
  }

pub fn Machine.new(take parts: List<Part>, take fluids: List<Fluid> = []) -> Machine {
  proved require has_sound_fillers(fluids, parts)

  claim result.fluids.value == old fluids
  claim every level in result.levels { level.is_full and level.fills == 0 }
  claim result.is_in_order and result.parts.value == old parts
  claim every id, tally in result.tallies { tally == Tally { fitted: result.parts[id].quantity } }

  tallies = parts.map(part => Tally { fitted: part.quantity })
  levels = List.filled(fluids.size, Level {})
  Machine { parts: Frozen.of(parts), tallies, fluids: Frozen.of(fluids), levels }
}

// How many pieces of a part have yet to be fitted.
pub fn Machine.missing(self, id: Size) -> Int { @parts[id].quantity - @tallies[id].fitted }

// Every piece is fitted, the bench is clear, and every fluid is full.
pub spec fn Machine.is_whole(self) -> Bool {
  (every id, tally in @tallies { tally.fitted == @parts[id].quantity and tally.on_bench == 0 })
    and every level in @levels { level.is_full }
}

spec fn Machine.is_buried(self, id: Size) -> Bool {
  any cover in 0..@parts.size { @parts[cover].beneath.has(id) and @tallies[cover].fitted > 0 }
}

spec fn Machine.has_gap_beneath(self, id: Size) -> Bool {
  any inner in 0..@parts.size {
    @parts[id].beneath.has(inner) and @tallies[inner].fitted < @parts[inner].quantity
  }
}

// Whether the pieces that a move takes are there, and there's room for those that it fits.
spec fn Machine.is_possible(self, move: Move) -> Bool {
  part = @parts[move.part]
  tally = @tallies[move.part]
  has_room = tally.fitted + move.count <= part.quantity
  match move.action {
    :remove | :reach => move.count <= tally.fitted
    :discard => move.count <= tally.on_bench
    :refit => has_room and move.count <= tally.on_bench
    :fit_new => has_room and part.quantity + tally.replacements + move.count <= Int.max_value()
  }
}

// Whether a move takes off a piece that a full fluid is held by.
spec fn Machine.would_spill(self, move: Move) -> Bool {
  move.action == :remove
    and any id in 0..@fluids.size { @levels[id].is_full and @fluids[id].holders.has(move.part) }
}

// A move mustn't reach through a fitted part, spill a fluid, fit a cover over a gap, or reuse a
// piece that has to be replaced.
spec fn Machine.is_sound(self, move: Move) -> Bool {
  is_open = not @is_buried(move.part)
  can_fit = is_open and not @has_gap_beneath(move.part)
  @is_possible(move) and match move.action {
    :remove | :reach => is_open and not @would_spill(move)
    :discard => true
    :refit => can_fit and not @parts[move.part].is_single_use
    :fit_new => can_fit
  }
}

// Whether a part's pieces have gone between just the places that a move names, in its number. So
// nothing comes back out of the bin, and only fitting a new piece counts as a replacement.
spec fn Tally.is_shifted(self, before: Tally, move: Move) -> Bool {
  to_machine = @fitted - before.fitted
  to_bench = @on_bench - before.on_bench
  to_bin = @discarded - before.discarded
  brought_in = @replacements - before.replacements
  brought_in == (if move.action == :fit_new { move.count } else { 0 }) and match move.action {
    :remove => to_machine == -move.count and to_bench == move.count and to_bin == 0
    :discard => to_machine == 0 and to_bench == -move.count and to_bin == move.count
    :refit => to_machine == move.count and to_bench == -move.count and to_bin == 0
    :fit_new => to_machine == move.count and to_bench == 0 and to_bin == 0
    :reach => self == before
  }
}

spec fn Machine.takes_off(self, move: Move) -> Bool {
  move.action == :remove and @is_possible(move)
}

// A removal spoils all that's fitted of the parts that it's listed for, and takes its own spoiled
// pieces first or last. Nothing else spoils a piece, or makes one good.
spec fn Machine.spoiled_after(self, move: Move, id: Size, still_fitted: Int) -> Int {
  before = @tallies[id]
  if @takes_off(move) and @parts[move.part].spoils.has(id) {
    still_fitted
  } else if @takes_off(move) and id == move.part and move.is_good_first {
    good = before.fitted - before.spoiled
    before.spoiled - max(move.count - good, 0)
  } else if @takes_off(move) and id == move.part {
    max(before.spoiled - move.count, 0)
  } else {
    before.spoiled
  }
}

// A fluid empties just when a piece that drains or holds it comes off. No move fills one.
spec fn Machine.level_after(self, move: Move, id: Size) -> Level {
  is_opened =
    @takes_off(move) and (@fluids[id].drain == move.part or @fluids[id].holders.has(move.part))
  Level { ..@levels[id], is_full: @levels[id].is_full and not is_opened }
}

pub fn Machine.apply(edit self, move: Move) -> Fault? {
  require move.part < @parts.size

  // A sound move has no fault, and every other has one.
  claim (result is none) == (old self).is_sound(move)
  claim (result is some(:impossible(_))) == not (old self).is_possible(move)
  claim @is_in_order == (old @is_in_order and result is none)

  // The part that a fault blames really is in the way, or really is missing.
  claim if result is some(:blocked_by(cover)) {
    @parts[cover].beneath.has(move.part) and (old @tallies)[cover].fitted > 0
  }

  claim if result is some(:covers(inner)) {
    @parts[move.part].beneath.has(inner) and (old @tallies)[inner].fitted < @parts[inner].quantity
  }

  // An impossible move changes no count. Any other shifts its pieces, even if it has a fault, and
  // no piece of another part.
  claim if not (old self).is_possible(move) { @tallies == old @tallies }
  claim if (old self).is_possible(move) {
    @tallies[move.part].is_shifted((old @tallies)[move.part], move)
  }

  claim every id, tally in @tallies {
    id == move.part or tally == Tally { ..(old @tallies)[id], spoiled: tally.spoiled }
  }

  // Beyond that, it can only spoil pieces and empty fluids.
  claim every id, tally in @tallies {
    tally.spoiled == (old self).spoiled_after(move, id, tally.fitted)
  }

  claim every id, level in @levels { level == (old self).level_after(move, id) }
  claim @parts == old @parts and @fluids == old @fluids

  if @shortage(move) is some(shortage) {
    @is_in_order = false
    return :impossible(shortage)
  }

  fault = @fault(move)
  if fault is not none { @is_in_order = false }
  empty(edit @levels, @emptied_by(move))
  if move.action == :remove { @removals += 1 }
  @tallies[move.part].shift(move, @removals)
  if move.action == :remove { spoil(edit @tallies, @parts[move.part].spoils) }
  fault
}

fn empty(edit levels: [Level], ids: [Size]) {
  for at, id in ids {
    invariant every other, level in levels {
      level.is_full == ((old levels)[other].is_full and not ids[..at].has(other))
        and level.fills == (old levels)[other].fills
    }

    levels[id].is_full = false
  }
}

// `removals` counts those so far, including this move if it's one.
fn Tally.shift(edit self, move: Move, removals: Int) {
  match move.action {
    :remove => {
      @fitted -= move.count
      @on_bench += move.count
      @removed_at = removals
      @spoiled = if move.is_good_first {
        min(@spoiled, @fitted)
      } else {
        max(@spoiled - move.count, 0)
      }
    }
    :discard => {
      @on_bench -= move.count
      @discarded += move.count
    }
    :refit => {
      @on_bench -= move.count
      @fitted += move.count
    }
    :fit_new => {
      @replacements += move.count
      @fitted += move.count
    }
    :reach => {}
  }
}

fn spoil(edit tallies: [Tally], ids: [Size]) {
  for at, id in ids {
    invariant every other, tally in tallies {
      was = (old tallies)[other]
      tally == Tally { ..was, spoiled: if ids[..at].has(other) { was.fitted } else { was.spoiled } }
    }

    tallies[id].spoiled = tallies[id].fitted
  }
}

fn Machine.shortage(self, move: Move) -> Shortage? {
  tally = @tallies[move.part]
  countable = Int.max_value() - @parts[move.part].quantity - tally.replacements
  match move.action {
    :remove | :reach if move.count > tally.fitted => :too_few_fitted
    :refit | :fit_new if move.count > @missing(move.part) => :no_room
    :refit | :discard if move.count > tally.on_bench => :too_few_on_bench
    :fit_new if move.count > countable => :too_many_to_count
    else => none
  }
}

fn Machine.fault(self, move: Move) -> Fault? {
  if move.action == :discard { return none }
  if @fitted_cover(move.part) is some(cover) { return :blocked_by(cover) }
  if @spilled_by(move).first() is some(id) { return :spills(id) }
  if move.action is :remove | :reach { return none }

  part = @parts[move.part]
  if part.beneath.first_where(inner => @missing(inner) > 0) is some(inner) { return :covers(inner) }
  if move.action == :refit and part.is_single_use { :needs_new } else { none }
}

// Returns a part that blocks this one, and is still fitted.
pub fn Machine.fitted_cover(self, id: Size) -> Size? {
  for cover, part in @parts.value {
    if part.beneath.has(id) and @tallies[cover].fitted > 0 { return cover }
  }

  none
}

// Returns the fluids that would run out if this move took place.
pub fn Machine.emptied_by(self, move: Move) -> List<Size> {
  claim every id in result { id < @fluids.size }
  claim every id in 0..@fluids.size {
    result.has(id)
      == (move.action == :remove and @levels[id].is_full and @fluids[id].is_kept_in_by(move.part))
  }

  var found = List<Size>()
  if move.action != :remove { return found }
  for id, fluid in @fluids.value {
    invariant every other in found { other < id }

    if @levels[id].is_full and fluid.is_kept_in_by(move.part) { found.push(id) }
  }

  found
}

// Returns those that wouldn't run out through their drain.
pub fn Machine.spilled_by(self, move: Move) -> List<Size> {
  claim result.is_empty() == not @would_spill(move)

  @emptied_by(move).filter(id => @fluids[id].holders.has(move.part))
}

// Only taking its drain off should empty a fluid. So this is a fault, and returns false, if the
// fluid is still in.
pub fn Machine.drain(edit self, id: Size) -> Bool {
  claim result == not (old @levels)[id].is_full
  claim @levels == (old @levels).with_item_at(id, Level { ..(old @levels)[id], is_full: false })
  claim @parts == old @parts and @fluids == old @fluids and @tallies == old @tallies
  claim @is_in_order == (old @is_in_order and result)

  if not @levels[id].is_full { return true }
  @levels[id].is_full = false
  @is_in_order = false
  false
}

// Whether a fluid is empty, every piece that drains or holds it is on, and its filler is off.
pub spec fn Machine.is_ready_for(self, id: Size) -> Bool {
  fluid = @fluids[id]
  not @levels[id].is_full and every part, tally in @tallies {
    (if fluid.drain == part or fluid.holders.has(part) {
      tally.fitted == @parts[part].quantity
    } else {
      true
    }) and (fluid.filler != part or tally.fitted == 0)
  }
}

pub fn Machine.fill(edit self, id: Size) -> List<FillingFault> {
  require id < @fluids.size

  // A sound filling isn't flagged, and every other is.
  claim result.is_empty() == (old self).is_ready_for(id)
  claim @is_in_order == (old @is_in_order and result.is_empty())

  // The fluid ends up full, and is counted as poured in unless it was full already.
  claim @levels[id].is_full
  claim @levels[id].fills == (old @levels)[id].fills + Int(not (old @levels)[id].is_full)
  claim every other, level in @levels { other == id or level == (old @levels)[other] }
  claim @parts == old @parts and @fluids == old @fluids and @tallies == old @tallies

  faults = @filling_faults(id)
  if not faults.is_empty() { @is_in_order = false }
  if not @levels[id].is_full {
    @levels[id] = Level { is_full: true, fills: @levels[id].fills + 1 }
  }

  faults
}

fn Machine.filling_faults(self, id: Size) -> List<FillingFault> {
  if @levels[id].is_full { return [:already_full] }
  fluid = @fluids[id]
  var faults = List<FillingFault>()
  if @missing(fluid.drain) > 0 {
    faults.push(:leaks_at(fluid.drain))
  } else if fluid.holders.first_where(holder => @missing(holder) > 0) is some(holder) {
    faults.push(:leaks_at(holder))
  }

  if fluid.filler is some(filler) and @tallies[filler].fitted > 0 {
    faults.push(:closed_by(filler))
  }

  faults
}

// Carries out an event whose faults are of no interest.
pub fn Machine.replay(edit self, event: Event) {
  match event {
    :move(move) => _ = @apply(move)
    :drain(id) => _ = @drain(id)
    :fill(id) => _ = @fill(id)
  }
}
