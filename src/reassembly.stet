// Plans how to put a machine back together, and refill it.
import ./parts { Part }
import ./machine { Event, Machine, Move, pieces_moved }

// What's to be done about one part: so many pieces go from the bench to the bin, so many go from
// the bench back on the machine, and so many new ones are fitted.
pub data Refit { part: Size, scrapped: Int, reused: Int, new: Int }

spec fn Refit.fits_any(self) -> Bool { @reused + @new > 0 }

fn refit_of(id: Size, part: Part, on_bench: Int, missing: Int) -> Refit {
  reused = if part.is_single_use { 0 } else { min(on_bench, missing) }
  Refit { part: id, scrapped: on_bench - reused, reused, new: missing - reused }
}

// Returns all that the drafted sentences have to do: first to the parts, and then to each fluid.
pub fn events(current: Machine) -> List<Event> {
  proved require current.is_in_order

  var found = moves(current).map(move => Event.move(move))
  for id, level in current.levels {
    if not level.is_full { found.append(refill(current, id)) }
  }

  found
}

// The filler of an empty fluid is left until that's filled.
fn is_put_off(current: Machine, part: Size) -> Bool {
  for id, fluid in current.fluids.value {
    if fluid.filler == part and not current.levels[id].is_full { return true }
  }

  false
}

// Fills an empty fluid, once every part but the fillers is back.
fn refill(current: Machine, id: Size) -> List<Event> {
  filler = current.fluids[id].filler else return [:fill(id)]
  tally = current.tallies[filler]
  var found = List<Event>()
  if tally.fitted > 0 {
    found.push(:move(Move { action: :remove, part: filler, count: 1 }))
  }

  found.push(:fill(id))
  closing = refit_of(filler, current.parts[filler], tally.on_bench + tally.fitted, 1)
  found + closing.moves().map(move => Event.move(move))
}

// The last part to come off goes back first. That's only a safe order if no step was flagged.
pub fn plan(current: Machine) -> List<Refit> {
  require current.is_in_order

  claim every refit in result { refit.part < current.parts.size }

  // A cover never goes on before what lies beneath it.
  claim every later in 0..result.size {
    every earlier in 0..later {
      not (current.parts[result[earlier].part].beneath.has(result[later].part)
        and result[later].fits_any())
    }
  }

  // Nothing has to be fitted through a cover that was never taken off.
  claim every refit in result {
    every cover, part in current.parts.value {
      if refit.fits_any() and part.beneath.has(refit.part) { current.tallies[cover].fitted == 0 }
    }
  }

  // Only what's on the bench is reused, and never a piece that has to be replaced.
  claim every refit in result {
    0 <= refit.reused <= current.tallies[refit.part].on_bench
      and not (refit.reused > 0 and current.parts[refit.part].is_single_use)
  }

  // Each part that's off is dealt with once. That fills its places and clears it from the bench.
  claim every id, tally in current.tallies {
    is_off = tally.fitted < current.parts[id].quantity or tally.on_bench > 0
    result.count(refit => refit.part == id) == if is_off { 1 } else { 0 }
  }

  claim every refit in result {
    tally = current.tallies[refit.part]
    refit.new >= 0
      and tally.fitted + refit.reused + refit.new == current.parts[refit.part].quantity
      and refit.scrapped + refit.reused == tally.on_bench
  }

  // No good piece is thrown away to make room for a new one.
  claim every refit in result {
    current.parts[refit.part].is_single_use or refit.scrapped == 0 or refit.new == 0
  }

  var refits = List<Refit>()
  for id, tally in current.tallies {
    invariant every other, each_tally in current.tallies {
      is_off = each_tally.fitted < current.parts[other].quantity or each_tally.on_bench > 0
      refits.count(refit => refit.part == other) == if other < id and is_off { 1 } else { 0 }
    }

    missing = current.missing(id)
    if (missing == 0 and tally.on_bench == 0) or is_put_off(current, id) { continue }
    refits.push(refit_of(id, current.parts[id], tally.on_bench, missing))
  }

  refits.sorted_by(refit => -current.tallies[refit.part].removed_at)
}

// Returns the plan as moves.
fn moves(current: Machine) -> List<Move> {
  proved require current.is_in_order

  claim every move in result {
    move.part < current.parts.size and move.action is :discard | :refit | :fit_new
  }

  // A cover never goes on before what lies beneath it, and nothing is fitted through one.
  claim every later in 0..result.size {
    every earlier in 0..later {
      result[later].action == :discard
        or not current.parts[result[earlier].part].beneath.has(result[later].part)
    }
  }

  claim every move in result {
    every cover, part in current.parts.value {
      if move.action != :discard and part.beneath.has(move.part) {
        current.tallies[cover].fitted == 0
      }
    }
  }

  // A piece that has to be replaced is never refitted.
  claim every move in result {
    not (move.action == :refit and current.parts[move.part].is_single_use)
  }

  // The moves fill just the empty places, and take just what's on the bench.
  claim every id, tally in current.tallies {
    reused = pieces_moved(result, id, :refit)
    tally.fitted + reused + pieces_moved(result, id, :fit_new) == current.parts[id].quantity
      and reused + pieces_moved(result, id, :discard) == tally.on_bench
  }

  // No good piece is thrown away to make room for a new one.
  claim every id, part in current.parts.value {
    part.is_single_use
      or pieces_moved(result, id, :discard) == 0
      or pieces_moved(result, id, :fit_new) == 0
  }

  refits = plan(current)
  var found = List<Move>()
  for at, refit in refits {
    invariant every move in found {
      any done in 0..at { refits[done].has_move(move) }
    }

    invariant every later in 0..found.size {
      every earlier in 0..later {
        found[later].action == :discard
          or not current.parts[found[earlier].part].beneath.has(found[later].part)
      }
    }

    invariant every id, tally in current.tallies {
      reused = pieces_moved(found, id, :refit)
      new = pieces_moved(found, id, :fit_new)
      scrapped = pieces_moved(found, id, :discard)
      if refits[..at].count(each => each.part == id) == 0 {
        reused == 0 and new == 0 and scrapped == 0
      } else {
        tally.fitted + reused + new == current.parts[id].quantity
          and reused + scrapped == tally.on_bench
          and (current.parts[id].is_single_use or scrapped == 0 or new == 0)
      }
    }

    found.append(refit.moves())
  }

  found
}

spec fn Refit.has_move(self, move: Move) -> Bool {
  move.part == @part and match move.action {
    :discard => move.count == @scrapped
    :refit => move.count == @reused
    :fit_new => move.count == @new
    :remove | :reach => false
  }
}

fn Refit.moves(self) -> List<Move> {
  claim every move in result { @has_move(move) }
  claim every id: Int {
    pieces_moved(result, id, :discard) == (if id == @part { max(@scrapped, 0) } else { 0 })
      and pieces_moved(result, id, :refit) == (if id == @part { max(@reused, 0) } else { 0 })
      and pieces_moved(result, id, :fit_new) == (if id == @part { max(@new, 0) } else { 0 })
  }

  var found = List<Move>()
  if @scrapped > 0 {
    found.push(Move { action: :discard, part: @part, count: @scrapped })
  }

  if @reused > 0 {
    found.push(Move { action: :refit, part: @part, count: @reused })
  }

  if @new > 0 {
    found.push(Move { action: :fit_new, part: @part, count: @new })
  }

  found
}

// The new pieces that a reassembly needs keep every count within an Int.
spec fn can_count_new_pieces(current: Machine) -> Bool {
  every id, tally in current.tallies {
    2 * current.parts[id].quantity - tally.fitted + tally.replacements <= Int.max_value()
  }
}

// Carries out the reassembly on a copy of the machine. The program never calls this, but its claim
// is what shows that `moves` and `Machine.apply` agree.
pub fn rehearse(current: Machine) -> Machine {
  require current.is_in_order
  proved require can_count_new_pieces(current)

  // No move has a fault, every part ends up fitted, and the bench ends up clear.
  claim result.parts == current.parts and result.is_in_order and result.is_whole()

  planned = moves(current)
  var rehearsal = copy current
  for at, move in planned {
    invariant rehearsal.is_in_order and rehearsal.parts == current.parts
    invariant every id, tally in rehearsal.tallies {
      start = current.tallies[id]
      reused = pieces_moved(planned[..at], id, :refit)
      new = pieces_moved(planned[..at], id, :fit_new)
      tally.fitted == start.fitted + reused + new
        and tally.on_bench == start.on_bench - reused - pieces_moved(planned[..at], id, :discard)
        and tally.replacements == start.replacements + new
    }

    _ = rehearsal.apply(move)
  }

  rehearsal
}
