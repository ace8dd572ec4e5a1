// Plans how to put a machine back together.
import ./machine { Machine }

// What's to be done about one part: so many pieces go from the bench to the bin, so many go from
// the bench back on the machine, and so many new ones are fitted.
pub data Refit { part: Size, scrapped: Int, reused: Int, new: Int }

spec fn Refit.fits_any(self) -> Bool { @reused + @new > 0 }

// The last part to come off goes back first. That's only a safe order if no step was flagged.
pub fn plan(current: Machine) -> List<Refit> {
  require current.is_in_order

  claim every refit in result { refit.part < current.parts.size }

  // A cover never goes on before what lies beneath it.
  claim every later in 0..result.size {
    every earlier in 0..later {
      not (current.parts[result[earlier].part].beneath.has(result[later].part)
        and result[later].fits_any())
    }
  }

  // Nothing has to be fitted through a cover that was never taken off.
  claim every refit in result {
    every cover, part in current.parts.value {
      if refit.fits_any() and part.beneath.has(refit.part) { current.tallies[cover].fitted == 0 }
    }
  }

  // Only what's on the bench is reused, and never a piece that has to be replaced.
  claim every refit in result {
    0 <= refit.reused <= current.tallies[refit.part].on_bench
      and not (refit.reused > 0 and current.parts[refit.part].is_single_use)
  }

  // Each part that's off is dealt with once. That fills its places and clears it from the bench.
  claim every id, tally in current.tallies {
    is_off = tally.fitted < current.parts[id].quantity or tally.on_bench > 0
    result.count(refit => refit.part == id) == if is_off { 1 } else { 0 }
  }

  claim every refit in result {
    tally = current.tallies[refit.part]
    refit.new >= 0
      and tally.fitted + refit.reused + refit.new == current.parts[refit.part].quantity
      and refit.scrapped + refit.reused == tally.on_bench
  }

  // No good piece is thrown away to make room for a new one.
  claim every refit in result {
    current.parts[refit.part].is_single_use or refit.scrapped == 0 or refit.new == 0
  }

  var refits = List<Refit>()
  for id, tally in current.tallies {
    invariant every other, each_tally in current.tallies {
      is_off = each_tally.fitted < current.parts[other].quantity or each_tally.on_bench > 0
      refits.count(refit => refit.part == other) == if other < id and is_off { 1 } else { 0 }
    }

    missing = current.missing(id)
    if missing == 0 and tally.on_bench == 0 { continue }
    reused = if current.parts[id].is_single_use { 0 } else { min(tally.on_bench, missing) }
    refits.push(Refit {
      part: id,
      scrapped: tally.on_bench - reused,
      reused,
      new: missing - reused,
    })
  }

  refits.sorted_by(refit => -current.tallies[refit.part].removed_at)
}
