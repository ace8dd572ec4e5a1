// Remembers which pieces were fitted new, so that "the new bearings" can mean those after a trial
// fit. The machine only counts pieces, and doesn't tell them apart.
import ./machine { Move }
import ./parts { Part }

// Which pieces a step takes first, where there are both new ones and old ones.
pub type Pick = new_first | old_first | latest

// Pieces that came to a place together.
type Batch { is_new: Bool, count: Int }

// Each place has its batches in the order in which they came.
type Places { fitted: List<Batch>, on_bench: List<Batch> = [] }

pub type Ages { by_part: List<Places> }

pub fn Ages.new(parts: [Part]) -> Ages {
  Ages {
    by_part: parts.map(part => Places { fitted: [Batch { is_new: false, count: part.quantity }] }),
  }
}

pub fn Ages.new_on_bench(self, id: Size) -> Int {
  @by_part[id].on_bench.sum(batch => if batch.is_new { batch.count } else { 0 })
}

// Whether any of a part's original pieces has yet to be discarded.
pub fn Ages.has_old(self, id: Size) -> Bool {
  places = @by_part[id]
  places.fitted.any(batch => not batch.is_new) or places.on_bench.any(batch => not batch.is_new)
}

// Whether the piece of a part that was fitted last is a new one.
pub fn Ages.is_latest_new(self, id: Size) -> Bool { @by_part[id].fitted.last()?.is_new == true }

// Follows the moves that one verb has made on the machine.
pub fn Ages.follow(edit self, moves: [Move], pick: Pick) {
  var just_removed = 0
  for move in moves {
    edit places = @by_part[move.part]
    match move.action {
      :remove => {
        places.on_bench.append(take_from(edit places.fitted, move.count, pick))
        just_removed = move.count
      }
      :discard => {
        _ = take_from(edit places.on_bench, just_removed, :latest)
        _ = take_from(edit places.on_bench, move.count - just_removed, pick)
      }
      :refit => places.fitted.append(take_from(edit places.on_bench, move.count, pick))
      :fit_new => places.fitted.push(Batch { is_new: true, count: move.count })
      :reach => {}
    }
  }
}

fn take_from(edit batches: List<Batch>, count: Int, pick: Pick) -> List<Batch> {
  var taken = List<Batch>(), left = count
  while left > 0 {
    wanted =
      batches.find_last_where(batch => pick == :latest or batch.is_new == (pick == :new_first))
    at = wanted else batches.size - 1
    share = min(left, batches[at].count)
    taken.push(Batch { is_new: batches[at].is_new, count: share })
    left -= share
    batches[at].count -= share
    if batches[at].count == 0 { _ = batches.remove(at) }
  }

  taken
}
