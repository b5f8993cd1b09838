// What a batch from the maker does: who gets its good pieces, and what has to be made again.
import json { Json }
import sql { Row }

pub type Pieces = Int where 0 <= it <= 1_000_000_000

// One order's line for a part.
pub data Need is Row { quantity: Pieces, shipped: Pieces } where shipped <= quantity

// `needs` begin at the front of the line. Returns how many of the good pieces each gets, or none if
// there are fewer than have been shipped.
pub fn share_out(needs: [Need], good: Pieces) -> List<Int>? {
  claim (result is none) == (good < needs.sum(need => need.shipped))
  claim if result is some(shares) { shares.size == needs.size }

  // Nobody loses a shipped piece, or gets more than they ordered.
  claim if result is some(shares) {
    every i in 0..needs.size { needs[i].shipped <= shares[i] <= needs[i].quantity }
  }

  // No piece is promised twice, and none is spare while someone waits.
  claim if result is some(shares) { shares.sum() == min(good, needs.sum(need => need.quantity)) }

  // Nobody gets any other piece until everyone ahead of them has all of theirs.
  claim if result is some(shares) {
    every i in 0..needs.size {
      every ahead in 0..i {
        if shares[i] > needs[i].shipped { shares[ahead] == needs[ahead].quantity }
      }
    }
  }

  var shares = List<Int>(), left: Int = good - needs.sum(need => need.shipped)
  if left < 0 { return none }
  for at, need in needs {
    invariant shares.size == at and left >= 0
    invariant shares.sum() + left + needs[at..].sum(one => one.shipped) == good
    invariant every i in 0..at { left == 0 or shares[i] == needs[i].quantity }

    more = min(need.quantity - need.shipped, left)
    shares.push(need.shipped + more)
    left -= more
  }

  shares
}

// A remake replaces pieces that were rejected earlier.
pub data Batch is Json, Row { good: Pieces, rejected: Pieces = 0, is_remake: Bool = false }

// How far the making of one part has come. `remakes` are the rejected pieces that the maker has yet
// to replace. Once the run is closed, `taken` is how many good pieces went to buyers.
pub data Progress is Row {
  run_size: Pieces,
  good: Pieces,
  rejected: Pieces,
  remakes: Pieces,
  taken: Pieces? = none,
}

// The pieces that buyers will have in the end.
fn Progress.wanted(self) -> Pieces { @taken else @run_size }

// The good pieces that buyers are still waiting for, including the remakes.
pub fn Progress.to_come(self) -> Int {
  claim if @taken is none {
    result == if @good < @run_size { @run_size - @good } else { 0 }
  }

  max(@wanted() - @good, 0)
}

pub fn Progress.spare(self) -> Int {
  claim @good + @to_come() == (@taken else @run_size) + result

  max(@good - @wanted(), 0)
}

// No more batches will come, and buyers keep `taken` of the good pieces.
pub fn Progress.closed(self, taken: Pieces) -> Progress {
  require taken <= @good
  claim result.to_come() == 0 and result.remakes == 0 and result.spare() == @good - taken
  claim result.run_size == @run_size and result.good == @good and result.rejected == @rejected

  Progress { ..self, remakes: 0, taken }
}

// The pieces that are to come and aren't remakes, so the maker has yet to try them at all.
spec fn Progress.untried(self) -> Int { max(@run_size - @good, 0) - @remakes }

// Returns none if the batch would take a count past what `Pieces` holds.
pub fn Progress.after(self, batch: Batch) -> Progress? {
  require @taken is none
  claim (result is none) == (max(@good + batch.good, @rejected + batch.rejected) > 1_000_000_000)
  claim if result is some(next) {
    next.run_size == @run_size
      and next.taken is none
      and next.good == @good + batch.good
      and next.rejected == @rejected + batch.rejected
  }

  // Each piece is a first try, apart from as many in a remake batch as were owed. Whatever has been
  // tried, and is still to come, is a remake.
  claim if result is some(next) {
    pieces = batch.good + batch.rejected
    first_tries = if batch.is_remake { max(pieces - @remakes, 0) } else { pieces }
    next.untried() == max(@untried() - first_tries, 0)
  }

  // The maker is never asked to remake a piece that nobody is waiting for, or that wasn't rejected.
  claim if result is some(next) { next.remakes == 0 or next.good + next.remakes <= @run_size }
  claim if result is some(next) { next.remakes <= @remakes + batch.rejected }

  // Only a good piece lets the maker off a remake, as long as a buyer is waiting for it.
  claim if result is some(next) { next.remakes >= min(@remakes - batch.good, next.to_come()) }

  // However a batch is marked, each of its rejects is owed, as long as a buyer is waiting for it.
  claim if result is some(next) { next.remakes >= min(batch.rejected, next.to_come()) }

  good = try Pieces.of(@good + batch.good)
  rejected = try Pieces.of(@rejected + batch.rejected)
  next = Progress { ..self, good, rejected }

  // A remake that's rejected leaves the same piece owed, and doesn't add another. But a batch may
  // hold more pieces than were owed, and then all of its rejects are what's left to remake.
  owed = if batch.is_remake {
    max(@remakes - batch.good, batch.rejected)
  } else {
    @remakes + batch.rejected
  }

  Progress { ..next, remakes: min(owed, next.to_come()) }
}

// Returns how far a part has come if just these batches were recorded, in this order. It's none if
// they hold more than can be counted.
pub fn progress_after(run_size: Pieces, batches: [Batch]) -> Progress? {
  claim (result is none)
    == (max(batches.sum(batch => batch.good), batches.sum(batch => batch.rejected)) > 1_000_000_000)
  claim if result is some(progress) {
    progress.run_size == run_size
      and progress.good == batches.sum(batch => batch.good)
      and progress.rejected == batches.sum(batch => batch.rejected)
  }

  // No remake is left over from any other batch.
  claim if result is some(progress) { progress.remakes <= progress.rejected }

  var progress = Progress { run_size, good: 0, rejected: 0, remakes: 0 }
  for batch in batches { progress = try progress.after(batch) }
  progress
}
