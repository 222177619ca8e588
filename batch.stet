// A round's blocks, which the laptops' losses are measured against.

import ./pace { Share, min_batch, whole_share }
import ./wire { Tally }

// The last round that had any blocks, and how many it has sent. A combined repair counts as one.
pub data Batch { round: u64 = 0, blocks: Size = 0 }

pub fn Batch.is_large(self) -> Bool { @blocks >= min_batch }

// Returns none for a round that's too small to judge losses by.
pub fn Batch.share_heard(self, tally: Tally) -> Share? {
  // One that heard the whole round is never taken to have lost any, and one that heard none is.
  claim (result is none) == (@blocks < 128)
  claim if result is some(share) {
    (share == 1000) == (tally.round == @round and tally.blocks >= @blocks)
      and (share == 0 or (tally.round == @round and tally.blocks > 0))
  }

  if not @is_large() { return none }
  if tally.round != @round { return 0 }

  // A laptop also counts any copies that the network makes.
  min(Int(tally.blocks), @blocks) * whole_share / @blocks
}
