// Which laptops a catch-up round waits for.
//
// A report is dropped if blocks have gone out since its poll. While the others are gaining blocks,
// that only puts a late laptop last, since they'll finish. But one that gains nothing asks for
// ever, so a round waits for those who were late until someone is known to have gained.

import bitset { BitSet }
import ./roster { Member }
import ./wire { Laptop }

pub type Lateness {
  pub readonly late: BitSet = BitSet.new(),     // The next round that serves them will wait.
  pub readonly awaited: BitSet = BitSet.new(),  // This round is waiting for them.
}

pub fn Lateness.new() -> Lateness { Lateness {} }

// Notes a report that came too late to be taken.
pub fn Lateness.note(edit self, laptop: Laptop) { @late.add(laptop) }

// Takes a laptop's report that it lacks `missing` blocks, where it used to lack `before`.
pub fn Lateness.record(edit self, laptop: Laptop, before: u32, missing: u32) {
  // It may have been in time only because the round waited.
  if @awaited.remove(laptop) { @late.add(laptop) }
  if missing == 0 { @late.remove(laptop) }
  if missing < before { @awaited.clear() }
}

// Forgets those who never answered, since they may be switched off. One that waits for catch-up
// may have nothing to say, so it isn't awaited until it's let in.
pub fn Lateness.begin_round(edit self, members: [Member]) {
  claim every laptop: Int {
    spec is_let_in = 0 <= laptop < members.size and members[laptop].standing is not :waiting
    @awaited.has(laptop) == ((old @late).has(laptop) and is_let_in)
      and @late.has(laptop) == ((old @late).has(laptop) and not is_let_in)
  }

  @awaited.clear()
  for laptop, member in members {
    if member.standing is not :waiting and @late.remove(laptop) { @awaited.add(laptop) }
  }
}
