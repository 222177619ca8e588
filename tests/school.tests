// The school that README.md describes, which most of the simulated lessons are set in.

import ../pace { default_pacing }
import ./room { Air, Choice, Desk, Room }

pub const usual = Desk { loss: 0.02 }

// The slow access point. `Air {}` is the fast one.
pub const slow = Air { bytes_per_second: 125_000, queue_size: 256 }

// Forty laptops with the default settings. The `last` ones follow as many `others` as make forty.
pub fn classroom(
  megabytes: Int,
  choice: Choice,
  others: Desk = usual,
  last: [Desk] = [],
  air: Air = Air {},
  seed: u64 = 1,
  time_to_join: Duration = 1s,
) -> Room {
  class = List.filled(40 - last.size, others) + last
  Room.new(megabytes * 1_000_000, class, air, default_pacing(), seed, choice, time_to_join)
}
