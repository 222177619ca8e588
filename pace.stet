// How fast the blocks go out.

import ./lesson { block_size }
import ./wire { max_span }

// Bytes of the file for each second.
pub type Rate = u32 where it >= 1

// `reply_ms` is how long the laptops get to answer a poll. A quarter of it has to be enough for a
// packet to cross the room and another to come back.
pub data Pacing { rate: Rate, reply_ms: u16 } where reply_ms >= 1

// Suits one weak access point.
export fn default_pacing() -> Pacing { Pacing { rate: 250_000, reply_ms: 200 } }

// A round sends for about this many reply times, so that little of the period is spent listening.
const replies_per_round = 8

// A round of fewer blocks says too little about losses, so none is planned that small.
pub const min_batch = 128

// How much of a round a laptop heard, in thousandths.
pub const whole_share = 1000
pub type Share = Int where 0 <= it <= whole_share

pub type Pace { pub readonly limits: Pacing, pub readonly rate: Rate }

pub fn Pace.new(limits: Pacing) -> Pace { Pace { limits, rate: limits.rate } }

// Returns the time from one block to the next.
pub fn Pace.interval(self) -> Duration {
  claim result.micros() * @rate >= block_size * 1_000_000

  (block_size * 1_000_000).ceil_div(@rate) * 1us
}

// Returns how many blocks a laptop may ask for in a round.
pub fn Pace.ask_limit(self) -> u16 {
  bytes = Int(@rate) * @limits.reply_ms * replies_per_round / 1000
  u16((bytes / block_size).clamp(min_batch, max_span))
}
