// How fast the blocks go out.

import ./lesson { block_size }
import ./wire { max_span }

// Bytes of the file for each second.
pub type Rate = u32 where it >= 1

// The pace starts at `first`, and then follows the class, between `slowest` and `fastest`.
// `reply_ms` is how long the laptops get to answer a poll. If the first answer takes more than a
// quarter of it, they get that much longer.
pub data Pacing { slowest: Rate, first: Rate, fastest: Rate, reply_ms: u16 }
  where slowest <= first <= fastest and reply_ms >= 1

// Suits one weak access point.
export fn default_pacing() -> Pacing {
  Pacing { slowest: 30_000, first: 250_000, fastest: 3_000_000, reply_ms: 200 }
}

// A round sends for about this many reply times, so that little of the period is spent listening.
const replies_per_round = 8

// A round of fewer blocks says too little about losses, so they aren't judged by it. However slow
// the pace is, it lets a laptop ask for this many. But a round is smaller if less is missing, and
// the sender shrinks catch-up rounds as far as one block while nobody gains.
pub const min_batch = 128

// How many blocks a laptop may trail the class by. Fewer than a small round's are only bad luck.
pub type Lag = Int where min_batch <= it <= max_span

// How much of a round a laptop heard, in thousandths.
pub const whole_share = 1000
pub type Share = Int where 0 <= it <= whole_share

// A round that's heard this well wasn't too fast.
const clean_share = 950

// Losses are compared over this many earlier rounds, so that a dropout isn't blamed on the rate.
const trials_kept = 8

// A rate that the pace has come back up to gets this many rounds before it's given up again. It
// mustn't be less than `max_setbacks` in roster.stet, which says why.
pub const tries_on_return = 3

// A round's rate, and how much of it was heard.
pub data Trial { rate: Rate, heard: Share }

// What the pace made of a round.
pub data Verdict { rate: Rate, was_too_fast: Bool }

pub type Pace { pub readonly limits: Pacing, pub readonly rate: Rate, trials: List<Trial> = [] }
  // **Limit.**
  claim @limits.slowest <= @rate <= @limits.fastest
  claim every method { @limits == old @limits }

pub fn Pace.new(limits: Pacing) -> Pace {
  claim result.limits == limits

  Pace { limits, rate: limits.first }
}

// Steps up or down, given how much of the last round the typical laptop heard.
pub fn Pace.adjust(edit self, heard: Share) -> ignorable Verdict {
  claim if heard >= clean_share { @rate > old @rate or @rate == @limits.fastest }

  trial = Trial { rate: @rate, heard }
  rate = Int(@rate)
  was_too_fast = @was_too_fast(trial)
  if not was_too_fast {
    @rate = u32(min((rate * 5).ceil_div(4), @limits.fastest))
  } else if not @gets_another_try() {
    @rate = u32(max(rate * 4 / 5, @limits.slowest))
  }

  @trials = @trials.last_items(trials_kept - 1) + [trial]
  Verdict { rate: trial.rate, was_too_fast }
}

// The same step as a value, since a claim can't call a method that edits.
pub fn Pace.adjusted(self, heard: Share) -> Pace {
  var pace = self
  pace.adjust(heard)
  pace
}

// Begins afresh, unless the pace is already at the first rate or above it.
pub fn Pace.restart_if_slow(edit self) {
  if @rate < @limits.first { self = Pace.new(@limits) }
}

// A weak radio loses packets at any speed, and so does interference, though only in some rounds.
// Slowing down for those would only waste the period. So losses count only if they set the last two
// rates apart: each recent round at the faster or above was heard a tenth worse than each at the
// slower or below.
fn Pace.was_too_fast(self, trial: Trial) -> Bool {
  if trial.heard >= clean_share { return false }

  // With nothing to compare, or when it's resting at a limit, try another rate.
  other = @trials.last_where(earlier => earlier.rate != @rate) else return @rate > @limits.slowest
  is_at_limit = @rate == @limits.slowest or @rate == @limits.fastest
  if is_at_limit and @trials.last()?.rate == @rate { return @rate > @limits.slowest }

  recent = @trials + [trial]
  faster = recent.filter(one => one.rate >= max(@rate, other.rate))
  slower = recent.filter(one => one.rate <= min(@rate, other.rate))
  faster.all(fast => slower.all(slow => fast.heard * 10 <= slow.heard * 9))
}

// Returns true if the pace should stay at a rate that has just proved too fast.
//
// Dropouts can keep time with the pace's steps, and hit just the faster rounds. But no steady
// rhythm hits one round alone, and then three in a row. So a rate is given up at once the first
// time, and gets more tries when the pace has come back up to it.
fn Pace.gets_another_try(self) -> Bool {
  before_this_rate = without_last(@trials, trial => trial.rate == @rate)
  tries = @trials.size - before_this_rate.size + 1

  // If the pace dipped below this rate, these end with the round in which it gave the rate up.
  before_dip = without_last(before_this_rate, trial => trial.rate < @rate)
  has_dipped = before_dip.size < before_this_rate.size

  // Only a round before that one could show that it was hit alone. With none kept, this counts as
  // the first time.
  has_come_back = has_dipped and before_dip.size >= 2

  has_come_back and tries < tries_on_return
}

// Leaves off the run of trials at the end that match.
fn without_last(trials: [Trial], matches: fn(Trial) -> Bool) -> [Trial] {
  last_kept = trials.find_last_where(trial => not matches(trial)) else return []
  trials[..last_kept + 1]
}

// Returns the time from one block to the next.
pub fn Pace.interval(self) -> Duration {
  claim (result.micros() - 1) * @rate < block_size * 1_000_000 <= result.micros() * @rate
  claim result >= (block_size * 1_000_000).ceil_div(@limits.fastest) * 1us
  claim result <= (block_size * 1_000_000).ceil_div(@limits.slowest) * 1us

  (block_size * 1_000_000).ceil_div(@rate) * 1us
}

pub fn Pace.reply_time(self) -> Duration {
  claim result.micros() == @limits.reply_ms * 1000

  Duration.from_ms(@limits.reply_ms)
}

// Returns how many blocks a laptop may ask for in a round, unless the sender has shrunk it.
pub fn Pace.ask_limit(self) -> u16 {
  bytes = Int(@rate) * @limits.reply_ms * replies_per_round / 1000
  u16((bytes / block_size).clamp(min_batch, max_span))
}

// Returns half of a round's blocks. A laptop that steadily loses a quarter of them, which is the
// most that it may, trails the class by a third.
pub fn Pace.max_lag(self) -> Lag { max(Int(@ask_limit()) / 2, min_batch) }
