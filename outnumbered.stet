// How a class is judged while it's outnumbered, which is while at least as many laptops wait for
// catch-up as are receiving with it.
//
// A laptop's losses are usually measured against the typical one of those who are being served. But
// a few that came in time are always typical, however weak or slow, and would keep the rest
// waiting. Only those who wait, and listen meanwhile, can show whether the losses are the class's
// own or the access point's. So the roster calls on some of those too, and a laptop in the class
// has a setback if it hears much less than the best of them, or if it's holding the pace down.
//
// Their reports never steer the pace. A class that's larger than they are isn't measured against
// them, since a healthy laptop could then be moved by mistake.

import ./pace { Share, Trial, Verdict }

// A laptop hears about as well as another if it hears this much of what that one does.
const about_as_well_percent = 95

pub fn is_outnumbered(receiving: Size, waiting: Size) -> Bool { 0 < receiving <= waiting }

// What the teacher has learned from the laptops that wait.
pub type WaitingSample {
  pub next_to_call: Size = 0,  // Where their next spot checks begin.
  pub readonly best_share: Share? = none,  // The most that any has reported in this round.
  calm_round: Trial? = none,  // The same, for the last round that wasn't too fast for the class.
}

pub fn WaitingSample.new() -> WaitingSample { WaitingSample {} }

pub fn WaitingSample.note(edit self, heard: Share) {
  @best_share = max(heard, @best_share else heard)
}

// Returns the share that a laptop in the class has to hear, to show that it isn't the one that
// holds the pace down, or none if nobody seems to.
//
// A slow laptop loses little, since the pace comes down to suit it. What shows it up is a round
// that's too fast for the class, while those who wait hear it about as well as a slower one.
pub fn WaitingSample.share_to_keep_up(self, verdict: Verdict?) -> Share? {
  round = try verdict
  calm = try @calm_round
  best = try @best_share
  could_go_faster = calm.rate < round.rate and best * 100 >= calm.heard * about_as_well_percent
  if round.was_too_fast and could_go_faster { best * about_as_well_percent / 100 } else { none }
}

pub fn WaitingSample.end_round(edit self, verdict: Verdict?) {
  if verdict is some(round) and not round.was_too_fast and @best_share is some(heard) {
    @calm_round = Trial { rate: round.rate, heard }
  }

  @best_share = none
}
