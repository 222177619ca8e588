// The teacher's list of the class: who is being served, who waits for catch-up and who is done.

import ./batch { Batch }
import ./outnumbered { WaitingSample }
import ./pace { Lag, Share, Verdict, tries_on_return }
import ./wire { Call, Laptop, max_class_size }

pub type ClassSize = Int where 1 <= it <= max_class_size

pub type Standing =
  | absent       // It hasn't been heard from.
  | receiving    // It was there at the start, and has kept up.
  | waiting      // It was moved to catch-up. It listens, but asks for nothing until then.
  | catching_up  // It's being served in a catch-up round.
  | finished     // It has confirmed every block.

// Only these laptops' requests are taken.
pub fn Standing.is_served(self) -> Bool { self is :receiving | :catching_up }

// Each poll calls on this many laptops, in turn, to answer even if they have nothing new to ask.
// Otherwise a laptop that's quiet because all is well would look like one that's switched off.
const spot_checks = 3

// Those who wait are let in this often, so that a slow catch-up round can't keep them out.
pub const catch_up_polls = 32

// A laptop is moved to catch-up after this many setbacks with no good report between them.
const max_setbacks = 3

// A laptop that holds the pace down has a setback only in a round that's too fast, and a slower one
// clears them. So it's moved only if the pace stays at that rate for as many rounds in a row.
claim max_setbacks <= tries_on_return

// A laptop has a setback if it hears less than this much of what it's measured against.
const fair_percent = 75

// A full queue may drop this many of one laptop's blocks, from each of several crowded rounds.
const last_few = 16

// What a laptop that's being served said in this round. `heard` is none after a small round.
pub data Answer { heard: Share?, is_stuck: Bool }

pub data Member {
  standing: Standing = :absent,
  missing: u32,             // As of its last report.
  last_round: u64 = 0,      // The round of that report.
  has_asked: Bool = false,  // It was being served then, so the next blocks should fill a gap.
  is_called: Bool = false,
  answer: Answer? = none,
  setbacks: u8 = 0,
}

pub type Roster {
  pub readonly members: List<Member>,
  pub readonly has_started: Bool,
  next_to_call: Size,
  waiting: WaitingSample = WaitingSample.new(),  // It's used while the class is outnumbered.
}
  claim 1 <= @members.size <= max_class_size and @next_to_call < @members.size
  claim @waiting.next_to_call < @members.size

  // **Never forgotten.** Nobody is taken off the list.
  claim every method { @members.size == old @members.size }

  // **Confirmed.** A laptop is finished exactly when its last report confirmed every block.
  claim every member in @members {
    (member.standing is :finished) == (member.standing is not :absent and member.missing == 0)
  }

  // **No pace.** A laptop's answer, which may steer the pace, is dropped when it's moved.
  claim every member in @members {
    member.answer is none or member.standing is :receiving | :catching_up
  }

  claim every member in @members { member.setbacks < 3 }

  // **Confirmed.** Only a report changes who is finished.
  claim every method except [record] {
    every at, member in @members {
      (member.standing is :finished) == ((old @members)[at].standing is :finished)
    }
  }

  // **No pace.** Catch-up never shares the air with a laptop that has kept up.
  claim every member in @members {
    if member.standing is :catching_up {
      @has_started and not @members.any(other => other.standing is :receiving)
    }
  }

  // **No pace.** Once the lesson has started, nobody gets into the class's own round, or back in.
  claim every method {
    every at, member in @members {
      if old @has_started and member.standing is :receiving {
        (old @members)[at].standing is :receiving
      }
    }
  }

  claim every method except [record, review] { @waiting.best_share == old @waiting.best_share }

  // **Never forgotten.** One that's in catch-up stays there until it finishes.
  claim every method {
    every at, member in @members {
      if (old @members)[at].standing is :waiting | :catching_up {
        member.standing is :waiting | :catching_up | :finished
      }
    }
  }

pub fn Roster.new(class_size: ClassSize, block_count: u32) -> Roster {
  claim result.members.size == class_size
  claim every member in result.members { member.standing is :absent }

  members = List.filled(class_size, Member { missing: block_count })
  Roster { members, has_started: false, next_to_call: 0 }
}

pub fn Roster.start(edit self) { @has_started = true }

pub fn Roster.has(self, standing: Standing) -> Bool {
  claim result == (@count(standing) > 0)

  @members.any(member => member.standing == standing)
}

pub fn Roster.count(self, standing: Standing) -> Size {
  @members.count(member => member.standing == standing)
}

// Takes a laptop's report. Returns false for one that's a copy, or was overtaken by a later one.
// `heard` is its share of `batch`, which is the last round in which any block went out.
pub fn Roster.record(
  edit self,
  laptop: Laptop,
  round: u64,
  missing: u32,
  heard: Share? = none,
  batch: Batch = Batch {},
) -> Bool {
  claim result == (laptop < @members.size and round > (old @members)[laptop].last_round)
  claim if result { (@members[laptop].standing is :finished) == (missing == 0) }
  claim every at, member in @members { (result and at == laptop) or member == (old @members)[at] }

  // **Shared delay.** The best share of those who wait is one that such a laptop has reported.
  claim @waiting.best_share == old @waiting.best_share
    or (result and @members[laptop].standing is :waiting and @waiting.best_share == heard)

  edit member = @members.get(laptop) else return false
  if round <= member.last_round { return false }

  standing = standing_after(member, missing, @has_started)
  member = if @has_started and standing.is_served() {
    answer = Answer { heard, is_stuck: has_gained_nothing(member, missing, batch) }
    Member { ..member, standing, missing, last_round: round, has_asked: true, answer }
  } else {
    Member { standing, missing, last_round: round }
  }

  if standing is :waiting and heard is some(share) { @waiting.note(share) }
  true
}

// Returns true if a laptop that's being served still lacks as many blocks, and should have gained.
fn has_gained_nothing(member: Member, missing: u32, batch: Batch) -> Bool {
  if missing != member.missing { return false }

  // A late laptop's answers to several polls may come in one round, with no blocks between them.
  if member.answer?.is_stuck == true { return true }

  was_sent_blocks = member.has_asked and member.last_round <= batch.round
  was_sent_blocks and not may_be_crowded_out(member, batch)
}

// If a laptop were moved for its last few blocks, it would wait behind whoever filled the round.
fn may_be_crowded_out(member: Member, batch: Batch) -> Bool {
  member.standing is :catching_up and member.missing <= last_few and batch.is_large()
}

fn standing_after(member: Member, missing: u32, has_started: Bool) -> Standing {
  if missing == 0 { return :finished }

  match member.standing {
    :absent | :finished => if has_started { :waiting } else { :receiving }
    :waiting => :waiting
    // One that has lost blocks has restarted, and is as far behind as a latecomer.
    :receiving | :catching_up => if missing > member.missing { :waiting } else { member.standing }
  }
}

// Ends the time for replies, and moves any persistent straggler to catch-up. A laptop has kept up
// with the class if it lacks at most `max_lag` blocks more than the typical one. `verdict` is
// none if the pace had nothing to go by.
pub fn Roster.review(edit self, max_lag: Lag, verdict: Verdict? = none) {
  claim every at, member in @members { is_fairly_judged((old @members)[at], member, old @members) }
  claim @waiting.best_share is none and every member in @members { member.answer is none }

  // It calls on nobody new, so a poll that needed no answer still needs none.
  claim every at, member in @members {
    spec before = (old @members)[at]
    member.last_round == before.last_round
      and (not member.is_called or (before.is_called and member.standing == before.standing))
  }

  // **Shared delay.** Losses count against a laptop only if another heard a third more, or if the
  // round was too fast for an outnumbered class, and it heard a twentieth less than one who waits.
  // **Broken.** It's never measured against a laptop that's being served and gained nothing.
  claim every at, member in @members {
    spec before = (old @members)[at]
    if before.answer is some(answer)
        and not answer.is_stuck
        and not trails_another(before, old @members)
        and (member.setbacks > 0 or member.standing != before.standing) {
      answer.heard is some(heard)
        and ((old @waiting.best_share is some(best) and heard * 4 < best * 3)
          or (verdict?.was_too_fast == true
            and is_outnumbered_in(old @members)
            and old @waiting.best_share is some(best)
            and heard * 20 < best * 19)
          or any other in old @members {
            other.answer?.is_stuck == false
              and other.answer?.heard is some(more)
              and heard * 4 < more * 3
          })
    }
  }

  fair_share = @fair_share(verdict)
  most_missing = @typical_missing().map(missing => Int(missing) + max_lag)
  @waiting.end_round(verdict)
  for edit member in @members { member = reviewed(member, fair_share, most_missing) }
}

// Returns the least of this round that a laptop may have heard without a setback. Losses that the
// whole class shares are the access point's fault, and not any one laptop's.
fn Roster.fair_share(self, verdict: Verdict?) -> Share {
  typical = @typical_share() else 0
  if not @is_outnumbered() { return fair_part_of(typical) }

  best = max(typical, @waiting.best_share else 0)
  max(fair_part_of(best), @waiting.share_to_keep_up(verdict) else 0)
}

fn fair_part_of(share: Share) -> Share { (share * fair_percent).ceil_div(100) }

fn Roster.is_outnumbered(self) -> Bool {
  outnumbered.is_outnumbered(receiving: @count(:receiving), waiting: @count(:waiting))
}

// Whether at least as many laptops wait for catch-up as are receiving with the class.
spec fn is_outnumbered_in(class: [Member]) -> Bool {
  0
    < class.count(member => member.standing == :receiving)
    <= class.count(member => member.standing == :waiting)
}

// Whether a laptop that's receiving lacks over 128 blocks more than one that answered this poll.
spec fn trails_another(member: Member, class: [Member]) -> Bool {
  member.standing is :receiving and any other in class {
    other.answer is not none and member.missing > other.missing + 128
  }
}

// How the end of a time for replies may change a laptop. `begin_round` may follow at once, and let
// one that was just moved into catch-up.
pub spec fn is_fairly_judged(before: Member, after: Member, class: [Member]) -> Bool {
  is_unchanged = after.standing == before.standing and after.setbacks == before.setbacks
  is_cleared = after.standing == before.standing and after.setbacks == 0
  has_lost_ground = if before.setbacks < 2 {
    after.standing == before.standing and after.setbacks == before.setbacks + 1
  } else {
    after.standing is :waiting | :catching_up and after.setbacks == 0
  }

  before.standing is not :receiving | :catching_up or match before.answer {
    none => if before.is_called { has_lost_ground } else { is_unchanged }
    some(answer) if answer.is_stuck => has_lost_ground
    some(answer) => is_cleared
      or (has_lost_ground and answer.heard is some(share) and share < 750)
      or (has_lost_ground
        and answer.heard is some(share)
        and share < 950
        and is_outnumbered_in(class))
      or (has_lost_ground and trails_another(before, class))
  }
}

// Returns the middle share of those who were called on, or the better of two. The others who spoke
// wouldn't be a fair sample, since it's losses that make them speak. One that gained nothing is
// left out, since it may hear any pace well, and no other laptop should have to match that.
pub fn Roster.typical_share(self) -> Share? {
  // **No pace. Broken.** It's never the share of a laptop that waits for catch-up, or that was
  // found to have gained nothing.
  claim if result is some(share) {
    any member in @members {
      member.standing is :receiving | :catching_up
        and member.answer == Answer { heard: share, is_stuck: false }
    }
  }

  shares = @members.filter_map(member => match member.answer {
    some(answer) if member.is_called and not answer.is_stuck => answer.heard
    else => none
  })

  shares.sorted().get(shares.size / 2)
}

// Returns how many blocks the middle one of those who were called on lacks, or the better of two.
fn Roster.typical_missing(self) -> u32? {
  claim if result is some(missing) {
    any member in @members { member.answer is not none and member.missing == missing }
  }

  counts = @members.filter_map(member => if member.is_called and member.answer is not none {
    some(member.missing)
  } else {
    none
  })

  counts.sorted().get((counts.size - 1) / 2)
}

fn reviewed(member: Member, fair_share: Share, most_missing: Int?) -> Member {
  if not member.standing.is_served() { return member }
  if member.answer is none and not member.is_called { return member }

  if not has_setback(member.answer, fair_share) and not is_behind(member, most_missing) {
    return Member { ..member, answer: none, setbacks: 0 }
  }

  if member.setbacks < max_setbacks - 1 {
    return Member { ..member, answer: none, setbacks: member.setbacks + 1 }
  }

  Member { standing: :waiting, missing: member.missing, last_round: member.last_round }
}

// A setback is not answering, gaining nothing, or hearing less than is fair.
fn has_setback(reply: Answer?, fair_share: Share) -> Bool {
  answer = reply else return true
  answer.is_stuck or (answer.heard is some(heard) and heard < fair_share)
}

// Being far behind is a setback too. A laptop that has slept may hear as well as any, but it asks
// for blocks that nobody else needs. In catch-up, that's what the round is for.
fn is_behind(member: Member, most_missing: Int?) -> Bool {
  member.standing is :receiving and most_missing is some(most) and member.missing > most
}

// Lets in those who wait, if it's their time, and returns what the poll tells each laptop.
pub fn Roster.begin_round(edit self, round: u64) -> List<Call> {
  claim result.size == @members.size

  // It judges nobody.
  claim every at, member in @members {
    spec before = (old @members)[at]
    member.setbacks == before.setbacks
      and (member.standing == before.standing
        or (before.standing is :waiting and member.standing is :catching_up))
  }

  // **Never forgotten.** Nobody waits while the air is idle, and each poll asks those who are
  // served.
  claim if @has_started and @has(:waiting) {
    @has(:receiving) or (@has(:catching_up) and round % catch_up_polls != 0)
  }

  claim @is_told_truly(result)

  // **Never forgotten.** Each laptop that's being served is called on, or moves up the line, so one
  // that's switched off can't hold its place unnoticed.
  claim every at, member in @members {
    if @has_started and member.standing is :receiving | :catching_up {
      member.is_called or @place_in_line(at) < (old self).place_in_line(at)
    }
  }

  // **Shared delay.** A new poll that calls for an answer begins unanswered.
  claim if result.has(:answer) and @members.all(member => member.last_round < round) {
    @is_unanswered(round)
  }

  @admit(round)
  @choose_spot_checks()
  @calls()
}

// Returns how many laptops the spot checks have to pass before they reach this one.
pub spec fn Roster.place_in_line(self, laptop: Int) -> Int {
  steps(@next_to_call, laptop, @members.size)
}

spec fn steps(from: Int, to: Int, size: Int) -> Int {
  if from <= to { to - from } else { to + size - from }
}

// Whether these calls say "finished" to just those who are, and invite requests from just those
// who are served, and a word from all who owe one.
pub spec fn Roster.is_told_truly(self, calls: [Call]) -> Bool {
  calls.size == @members.size and every at, member in @members {
    spec is_served = @has_started and member.standing is :receiving | :catching_up
    (calls[at] is :finished) == (member.standing is :finished)
      and (calls[at] is :answer | :ask_if_needed) == is_served
      and (calls[at] is :answer) == (is_served and member.is_called)
      and (member.standing is not :absent or calls[at] is :join)
  }
}

pub fn Roster.calls(self) -> List<Call> {
  claim @is_told_truly(result)

  @members.map(member => call_for(member, @has_started))
}

// Returns true if a laptop owes this round's poll an answer, and there's none yet from anyone.
pub fn Roster.is_unanswered(self, round: u64) -> Bool {
  claim result
    == ((any member in @members {
      member.is_called and member.standing is :receiving | :catching_up
    }) and not any member in @members { member.last_round >= round })

  @members.any(member => member.is_called and member.standing.is_served())
    and @members.all(member => member.last_round < round)
}

// Returns true once nobody is receiving with the class, which is then true for good.
pub fn Roster.is_time_for_catch_up(self) -> Bool { @has_started and not @has(:receiving) }

fn Roster.admit(edit self, round: u64) {
  if not @is_time_for_catch_up() { return }
  if @has(:catching_up) and round % catch_up_polls != 0 { return }

  for edit member in @members {
    if member.standing is :waiting { member.standing = :catching_up }
  }
}

fn Roster.choose_spot_checks(edit self) {
  claim every at, member in @members {
    if @has_started and member.standing is :receiving | :catching_up {
      member.is_called or @place_in_line(at) < (old self).place_in_line(at)
    }
  }

  for edit member in @members { member.is_called = false }
  if @has_started {
    @next_to_call = call_in_turn(edit @members, :served, @next_to_call)
  }

  if @is_outnumbered() {
    @waiting.next_to_call = call_in_turn(edit @members, :waiting, @waiting.next_to_call)
  }
}

// Those who are being served take turns at spot checks, and so do those who wait.
type Line = served | waiting

fn Line.has(self, member: Member) -> Bool {
  claim result
    == ((self is :served and member.standing is :receiving | :catching_up)
      or (self is :waiting and member.standing is :waiting))

  match self {
    :served => member.standing.is_served()
    :waiting => member.standing is :waiting
  }
}

// Calls on the next few in a line, going round the class from laptop `first`. Returns where that
// line's next spot checks begin.
fn call_in_turn(edit members: [Member], line: Line, first: Size) -> Size {
  proved require first < members.size

  claim result < members.size
  claim every at, member in members {
    spec before = (old members)[at]
    member == before or (line.has(before) and member == Member { ..before, is_called: true })
  }

  // Each one in the line is called on, or moves up.
  claim every at, member in members {
    if line.has(member) {
      member.is_called or steps(result, at, members.size) < steps(first, at, members.size)
    }
  }

  var called = 0, next = first
  for step in 0..members.size {
    invariant every other, member in members {
      if steps(first, other, members.size) < step and line.has(member) { member.is_called }
    }

    at = (first + step) % members.size
    if not line.has(members[at]) { continue }
    members[at].is_called = true
    next = (at + 1) % members.size
    called += 1
    if called == spot_checks { break }
  }

  next
}

fn call_for(member: Member, has_started: Bool) -> Call {
  match member.standing {
    :absent => :join
    :finished => :finished
    // The call to join gets a report that asks for nothing.
    :waiting => if member.is_called { :join } else { :wait }
    :receiving | :catching_up if not has_started => :wait
    :receiving | :catching_up => if member.is_called { :answer } else { :ask_if_needed }
  }
}
