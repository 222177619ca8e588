// The teacher's list of the class: who is being served, who waits for catch-up and who is done.

import ./wire { Call, Laptop, max_class_size }

pub type ClassSize = Int where 1 <= it <= max_class_size

pub type Standing =
  | absent       // It hasn't been heard from.
  | receiving    // It was there at the start, and has kept up.
  | waiting      // It was moved to catch-up. It listens, but asks for nothing until then.
  | catching_up  // It's being served in a catch-up round.
  | finished     // It has confirmed every block.

// Only these laptops' requests are taken.
pub fn Standing.is_served(self) -> Bool { self is :receiving | :catching_up }

// Each poll calls on this many laptops, in turn, to answer even if they have nothing new to ask.
// Otherwise a laptop that's quiet because all is well would look like one that's switched off.
const spot_checks = 3

// Those who wait are let in this often, so that a slow catch-up round can't keep them out.
pub const catch_up_polls = 32

pub data Member {
  standing: Standing = :absent,
  missing: u32,         // As of its last report.
  last_round: u64 = 0,  // The round of that report.
  is_called: Bool = false,
}

pub type Roster {
  pub readonly members: List<Member>,
  pub readonly has_started: Bool,
  next_to_call: Size,
}
  claim 1 <= @members.size <= max_class_size and @next_to_call < @members.size

  // **Never forgotten.** Nobody is taken off the list.
  claim every method { @members.size == old @members.size }

  // **Confirmed.** A laptop is finished exactly when its last report confirmed every block.
  claim every member in @members {
    (member.standing is :finished) == (member.standing is not :absent and member.missing == 0)
  }

pub fn Roster.new(class_size: ClassSize, block_count: u32) -> Roster {
  claim result.members.size == class_size
  claim every member in result.members { member.standing is :absent }

  members = List.filled(class_size, Member { missing: block_count })
  Roster { members, has_started: false, next_to_call: 0 }
}

pub fn Roster.start(edit self) { @has_started = true }

pub fn Roster.count(self, standing: Standing) -> Size {
  @members.count(member => member.standing == standing)
}

// Takes a laptop's report. Returns false for one that's a copy, or was overtaken by a later one.
pub fn Roster.record(edit self, laptop: Laptop, round: u64, missing: u32) -> Bool {
  claim result == (laptop < @members.size and round > (old @members)[laptop].last_round)
  claim if result { (@members[laptop].standing is :finished) == (missing == 0) }
  claim every at, member in @members { (result and at == laptop) or member == (old @members)[at] }

  edit member = @members.get(laptop) else return false
  if round <= member.last_round { return false }

  member.standing = standing_after(member, missing, @has_started)
  member.missing = missing
  member.last_round = round
  true
}

fn standing_after(member: Member, missing: u32, has_started: Bool) -> Standing {
  if missing == 0 { return :finished }

  match member.standing {
    :absent | :finished => if has_started { :waiting } else { :receiving }
    :waiting => :waiting
    // One that has lost blocks has restarted, and is as far behind as a latecomer.
    :receiving | :catching_up => if missing > member.missing { :waiting } else { member.standing }
  }
}

// Lets in those who wait, if it's their time, and returns what the poll tells each laptop.
pub fn Roster.begin_round(edit self, round: u64) -> List<Call> {
  claim result.size == @members.size

  @admit(round)
  @choose_spot_checks()
  @members.map(member => call_for(member, @has_started))
}

fn Roster.admit(edit self, round: u64) {
  if @members.any(member => member.standing is :receiving) { return }
  is_under_way = @members.any(member => member.standing is :catching_up)
  if is_under_way and round % catch_up_polls != 0 { return }

  for edit member in @members {
    if member.standing is :waiting { member.standing = :catching_up }
  }
}

fn Roster.choose_spot_checks(edit self) {
  first = @next_to_call
  var called = 0
  for step in 0..@members.size {
    at = (first + step) % @members.size
    is_called = @has_started and called < spot_checks and @members[at].standing.is_served()
    @members[at].is_called = is_called
    if is_called {
      called += 1
      @next_to_call = (at + 1) % @members.size
    }
  }
}

fn call_for(member: Member, has_started: Bool) -> Call {
  match member.standing {
    :absent => :join
    :finished => :finished
    :waiting => :wait
    :receiving | :catching_up => if not has_started {
      :wait
    } else if member.is_called {
      :answer
    } else {
      :ask_if_needed
    }
  }
}
