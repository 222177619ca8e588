// Laws about several calls. Each is a function that makes those calls, and is only here for its
// proof.

import ./receiver { Receiver }
import ./repair { byte_at, xor_at }
import ./requests { known_below }
import ./roster { Member }
import ./sender { Sender, is_clock_time }
import ./wire { Block }

// Anything that a C program can do to a Sender.
pub type Event = packet(List<u8>) | start | next(Duration)

// Returns the blocks of the packet that the event made the Sender send, if any.
fn apply(edit sender: Sender, event: Event) -> ignorable List<u32> {
  match event {
    :packet(packet) => sender.hear(packet)
    :start => sender.start()
    :next(now) => match sender.next(now) {
      :send_block(extent) => return [extent.block]
      :send_combined(extents) => return extents.map(extent => extent.block)
      :send_poll(_) | :wait(_) => {}
    }
  }

  []
}

spec fn is_due(sender: Sender, block: u32) -> Bool {
  sender.wanted.has(block) and sender.next_block <= block
}

// **One resend.** Once a block has gone out, plain or combined, nothing makes it go out again in
// the same round.
pub fn is_sent_twice(edit sender: Sender, block: u32, now: Duration, events: [Event]) -> Bool {
  claim not result

  if not apply(edit sender, :next(now)).has(block) { return false }
  round = sender.round
  for event in events {
    invariant sender.round > round
      or (sender.round == round and sender.next_block > 0 and not is_due(sender, block))

    if apply(edit sender, event).has(block) and sender.round == round { return true }
  }

  false
}

// **One resend.** Nor is a request ever dropped. Returns how often a block that's been asked for
// goes out in the rest of the round, or none if the events stop before the round does.
pub fn times_sent(edit sender: Sender, block: u32, events: [Event]) -> Int? {
  proved require sender.wanted.has(block) and sender.next_block <= block

  claim result == if sender.round == old sender.round { none } else { some(1) }

  round = sender.round
  var times = 0
  for event in events {
    invariant sender.round == round and (times == 0 or sender.next_block > 0)
    invariant times == if is_due(sender, block) { 0 } else { 1 }

    if apply(edit sender, event).has(block) { times += 1 }
    if sender.round != round { return times }
  }

  none
}

// **Usable.** Once a laptop's request is taken, whatever else is asked for in that round, a block
// that it named shares a packet only with blocks that its report shows it to have, and only if it
// can rebuild. Returns true if `asked` and `other` went out together.
pub fn go_together(
  edit sender: Sender,
  packet: [u8],
  asked: u32,
  other: u32,
  events: [Event],
) -> Bool {
  claim if result {
    wire.decode(packet)?.body is some(:report(report))
      and report.can_rebuild
      and report.covers(other)
      and not report.wanted.has(other)
  }

  :report(report) = (wire.decode(packet) else return false).body else return false
  if asked == other or not report.wanted.has(asked) or not sender.hear(packet) { return false }
  if not sender.roster.has_started
      or not sender.roster.members[report.laptop].standing.is_served() {
    return false
  }

  round = sender.round
  for event in events {
    invariant sender.round == round
    invariant if sender.is_combining {
      sender.requests.has(report.laptop, asked)
        and sender.requests.bound(asked) <= known_below(report)
        and (sender.requests.has(report.laptop, other) or not report.wanted.has(other))
    }

    blocks = apply(edit sender, event)
    if blocks.has(asked) and blocks.has(other) { return true }
    if sender.round != round { break }
  }

  false
}

// **Rebuilt.** If the blocks that a laptop reads back are the ones that the teacher combined, what
// it rebuilds is the teacher's too. Returns true if it gave anything else to write.
pub fn is_rebuilt_wrongly(
  sender: Sender,
  sent: [Block],
  edit receiver: Receiver,
  saved: [Block],
) -> Bool {
  proved require receiver.lesson == sender.lesson
  proved require every read in saved {
    every block in sent {
      if read.number == block.number { read.bytes == block.bytes }
    }
  }

  claim not result

  packet = sender.pack_combined(sent) catch _ { return false }
  rebuilt = receiver.rebuild(packet, saved) else return false
  at = sent.find_where(block => block.number == rebuilt.block) else return true
  proof filtered_out(sent.map(block => block.number), at)
  proof all_but_one(sent, saved, at)
  rebuilt.bytes != sent[at].bytes
}

// Filtering out a number that's there just once leaves those on each side of it.
proof fn filtered_out(numbers: [u32], gap: Int) {
  require 0 <= gap < numbers.size
  require every at, number in numbers { at == gap or number != numbers[gap] }

  claim numbers.filter(number => number != numbers[gap]) == numbers[..gap] + numbers[gap + 1..]

  if gap < numbers.size - 1 { filtered_out(numbers[..numbers.size - 1], gap) }
}

// Leaving one block out of an xor is the same as xoring it in again.
proof fn all_but_one(sent: [Block], saved: [Block], gap: Int) {
  require 0 <= gap < sent.size and saved == sent[..gap] + sent[gap + 1..]

  claim every at: Int {
    xor_at(sent, at) ^ xor_at(saved, at) == byte_at(sent[gap], at)
  }

  if gap < sent.size - 1 {
    all_but_one(sent[..sent.size - 1], saved[..saved.size - 1], gap)
  }
}

// Anything that a C program can do to a Receiver.
pub type LaptopEvent =
  | packet(List<u8>, Duration)
  | rebuild(List<u8>, List<Block>)
  | saved(u32)
  | next(Duration)

// **Kept.** Once a block is marked as saved, as each kept one is when a run begins, nothing makes
// the laptop ask for it. Returns true if a report did.
pub fn asks_for_kept(edit receiver: Receiver, kept: u32, events: [LaptopEvent]) -> Bool {
  claim not result

  receiver.mark_saved(kept)
  for event in events {
    invariant not receiver.lacks(kept)

    match event {
      :packet(packet, now) => _ = receiver.hear(packet, now)
      :rebuild(packet, saved) => _ = receiver.rebuild(packet, saved)
      :saved(block) => _ = receiver.mark_saved(block)
      :next(now) => if receiver.next(now) is :send(packet) {
        some(:report(report)) = wire.decode(packet)?.body else return true
        if report.wanted.has(kept) { return true }
      }
    }
  }

  false
}

// **Never forgotten.** No round waits for good. From any state, if no more reports come, a caller
// that wakes when it's told to is given a block or a new round within 10 s and a reply time and a
// quarter. Returns the time of that.
pub fn wait_out_silence(edit sender: Sender, start: Duration) -> Duration {
  proved require sender.due <= start and is_clock_time(start) and is_clock_time(start + 1h)
  spec reply_time = (old sender).pace.reply_time()
  spec deadline = start + 10s + reply_time + reply_time / 4

  claim terminates
  claim result <= deadline
  claim sender.round == old sender.round + 1 or sender.next_block > old sender.next_block

  round = sender.round
  var now = start
  loop {
    invariant sender.round == round and sender.next_block == old sender.next_block
    invariant sender.pace == old sender.pace and sender.due <= now and start <= now <= deadline
    invariant if sender.repeat_at is some(repeat_at) {
      repeat_at <= start + 10s + reply_time
        and (sender.silent_since else now) <= start
        and (now == start or sender.needs_answer())
    }

    decreases (deadline - now).micros()

    match sender.next(now) {
      :send_block(_) | :send_combined(_) => return now
      :send_poll(_) => if sender.round != round { return now }
      :wait(_) => {}
    }

    now = sender.due
  }
}

// **Late.** A round that awaits a late laptop sends no block for 10 s, so its answer will be in
// time, whatever laptops that gain nothing ask for. Returns true if the round moved on before that
// laptop was heard or anyone gained a block.
pub fn is_passed_over(edit sender: Sender, laptop: Int, from: Duration, events: [Event]) -> Bool {
  proved require sender.lateness.awaited.has(laptop) and 0 <= laptop < sender.roster.members.size
  proved require sender.is_taking_requests() and sender.silent_since is none and is_clock_time(from)
  proved require every event in events {
    if event is :next(now) { from <= now < from + 10s }
  }

  claim not result

  round = sender.round
  for event in events {
    invariant sender.round == round and sender.is_taking_requests()
    invariant sender.lateness.awaited.has(laptop) and laptop < sender.roster.members.size
    invariant if sender.silent_since is some(since) { since >= from }

    before = copy sender.roster.members
    if not apply(edit sender, event).is_empty() or sender.round != round { return true }
    if sender.roster.members[laptop].last_round != before[laptop].last_round { break }
    if has_anyone_gained(before, sender.roster.members) { break }
  }

  false
}

fn has_anyone_gained(before: [Member], after: [Member]) -> Bool {
  proved require before.size == after.size

  for laptop, member in after {
    if member.missing < before[laptop].missing { return true }
  }

  false
}

// **Never forgotten.** Once nobody is receiving with the class, a laptop waits for at most 32
// rounds, whatever the others do. Returns how many rounds began while it waited.
pub fn rounds_waited(edit sender: Sender, laptop: Int, events: [Event]) -> u64 {
  proved require sender.roster.has_started and not sender.roster.has(:receiving)

  claim result <= 32

  first = sender.round
  for event in events {
    invariant sender.roster.has_started and not sender.roster.has(:receiving)
    invariant first <= sender.round <= first + 32
    invariant if sender.progress(laptop)?.standing == :waiting { sender.round / 32 == first / 32 }

    if sender.progress(laptop)?.standing != :waiting { break }
    apply(edit sender, event)
  }

  sender.round - first
}

// **Limit.** Between any two times, however often the caller asks and whatever arrives, the blocks
// come to no more than the fastest rate allows, with 4 ms and one block to spare. Returns how many
// were sent, where a combined repair counts as one.
pub fn blocks_sent(edit sender: Sender, from: Duration, until: Duration, events: [Event]) -> Int {
  proved require is_clock_time(from) and is_clock_time(until) and from <= until
  proved require every event in events {
    if event is :next(now) { from <= now <= until }
  }

  spec fastest = (old sender).pace.limits.fastest

  claim (result - 1) * 1400 * 1_000_000 <= (until - from + 4ms).micros() * fastest

  spec block_time = (1400 * 1_000_000).ceil_div(fastest)
  var sent = 0
  for event in events {
    invariant sender.pace.limits == old sender.pace.limits
    invariant sent == 0 or sent * block_time <= sender.due.micros() - from.micros() + 4000
    invariant sent == 0 or (sent - 1) * block_time <= until.micros() - from.micros() + 4000

    if not apply(edit sender, event).is_empty() { sent += 1 }
  }

  sent
}
