// Laws about several calls. Each is a function that makes those calls, and is only here for its
// proof.

import ./sender { Sender, is_clock_time }

// Anything that a C program can do to a Sender.
pub type Event = packet(List<u8>) | start | next(Duration)

// Returns the block that the event made the Sender send, if any.
fn apply(edit sender: Sender, event: Event) -> ignorable u32? {
  match event {
    :packet(packet) => sender.hear(packet)
    :start => sender.start()
    :next(now) => if sender.next(now) is :send_block(extent) { return extent.block }
  }

  none
}

// **One resend.** Once a block has gone out, nothing makes it go out again in the same round.
pub fn is_sent_twice(edit sender: Sender, now: Duration, events: [Event]) -> Bool {
  claim not result

  :send_block(first) = sender.next(now) else return false
  round = sender.round
  for event in events {
    invariant sender.round > round or (sender.round == round and sender.next_block > first.block)

    if apply(edit sender, event) == first.block and sender.round == round { return true }
  }

  false
}

// **Never forgotten.** No round waits for good. From any state, if no more reports come, a caller
// that wakes when it's told to is given a block or a new round within 10 s and a reply time and a
// quarter. Returns the time of that.
pub fn wait_out_silence(edit sender: Sender, start: Duration) -> Duration {
  proved require sender.due <= start and is_clock_time(start) and is_clock_time(start + 1h)
  spec reply_time = (old sender).pace.reply_time()
  spec deadline = start + 10s + reply_time + reply_time / 4

  claim terminates
  claim result <= deadline
  claim sender.round == old sender.round + 1 or sender.next_block > old sender.next_block

  round = sender.round
  var now = start
  loop {
    invariant sender.round == round and sender.next_block == old sender.next_block
    invariant sender.pace == old sender.pace and sender.due <= now and start <= now <= deadline
    invariant if sender.repeat_at is some(repeat_at) {
      repeat_at <= start + 10s + reply_time
        and (sender.silent_since else now) <= start
        and (now == start or sender.roster.is_unanswered(round))
    }

    decreases (deadline - now).micros()

    match sender.next(now) {
      :send_block(_) => return now
      :send_poll(_) => if sender.round != round { return now }
      :wait(_) => {}
    }

    now = sender.due
  }
}

// **Never forgotten.** Once nobody is receiving with the class, a laptop waits for at most 32
// rounds, whatever the others do. Returns how many rounds began while it waited.
pub fn rounds_waited(edit sender: Sender, laptop: Int, events: [Event]) -> u64 {
  proved require sender.roster.has_started and not sender.roster.has(:receiving)

  claim result <= 32

  first = sender.round
  for event in events {
    invariant sender.roster.has_started and not sender.roster.has(:receiving)
    invariant first <= sender.round <= first + 32
    invariant if sender.progress(laptop)?.standing == :waiting { sender.round / 32 == first / 32 }

    if sender.progress(laptop)?.standing != :waiting { break }
    apply(edit sender, event)
  }

  sender.round - first
}
