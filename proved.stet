// Laws about several calls. Each is a function that makes those calls, and is only here for its
// proof.

import ./sender { Sender }

// Anything that a C program can do to a Sender.
pub type Event = packet(List<u8>) | start | next(Duration)

// **One resend.** Once a block has gone out, nothing makes it go out again in the same round.
pub fn is_sent_twice(edit sender: Sender, now: Duration, events: [Event]) -> Bool {
  claim not result

  :send_block(first) = sender.next(now) else return false
  round = sender.round
  for event in events {
    invariant sender.round > round or (sender.round == round and sender.next_block > first.block)

    match event {
      :packet(packet) => sender.hear(packet)
      :start => sender.start()
      :next(time) => if sender.next(time) is :send_block(later) {
        if sender.round == round and later.block == first.block { return true }
      }
    }
  }

  false
}
