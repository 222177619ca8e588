// Checks the teacher against the rules in NOTES.md, knowing only its settings, the clock and the
// packets that it sends and takes. The simulated classroom runs one beside every lesson.

import ../pace { Pacing }
import ../wire { Message }

pub type Monitor {
  pacing: Pacing,
  round: u64 = 0,
  sent_this_round: Set<u32> = Set(),
  last_news: Duration = 0s,  // When a block, a new round or a report last came.
}

pub fn Monitor.new(pacing: Pacing) -> Monitor { Monitor { pacing } }

fn opened(packet: [u8]) -> Message { wire.decode(packet) else panic("this packet is sound") }

pub fn Monitor.teacher_sent(edit self, packet: [u8], now: Duration) {
  message = opened(packet)
  match message.body {
    :block(block) => {
      expect message.round == @round and @sent_this_round.add(block.number)
      @last_news = now
    }
    :poll(_) => if message.round != @round {
      expect message.round == @round + 1
      @round = message.round
      @sent_this_round.clear()
      @last_news = now
    }
    :report(_) => panic("only laptops report")
  }
}

pub fn Monitor.teacher_took_report(edit self, now: Duration) { @last_news = now }

// No round waits for good.
pub fn Monitor.teacher_waited(self, now: Duration) {
  expect now - @last_news <= 10s + Duration.from_ms(@pacing.reply_ms) * 2
}
