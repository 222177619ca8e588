// Checks the teacher against the rules in NOTES.md, knowing only its settings, the clock, its list
// of the class and the packets that it sends and takes. Every simulated lesson has one.

import ../pace { Pacing }
import ../roster { Standing }
import ../wire { Message }

pub type Monitor {
  pacing: Pacing,
  round: u64 = 0,
  asked_this_round: Set<u32> = Set(),
  sent_this_round: Set<u32> = Set(),
  last_sent: Map<u32, u64> = Map(),  // The last round in which each block went out.
  credit: Int = 0,  // The bytes that may go out at once, in millionths, as of the last block.
  last_block: Duration = -1h,
  last_news: Duration = 0s,  // When a block, a new round or a report last came.
}

pub fn Monitor.new(pacing: Pacing) -> Monitor { Monitor { pacing } }

fn opened(packet: [u8]) -> Message { wire.decode(packet) else panic("this packet is sound") }

pub fn Monitor.teacher_sent(edit self, packet: [u8], now: Duration) {
  message = opened(packet)
  match message.body {
    :block(block) => {
      expect @asked_this_round.has(block.number)
      expect message.round == @round and @sent_this_round.add(block.number)
      @last_sent[block.number] = @round
      @check_rate(block.bytes.size, now)
      @last_news = now
    }
    :poll(_) => if message.round != @round {
      expect message.round == @round + 1 and @sent_this_round == @asked_this_round
      @round = message.round
      @asked_this_round.clear()
      @sent_this_round.clear()
      @last_news = now
    }
    :repair(_) => panic("this teacher doesn't combine")
    :report(_) => panic("only laptops report")
  }
}

// A bucket that fills at the fastest rate, and holds 4 ms and one block, never runs dry.
fn Monitor.check_rate(edit self, bytes: Size, now: Duration) {
  rate = Int(@pacing.fastest)
  @credit = min(@credit + (now - @last_block).micros() * rate, 4000 * rate + 1400 * 1_000_000)
  @credit -= bytes * 1_000_000
  @last_block = now
  expect @credit >= 0
}

// `standing` is how the teacher now lists the laptop. Only one that's being served may add blocks.
pub fn Monitor.teacher_took(edit self, packet: [u8], standing: Standing?, now: Duration) {
  message = opened(packet)
  :report(report) = message.body else panic("the teacher only takes reports")
  @last_news = now
  if standing is not some(:receiving | :catching_up) { return }

  // However late a request comes, it's no reason to resend what has gone out since its poll.
  for block in report.wanted {
    if (@last_sent.get(block) else 0) < message.round { @asked_this_round.add(block) }
  }
}

// No round waits for good.
pub fn Monitor.teacher_waited(self, now: Duration) {
  expect now - @last_news <= 10s + Duration.from_ms(@pacing.reply_ms) * 2
}
