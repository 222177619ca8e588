// Checks the teacher against the rules in NOTES.md, knowing only its settings, the clock, its list
// of the class and the packets that it sends and takes. Every simulated lesson has one.

import ../pace { Pacing }
import ../roster { Standing }
import ../wire { Message }

pub type Monitor {
  pacing: Pacing,
  round: u64 = 0,
  asked_this_round: Set<u32> = Set(),
  requests: Map<Int, Set<u32>> = Map(),  // What each laptop has asked for in this round.
  needed_plain: Set<u32> = Set(),        // What those that can't rebuild have.
  sent_this_round: Set<u32> = Set(),
  last_sent: Map<u32, u64> = Map(),  // The last round in which each block went out.
  credit: Int = 0,  // The bytes that may go out at once, in millionths, as of the last block.
  last_block: Duration = -1h,
  last_news: Duration = 0s,  // When a block, a new round or a report last came.
}

pub fn Monitor.new(pacing: Pacing) -> Monitor { Monitor { pacing } }

fn opened(packet: [u8]) -> Message { wire.decode(packet) else panic("this packet is sound") }

pub fn Monitor.teacher_sent(edit self, packet: [u8], now: Duration) {
  message = opened(packet)
  match message.body {
    :block(block) => @check_blocks([block.number], block.bytes.size, message.round, now)
    :repair(repair) => {
      expect repair.numbers.size >= 2 and not repair.numbers.any(block => @needed_plain.has(block))
      expect @requests.all((_, asked) => repair.numbers.count(block => asked.has(block)) <= 1)
      @check_blocks(repair.numbers, 1400, message.round, now)
    }
    :poll(_) => if message.round != @round {
      expect message.round == @round + 1 and @sent_this_round == @asked_this_round
      @round = message.round
      @asked_this_round.clear()
      @requests.clear()
      @needed_plain.clear()
      @sent_this_round.clear()
      @last_news = now
    }
    :report(_) => panic("only laptops report")
  }
}

// Takes the blocks of one packet, and the bytes that it counts for.
fn Monitor.check_blocks(edit self, blocks: [u32], bytes: Size, round: u64, now: Duration) {
  for block in blocks {
    expect @asked_this_round.has(block)
    expect round == @round and @sent_this_round.add(block)
    @last_sent[block] = @round
  }

  @check_rate(bytes, now)
  @last_news = now
}

// A bucket that fills at the fastest rate, and holds 4 ms and one block, never runs dry.
fn Monitor.check_rate(edit self, bytes: Size, now: Duration) {
  rate = Int(@pacing.fastest)
  @credit = min(@credit + (now - @last_block).micros() * rate, 4000 * rate + 1400 * 1_000_000)
  @credit -= bytes * 1_000_000
  @last_block = now
  expect @credit >= 0
}

// `standing` is how the teacher now lists the laptop. Only one that's being served may add blocks.
pub fn Monitor.teacher_took(edit self, packet: [u8], standing: Standing?, now: Duration) {
  message = opened(packet)
  :report(report) = message.body else panic("the teacher only takes reports")
  @last_news = now
  if standing is not some(:receiving | :catching_up) { return }

  @requests.get_or_insert(report.laptop, Set()).extend(report.wanted)
  if not report.can_rebuild { @needed_plain.extend(report.wanted) }

  // However late a request comes, it's no reason to resend what has gone out since its poll.
  for block in report.wanted {
    if (@last_sent.get(block) else 0) < message.round { @asked_this_round.add(block) }
  }
}

// No round waits for good.
pub fn Monitor.teacher_waited(self, now: Duration) {
  expect now - @last_news <= 10s + Duration.from_ms(@pacing.reply_ms) * 2
}
