import ./wire { Laptop, Tally }

const big_lesson = Lesson { id: 7, size: 1000 * 1400 - 1 }
const block_a_ms = Pacing { slowest: 1000, first: 1_400_000, fastest: 9_000_000, reply_ms: 100 }

fn report_packet(round: u64, report: Report, lesson_id: u64 = 7) -> List<u8> {
  wire.encode(Message { lesson_id, round, body: :report(report) })
}

fn Sender.told(edit self, laptop: Laptop, missing: u32, wanted: [u32] = []) -> Bool {
  @hear(report_packet(@round, Report { laptop, missing, tally: Tally {}, wanted }))
}

// Runs to the next round's poll, and returns the blocks that were sent on the way.
fn Sender.run_round(edit self) -> List<u32> {
  round = @round
  var sent = List<u32>()
  while @round == round {
    if @next(@due) is :send_block(extent) { sent.push(extent.block) }
  }

  sent
}

// A class of four that has started with three, and is listening for their first requests.
fn started() -> Sender {
  var sender = Sender.new(big_lesson, 4, block_a_ms, 0s)
  expect sender.run_round() == []
  for laptop in 0..3 { expect sender.told(laptop, 1000) }
  sender.start()
  expect sender.run_round() == []
  sender
}

test "several requests for a block cause one resend, and the next round can ask again" {
  var sender = started()
  expect sender.told(0, 2, [4, 9]) and sender.told(1, 2, [2, 4]) and sender.told(2, 2, [4, 9])
  expect sender.run_round() == [2, 4, 9]
  expect sender.told(1, 1, [4])
  expect sender.run_round() == [4]
  expect sender.run_round() == []
}

test "a request that crosses the resend doesn't cause another" {
  var sender = started()
  round = sender.round
  late = report_packet(round, Report { laptop: 1, missing: 1, tally: Tally {}, wanted: [4] })
  expect sender.told(0, 2, [4, 9])
  expect sender.next(200ms) is :send_block(Extent { block: 4, .. })
  expect not sender.hear(late) and sender.run_round() == [9]
  expect not sender.hear(late) and sender.run_round() == []
}

test "a late request counts if nothing was sent meanwhile" {
  var sender = started()
  late = report_packet(sender.round, Report { laptop: 1, missing: 1, tally: Tally {}, wanted: [4] })
  expect sender.run_round() == []
  expect sender.hear(late) and sender.run_round() == [4]
}

test "a latecomer's requests wait until the others have confirmed" {
  var sender = started()
  expect sender.told(3, 1000, [0, 1]) and sender.run_round() == []
  expect sender.progress(3) == Progress { standing: :waiting, missing: 1000 }

  for laptop in 0..3 { expect sender.told(laptop, 0) }
  expect sender.run_round() == [] and sender.count(:finished) == 3
  expect sender.told(3, 1000, [0, 1]) and sender.run_round() == [0, 1]
}

test "a report that doesn't fit this lesson changes nothing" {
  var sender = started()
  done = Report { laptop: 0, missing: 0, tally: Tally {}, wanted: [] }
  expect not sender.hear(report_packet(sender.round, done, lesson_id: 8))
  expect not sender.hear(report_packet(sender.round + 1, done))
  expect not sender.told(4, 0) and not sender.told(0, 1001) and not sender.told(0, 2, [5, 1000])
  expect sender.roster.members == started().roster.members and sender.run_round() == []
  expect sender.progress(4) is none
}

test "blocks go out at the pace, and a caller that wakes late gets only a short burst" {
  var sender = started()
  expect sender.told(0, 1000, List.filled_by(99, at => u32(at)))
  expect sender.next(150ms) == :wait(50ms)
  expect sender.next(200ms) is :send_block(_) and sender.next(200ms) == :wait(1ms)

  for _ in 0..5 { expect sender.next(9s) is :send_block(_) }
  expect sender.next(9s) == :wait(1ms)
}

test "a block is packed only from bytes of the right size" {
  sender = started()
  bytes = List.filled(1399, u8(9))
  packet = sender.pack_block(999, bytes)
  expect wire.decode(packet)?.body == some(:block(Block { number: 999, bytes }))
  expect sender.pack_block(0, bytes) fails :wrong_size
  expect sender.pack_block(1000, bytes) fails :no_such_block
}

test "a laptop's losses set the pace only while it's being served" {
  var sender = started()
  expect sender.told(0, 1000, List.filled_by(200, at => u32(at)))
  tally = Tally { round: sender.round, blocks: 50 }
  expect sender.run_round().size == 200

  // Laptop 3 is a latecomer.
  (laptop, rate) = each((0, 1_120_000), (3, 1_400_000))
  expect sender.hear(report_packet(sender.round, Report {
    laptop,
    missing: 950,
    tally,
    wanted: [],
  }))

  expect sender.run_round() == [] and sender.rate() == rate
}

test "laptops that are moved leave catch-up no slower than the first pace" {
  var sender = started()
  for laptop in 1..3 { expect sender.told(laptop, 0) }
  expect sender.told(0, 1000, List.filled_by(200, at => u32(at)))
  tally = Tally { round: sender.round, blocks: 50 }
  expect sender.run_round().size == 200
  expect sender.hear(report_packet(sender.round, Report {
    laptop: 0,
    missing: 950,
    tally,
    wanted: [],
  }))

  // Laptop 0 has slowed the pace, and then falls silent.
  for _ in 0..3 {
    expect sender.run_round() == [] and sender.rate() == 1_120_000
  }

  expect sender.run_round() == [] and sender.count(:catching_up) == 1
  expect sender.rate() == 1_400_000
}

// Runs up to a time, on which no block may go out, and returns the polls that did.
fn Sender.polls_until(edit self, time: Duration) -> List<List<u8>> {
  var polls = List<List<u8>>()
  while @due <= time {
    step = @next(@due)
    expect step is not :send_block(_)
    if step is :send_poll(packet) { polls.push(packet) }
  }

  polls
}

test "a poll is repeated until it's answered, and the others then get their time to reply" {
  var sender = started()
  round = sender.round
  polls = sender.polls_until(4100ms)
  expect polls.size == 40 and polls.all(poll => poll == polls[0]) and sender.round == round

  expect sender.told(0, 2, [4, 9]) and sender.polls_until(4199ms) == []
  expect sender.told(1, 2, [2, 4]) and sender.run_round() == [2, 4, 9]
  expect sender.count(:receiving) == 3
}

test "after ten seconds without a word, silence counts against those who were called on" {
  var sender = started()
  _ = sender.polls_until(10_399ms)
  expect sender.count(:receiving) == 3
  _ = sender.polls_until(10_400ms)
  expect sender.count(:receiving) == 0 and sender.count(:catching_up) == 3

  // One word makes it patient again.
  expect sender.told(0, 1000, [0]) and sender.run_round() == [0]
  round = sender.round
  _ = sender.polls_until(20s)
  expect sender.round == round
}

test "answers to the call to join that come after the start aren't held against a laptop" {
  var sender = Sender.new(big_lesson, 1, block_a_ms, 0s)
  for _ in 0..3 { expect sender.run_round() == [] }
  for round in 1..=3 {
    report = Report { laptop: 0, missing: 1000, tally: Tally {}, wanted: [] }
    expect sender.hear(report_packet(u64(round), report))
    sender.start()
  }

  // It loses the first block once, which is one setback.
  expect sender.run_round() == []
  for _ in 0..2 {
    expect sender.told(0, 1000, [0]) and sender.run_round() == [0]
  }

  expect sender.count(:receiving) == 1
}

// The whole class came late, and is catching up. Laptop 0 has just been sent block 4, which
// laptop 1's request crossed.
fn with_one_late() -> Sender {
  var sender = Sender.new(big_lesson, 3, block_a_ms, 0s)
  sender.start()
  expect sender.run_round() == []
  for laptop in 0..3 { expect sender.told(laptop, 9) }
  expect sender.run_round() == [] and sender.count(:catching_up) == 3

  late = report_packet(sender.round, Report { laptop: 1, missing: 9, tally: Tally {}, wanted: [4] })
  expect sender.told(0, 9, [4])
  while sender.next(sender.due) is not :send_block(_) {}
  expect not sender.hear(late) and sender.run_round() == []
  sender
}

test "while nobody gains, catch-up waits for a late laptop, and still resends a block once" {
  var sender = with_one_late()
  for missing in [u32(9), 8] {
    expect sender.told(0, 9, [4, 5])
    expect sender.polls_until(sender.due + 8s).size == 80
    expect sender.told(1, missing, [5, 6])
    answered_at = sender.due
    expect sender.run_round() == [4, 5, 6] and sender.due < answered_at + 200ms
  }
}

test "catch-up doesn't wait for a late laptop once another has gained a block" {
  var sender = with_one_late()
  began_at = sender.due
  expect sender.told(0, 9, [4]) and sender.told(2, 8, [5])
  expect sender.run_round() == [4, 5] and sender.due < began_at + 200ms
}

test "a late laptop that's switched off is waited for just once" {
  var sender = with_one_late()
  expect sender.told(0, 9, [4])
  _ = sender.polls_until(sender.due + 10s)
  expect sender.run_round() == [4]

  // That wasn't the whole class's silence, so this poll may sit in a queue like any other.
  round = sender.round
  _ = sender.polls_until(sender.due + 4s)
  expect sender.round == round and sender.told(0, 9, [4])
  answered_at = sender.due
  expect sender.run_round() == [4] and sender.due < answered_at + 200ms
}

// Runs to the next round's poll, and returns how many blocks that lets a laptop ask for.
fn Sender.next_ask_limit(edit self) -> u16 {
  loop {
    :send_poll(packet) = @next(@due) else continue
    some(:poll(poll)) = wire.decode(packet)?.body else panic("this is a poll")
    return poll.ask_limit
  }
}

test "catch-up rounds that gain nothing shrink to one block, and a gain restores them" {
  var sender = Sender.new(big_lesson, 1, block_a_ms, 0s)
  sender.start()
  expect sender.run_round() == [] and sender.told(0, 9) and sender.run_round() == []
  for limit in [800, 400, 200, 100, 50, 25, 12, 6, 3] + List.filled(20, 1) {
    expect sender.told(0, 9, [4]) and sender.next_ask_limit() == limit
  }

  expect sender.told(0, 8, [5]) and sender.next_ask_limit() == 800
}

fn Sender.told_by_rebuilder(edit self, laptop: Laptop, wanted: [u32]) -> Bool {
  report = Report { laptop, missing: u32(wanted.size), tally: Tally {}, wanted, can_rebuild: true }
  @hear(report_packet(@round, report))
}

// Runs to the next round's poll, and returns the blocks of each packet that was sent on the way.
fn Sender.run_packets(edit self) -> List<List<u32>> {
  round = @round
  var sent = List<List<u32>>()
  while @round == round {
    match @next(@due) {
      :send_block(extent) => sent.push([extent.block])
      :send_combined(extents) => sent.push(extents.map(extent => extent.block))
      :send_poll(_) | :wait(_) => {}
    }
  }

  sent
}

// A class of four with combining on, in which the first few laptops came in time.
fn combining(present: Int = 3) -> Sender {
  var sender = Sender.new_combining(big_lesson, 4, block_a_ms, 0s)
  expect sender.run_packets() == []
  for laptop in 0..present { expect sender.told(laptop, 1000) }
  sender.start()
  expect sender.run_packets() == []
  sender
}

test "each block goes out once, and is combined only if the teacher has chosen that" {
  is_on = each(true, false)
  var sender = if is_on { combining() } else { started() }
  expect sender.told_by_rebuilder(0, [2, 4]) and sender.told_by_rebuilder(1, [4, 999])
  expect sender.told_by_rebuilder(2, [999])
  expected: List<List<u32>> = if is_on { [[2, 999], [4]] } else { [[2], [4], [999]] }
  expect sender.run_packets() == expected

  // The last round's requests keep no blocks apart.
  expect sender.told_by_rebuilder(0, [4]) and sender.told_by_rebuilder(1, [999])
  expect sender.run_packets().size == if is_on { 1 } else { 2 }
}

test "a combined repair takes one block's time, and then a request for its blocks is too late" {
  var sender = combining()
  expect sender.told_by_rebuilder(0, [0, 5]) and sender.told_by_rebuilder(1, [1])
  expect sender.next(200ms) is :send_combined(_) and sender.next(200ms) == :wait(1ms)
  expect not sender.told_by_rebuilder(2, [1]) and sender.run_packets() == [[5]]
}

test "a laptop that waits for catch-up has no say in what's combined" {
  var sender = combining()
  expect sender.told_by_rebuilder(0, [0]) and sender.told_by_rebuilder(1, [1])
  expect if each(true, false) {
    sender.told_by_rebuilder(3, [0, 1])
  } else {
    sender.told(3, 2, [0, 1])
  }

  expect sender.run_packets() == [[0, 1]]
}

test "catch-up combines too, except while nobody gains" {
  var sender = combining(present: 0)
  for laptop in 0..2 { expect sender.told(laptop, 2) }
  expect sender.run_packets() == [] and sender.count(:catching_up) == 2
  for count in [2, 4] {
    expect sender.told_by_rebuilder(0, [0, 2]) and sender.told_by_rebuilder(1, [1, 3])
    expect sender.run_packets().size == count
  }

  expect sender.told_by_rebuilder(0, [0, 2]) and sender.told_by_rebuilder(1, [3])
  expect sender.run_packets() == [[0, 3], [2]]
}

test "a combined repair is packed only from different, whole blocks of the lesson" {
  sender = combining()
  full = Block { number: 0, bytes: [5; 1400] }
  last = Block { number: 999, bytes: [6; 1399] }
  packet = sender.pack_combined([full, last])
  bytes = List.filled(1399, u8(3)) + [5]
  expect wire.decode(packet)?.body == some(:repair(Repair { numbers: [0, 999], bytes }))

  expect sender.pack_combined([full]) fails :wrong_blocks
  expect sender.pack_combined([full, last, full]) fails :wrong_blocks
  expect sender.pack_combined([full, Block { ..full, number: 1000 }]) fails :wrong_blocks
  expect sender.pack_combined([full, Block { ..last, number: 1 }]) fails :wrong_size

  many = List.filled_by(13, at => Block { ..full, number: u32(at) })
  expect sender.pack_combined(many[..12]).size == 1472
  expect sender.pack_combined(many) fails :wrong_blocks
}
