const four_blocks = Lesson { id: 7, size: 3 * 1400 + 5 }

fn packet_of(round: u64, body: wire.Body) -> List<u8> {
  wire.encode(Message { lesson_id: 7, round, body })
}

fn block_packet(number: u32, size: Size = 1400) -> List<u8> {
  bytes = List.filled(size, u8(9))
  packet_of(1, :block(Block { number, bytes }))
}

// Laptop 0, with some blocks saved.
fn holding(blocks: [u32]) -> Receiver {
  var receiver = Receiver.new(four_blocks, 0)
  for block in blocks { receiver.mark_saved(block) }
  receiver
}

fn Receiver.polled(edit self, call: Call, round: u64 = 2, now: Duration = 0s) {
  poll = Poll { file_size: four_blocks.size, reply_ms: 80, ask_limit: 3, calls: [call] }
  expect @hear(packet_of(round, :poll(poll)), now) is none
}

fn Receiver.neighbor_asks(edit self, wanted: [u32], round: u64 = 2) {
  report = Report { laptop: 1, missing: 4, tally: Tally {}, wanted }
  expect @hear(packet_of(round, :report(report)), 0s) is none
}

fn Receiver.spoken(edit self) -> Report? {
  :send(packet) = @next(60ms) else return none
  :report(report) = (try wire.decode(packet)).body else panic("a laptop only sends reports")
  report
}

fn Receiver.asked(edit self) -> List<u32>? { (try @spoken()).wanted }

test "a block is offered until it's saved" {
  var receiver = holding([])
  packet = block_packet(3, 5)
  for _ in 0..2 {
    expect receiver.hear(packet, 0s) == Piece { block: 3, offset: 4200, bytes: [9; 5] }
    expect receiver.missing() == 4
  }

  expect receiver.mark_saved(3) and receiver.hear(packet, 0s) is none
  expect not receiver.mark_saved(3) and not receiver.mark_saved(4) and receiver.missing() == 3
}

test "a block that doesn't fit this lesson is ignored" {
  var receiver = holding([])
  for packet in [block_packet(4), block_packet(3), block_packet(0, 5)] {
    expect receiver.hear(packet, 0s) is none
  }

  var other = Receiver.new(Lesson { ..four_blocks, id: 8 }, 0)
  expect other.hear(block_packet(0), 0s) is none
}

test "a poll for another lesson, or for a file of another size, gets no answer" {
  (lesson_id, file_size) = each((u64(8), 4205), (u64(7), 4206))
  poll = Poll { file_size, reply_ms: 80, ask_limit: 3, calls: [each(Call.answer, :finished)] }
  var receiver = holding([0, 1, 2, 3])
  expect receiver.hear(wire.encode(Message { lesson_id, round: 2, body: :poll(poll) }), 0s) is none
  expect receiver.next(1s) is :listen
}

test "a laptop waits its turn, and then asks once for its earliest gaps" {
  var receiver = holding([])
  expect receiver.next(0s) is :listen
  receiver.polled(:ask_if_needed)
  expect receiver.next(0s) is :wait(delay) and 10ms <= delay <= 60ms
  expect receiver.asked() == [0, 1, 2]
  expect receiver.next(1s) is :listen
}

test "a laptop leaves out what its neighbors asked for, and is quiet if that's everything" {
  var receiver = holding([1])
  receiver.polled(:ask_if_needed)
  receiver.neighbor_asks([0, 1])
  expect receiver.asked() == [2, 3]

  receiver.polled(:ask_if_needed, round: 3)
  receiver.neighbor_asks([0, 2], round: 3)
  receiver.neighbor_asks([3], round: 3)
  expect receiver.spoken() is none

  // The resends were lost, and a request from an earlier round is no reason to keep quiet.
  receiver.polled(:ask_if_needed, round: 4)
  receiver.neighbor_asks([0, 2, 3], round: 3)
  expect receiver.asked() == [0, 2, 3]
}

test "a laptop doesn't take the echo of its own request for a neighbor's" {
  var receiver = holding([1])
  receiver.polled(:ask_if_needed)
  :send(request) = receiver.next(60ms) else panic("it has gaps to ask for")

  // The teacher missed the request, so it repeats the poll.
  receiver.polled(:ask_if_needed, now: 80ms)
  expect receiver.hear(request, 81ms) is none
  expect receiver.next(140ms) == :send(request)
}

test "of forty laptops with the same gaps, only the first few to get their turn ask" {
  lesson = Lesson { ..four_blocks, id: u64(each(0..20)) }
  poll = Poll {
    file_size: lesson.size,
    reply_ms: 200,
    ask_limit: 4,
    calls: List.filled(40, Call.ask_if_needed),
  }

  var class = List.filled_by(40, laptop => Receiver.new(lesson, laptop))
  var on_air: List<List<u8>> = [
    wire.encode(Message { lesson_id: lesson.id, round: 1, body: :poll(poll) }),
  ]
  var reports = 0

  // A packet takes a millisecond to arrive.
  for ms in 0..=150 {
    var sent = List<List<u8>>()
    for edit receiver in class {
      for packet in on_air { _ = receiver.hear(packet, ms * 1ms) }
      if receiver.next(ms * 1ms) is :send(packet) { sent.push(packet) }
    }

    reports += sent.size
    on_air = sent
  }

  expect 1 <= reports <= 4
}

test "a laptop that's called on answers at once and in full, with what it heard" {
  var receiver = holding([1])
  for number in [u32(1), 2] { _ = receiver.hear(block_packet(number), 0s) }
  receiver.polled(:answer)
  receiver.neighbor_asks([0, 2, 3])
  expect (copy receiver).next(0s) is :send(_)
  expect receiver.spoken()
    == Report { laptop: 0, missing: 3, tally: Tally { round: 1, blocks: 2 }, wanted: [0, 2, 3] }
}

test "repeats of a poll that arrive together get one answer, and a later one gets another" {
  var receiver = holding([])
  receiver.polled(:answer)
  expect receiver.next(0s) is :send(_)
  receiver.polled(:answer, now: 39ms)
  expect receiver.next(39ms) is :listen
  receiver.polled(:answer, now: 40ms)
  expect receiver.next(40ms) is :send(_)
}

test "a laptop that waits for catch-up speaks only to confirm" {
  var receiver = holding([0, 1, 2])
  receiver.polled(:wait)
  expect receiver.spoken() is none
  receiver.mark_saved(3)
  receiver.polled(:wait, round: 3)
  expect receiver.spoken()?.missing == 0
}

test "a laptop confirms until the teacher lists it as finished" {
  var receiver = holding([0, 1, 2, 3])
  receiver.polled(each(Call.join, :wait, :ask_if_needed, :answer))
  expect receiver.spoken()?.missing == 0 and receiver.next(1s) is :listen
  receiver.polled(:finished, round: 3)
  expect receiver.next(0s) is :finished
}

test "a laptop that's unknown, or wrongly listed as finished, says what it lacks" {
  var receiver = holding([0])
  receiver.polled(each(Call.join, :finished))
  expect receiver.spoken() == Report { laptop: 0, missing: 3, tally: Tally {}, wanted: [] }
}

test "a laptop learns that its number isn't in the class" {
  var receiver = Receiver.new(four_blocks, 1)
  receiver.polled(:join)
  expect receiver.next(0s) is :not_in_class
}

fn repair_packet(numbers: [u32], lesson_id: u64 = 7) -> List<u8> {
  bytes = List.filled(1400, u8(9))
  wire.encode(Message { lesson_id, round: 1, body: :repair(Repair { numbers, bytes }) })
}

test "a sound combined repair counts as one block heard, even if it's of no use" {
  var receiver = holding(List.filled_by(each(0..=4), at => u32(at)))
  expect receiver.hear(repair_packet([0, 1, 3]), 0s) is none
  _ = receiver.hear(block_packet(2), 0s)
  receiver.polled(:answer)
  expect receiver.spoken()?.tally == Tally { round: 1, blocks: 2 }
}

fn unsound_repairs() -> List<List<u8>> {
  [
    repair_packet([0, 1], lesson_id: 8),
    repair_packet([0, 4]),
    repair_packet([4, 1]),
    repair_packet([0, 1, 1]),
    repair_packet([0, 1, 0]),
    repair_packet([0]),
    repair_packet([]),
  ]
}

test "a combined repair that doesn't fit this lesson isn't counted" {
  var receiver = holding([1, 2, 3])
  for packet in unsound_repairs() { expect receiver.hear(packet, 0s) is none }
  expect receiver.tally == Tally {}
}

// Laptop 0 with combining on, and some blocks saved.
fn combining(blocks: [u32]) -> Receiver {
  var receiver = Receiver.new_combining(four_blocks, 0)
  for block in blocks { receiver.mark_saved(block) }
  receiver
}

// With these, block 0 has to be all 12s for the xor to be all 9s, or all 10s where block 3 reaches.
const block_1 = Block { number: 1, bytes: [5; 1400] }
const block_3 = Block { number: 3, bytes: [6; 5] }

test "a laptop rebuilds the one block that it lacks, until that's saved" {
  var receiver = combining([1, 3])
  packet = repair_packet([0, 1, 3])
  for _ in 0..2 {
    expect receiver.hear(packet, 0s) is none
    expect receiver.to_read(packet)
      == [Extent { block: 1, offset: 1400, size: 1400 }, Extent { block: 3, offset: 4200, size: 5 }]

    bytes = List.filled(5, u8(10)) + List.filled(1395, u8(12))
    expect receiver.rebuild(packet, [block_1, block_3]) == Rebuilt { block: 0, offset: 0, bytes }
    expect receiver.missing() == 2
  }

  expect receiver.mark_saved(0) and receiver.to_read(packet).is_empty()
  expect receiver.rebuild(packet, [block_1, block_3]) is none
}

test "the short last block is rebuilt with its true length" {
  var receiver = combining([1])
  expect receiver.rebuild(repair_packet([3, 1]), [block_1])
    == Rebuilt { block: 3, offset: 4200, bytes: [12; 5] }
}

test "nothing is rebuilt by a laptop that lacks several of the blocks, or has the choice off" {
  var receiver = if each(true, false) { combining([3]) } else { holding([1, 3]) }
  packet = repair_packet([0, 1, 3])
  expect receiver.to_read(packet).is_empty()
  expect receiver.rebuild(packet, [block_1, block_3]) is none
  expect receiver.rebuild(packet, [block_3]) is none
}

test "nothing is rebuilt from reads that are missing, of other blocks or of the wrong length" {
  var receiver = combining([1, 2, 3])
  packet = repair_packet([0, 1, 3])
  expect receiver.rebuild(packet, []) is none and receiver.rebuild(packet, [block_1]) is none
  expect receiver.rebuild(packet, [Block { ..block_1, number: 2 }, block_3]) is none
  expect receiver.rebuild(packet, [block_1, block_3, block_3]) is none

  bytes = List.filled(each(0, 4, 6, 1400), u8(6))
  expect receiver.rebuild(packet, [block_1, Block { number: 3, bytes }]) is none
}

test "nothing is rebuilt from a combined repair that doesn't fit this lesson" {
  var receiver = combining([1, 2, 3])
  for packet in unsound_repairs() {
    expect receiver.to_read(packet).is_empty()
    for count in 0..=2 {
      expect receiver.rebuild(packet, List.filled(count, block_1)) is none
    }
  }
}

test "a laptop that can rebuild names its neighbors' gaps too, but is still quiet if that's all" {
  var receiver = combining([1])
  receiver.polled(:ask_if_needed)
  receiver.neighbor_asks([0, 1])
  expect receiver.spoken()
    == Report { laptop: 0, missing: 3, tally: Tally {}, wanted: [0, 2, 3], can_rebuild: true }

  receiver.polled(:ask_if_needed, round: 3)
  receiver.neighbor_asks([0, 2], round: 3)
  receiver.neighbor_asks([3], round: 3)
  expect receiver.spoken() is none
}

test "a laptop whose read fails asks for plain blocks, until it next rebuilds one" {
  var receiver = combining([1])
  packet = repair_packet([0, 1])

  // A repair that's of no use is no failure.
  expect receiver.hear(repair_packet([0, 2]), 0s) is none
  receiver.polled(:answer)
  expect receiver.spoken()?.can_rebuild == true

  expect receiver.hear(packet, 0s) is none
  if each(true, false) {
    expect receiver.rebuild(packet, [Block { number: 1, bytes: [] }]) is none
  }

  receiver.polled(:answer, round: 3)
  expect receiver.spoken() is some(report) and not report.can_rebuild and report.wanted == [0, 2, 3]

  expect receiver.hear(packet, 0s) is none and receiver.rebuild(packet, [block_1]) is not none
  receiver.polled(:answer, round: 4)
  expect receiver.spoken()?.can_rebuild == true
}

test "the widest request of a laptop that can rebuild still fits in a report" {
  lesson = Lesson { id: 7, size: 20_000 * 1400 }
  var receiver = Receiver.new_combining(lesson, 0)
  poll = Poll { file_size: lesson.size, reply_ms: 80, ask_limit: 11_200, calls: [:answer] }
  expect receiver.hear(packet_of(2, :poll(poll)), 0s) is none
  expect receiver.asked()?.size == 11_192
}
