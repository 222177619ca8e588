import codec

fn message(body: Body) -> Message { Message { lesson_id: 7, round: 2, body } }

fn report_of(wanted: [u32]) -> Report {
  Report { laptop: 39, missing: 300, tally: Tally { round: 1, blocks: 5 }, wanted }
}

// Gives any bytes a good checksum, so that the rest of the reader sees them.
fn sealed(bytes: [u8]) -> List<u8> { concat([bytes, crc.crc32c(0, bytes).be_bytes()]) }

fn start(kind: Str) -> List<u8> { concat(["CC1{kind}", [0; 16]]) }

test "a report is laid out as documented" {
  packet = encode(message(:report(report_of([16, 17, 25]))))
  expect codec.hex(packet[..packet.size - 4])
    == "43433152"
      + "0000000000000007"
      + "0000000000000002"
      + "0027"
      + "0000012c"
      + "0000000000000001"
      + "00000005"
      + "00000010"
      + "0302"
}

test "a laptop that can rebuild only adds a zero to its report" {
  report = report_of(each([16, 17, 25], [16, 23], []))
  plain = encode(message(:report(report)))
  expect encode(message(:report(Report { ..report, can_rebuild: true })))
    == sealed(concat([plain[..plain.size - 4], [0]]))
}

test "a block and a poll are laid out as documented" {
  block = encode(message(:block(Block { number: 258, bytes: "hi" })))
  expect block == sealed(concat(["CC1B", u64(7).be_bytes(), u64(2).be_bytes(), [0, 0, 1, 2], "hi"]))

  calls: List<Call> = [:join, :wait, :ask_if_needed, :answer, :finished]
  poll = encode(message(:poll(Poll { file_size: 5000, reply_ms: 200, ask_limit: 128, calls })))
  expect poll[..4] == "CC1P".bytes
  expect codec.hex(poll[20..poll.size - 4]) == "0000000000001388" + "00c8" + "0080" + "0001020304"
}

test "a combined repair is laid out as documented, and reads back" {
  bytes = List.filled_by(1400, at => u8.wrap(at))
  sent = message(:repair(Repair { numbers: [258, 3], bytes }))
  packet = encode(sent)
  numbers: [u8; 8] = [0, 0, 1, 2, 0, 0, 0, 3]
  expect packet == sealed(concat(["CC1C", u64(7).be_bytes(), u64(2).be_bytes(), bytes, numbers]))
  expect decode(packet) == sent
}

test "a block reads back" (number: u32, bytes: List<u8>) {
  sent = message(:block(Block { number, bytes: bytes.first_items(block_size) }))
  packet = encode(sent)
  expect decode(packet) == sent
}

test "a poll reads back" (poll: Poll) {
  packet = encode(message(:poll(poll)))
  expect decode(packet) == message(:poll(poll))
}

test "a report reads back" (first: u32, steps: List<u8>, can_rebuild: Bool) {
  var wanted = List<u32>(), block = Int(first)
  for step in steps {
    if block - first < report_span(can_rebuild) and u32.of(block) is some(number) {
      wanted.push(number)
    }

    block += Int(step) + 1
  }

  sent = message(:report(Report { ..report_of(wanted), can_rebuild }))
  packet = encode(sent)
  expect decode(packet) == sent
}

test "the largest packet of each kind fits" {
  bytes = List.filled(block_size, u8(9))
  calls = List.filled(max_class_size, Call.answer)
  body: Body = match each(0..5) {
    0 => :block(Block { number: 0, bytes })
    1 => :poll(Poll { file_size: 1, reply_ms: 1, ask_limit: 1, calls })
    2 => :repair(Repair { numbers: List.filled_by(max_combined, at => u32(at)), bytes })
    3 => :report(Report { ..report_of([5, 4 + max_span - 8]), can_rebuild: true })
    else => :report(report_of([5, 4 + max_span]))
  }

  packet = encode(message(body))
  expect packet.size <= max_packet_size <= 1472 and decode(packet) == message(body)
}

test "a packet that's cut short or has a flipped bit is refused" {
  packet = encode(message(:report(report_of([16, 17, 25]))))
  for at in 0..packet.size {
    expect decode(packet[..at]) is none
    for bit in 0..8 {
      var damaged = copy packet
      damaged[at] ^= 1 << bit
      expect decode(damaged) is none
    }
  }
}

test "a good checksum doesn't let nonsense in" {
  expect decode(sealed(start("X"))) is none
  expect decode(sealed(concat([start("B"), [0; 5]]))) is not none
  expect decode(sealed(concat(["CC2B", [0; 16], [0; 5]]))) is none  // It's another version.
  expect decode(sealed(concat([start("P"), [0; 12], [4]]))) is not none
  expect decode(sealed(concat([start("P"), [0; 12], [5]]))) is none       // There's no such call.
  expect decode(sealed(concat([start("P"), [255; 12]]))) is none          // The file is too large.
  expect decode(sealed(concat([start("R"), [255; 22]]))) is none          // There's no such laptop.
  expect decode(sealed(concat([start("R"), [0; 18], [255; 5]]))) is none  // Nor such a block.
  expect decode(sealed(concat([start("C"), [0; 1408]]))) is not none
  expect decode(sealed(concat([start("C"), [0; 1399]]))) is none  // Its bytes are cut short.
  expect decode(sealed(concat([start("C"), [0; 1409]]))) is none  // So is a number.
  expect decode(sealed(concat([start("C"), [0; 1452]]))) is none  // It names thirteen blocks.
}

test "any body can be read without a panic" (body: List<u8>) {
  _ = decode(sealed(start(each("B", "C", "P", "R")) + body))
}
