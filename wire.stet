// The packets, all of which are broadcast. Numbers are big-endian, and sizes here are in bytes.
//
//     every packet  "CC1", kind 1, lesson id 8, round 8, then the body, then CRC-32C of all that 4
//     B, a block    number 4, its bytes
//     C, a repair   the xor of its blocks 1400, then a number of 4 for each of them
//     P, a poll     file size 8, reply time in ms 2, ask limit 2, a call of 1 for each laptop
//     R, a report   laptop 2, missing 4, tally's round 8 and blocks 4, first wanted block 4,
//                   then a bit for that block and each later one, lowest bit first, up to the last
//                   that's wanted, and then a zero byte if the laptop can rebuild
//
// A machine that was built before combined repairs reads that zero as eight blocks that aren't
// wanted, so it can be in the same lesson.

import crc
import cursor { Cursor }
import ./lesson { FileSize, block_size }

const magic = "CC1"

// No packet is larger than this, so none is split up on its way.
export const max_packet_size = 1472

// A combined repair has room to name this many blocks.
export const max_combined = 12

// A poll has a byte for each laptop, and has to fit in a packet.
export const max_class_size = 1400

// A report has a bit for each block from the first that it wants to the last, and has to fit too.
pub const max_span = 8 * 1400

// The zero that says that a laptop can rebuild takes the room of eight blocks.
pub fn report_span(can_rebuild: Bool) -> Size {
  if can_rebuild { max_span - 8 } else { max_span }
}

// Laptops are numbered from 0.
pub type Laptop = Int where 0 <= it < max_class_size

// What a poll tells one laptop.
pub type Call = join | wait | ask_if_needed | answer | finished

pub data Poll { file_size: FileSize, reply_ms: u16, ask_limit: u16, calls: List<Call> }

// How many blocks a laptop heard, needed or not, in the last round in which it heard any. A
// combined repair counts as one.
pub data Tally { round: u64 = 0, blocks: u32 = 0 }

// A laptop's answer to a poll. `missing` counts all the blocks that it lacks, so 0 confirms every
// block. `wanted` has those that it asks for now. One that can rebuild leaves out no gap before the
// last that it names.
pub data Report {
  laptop: Laptop,
  missing: u32,
  tally: Tally,
  wanted: List<u32>,
  can_rebuild: Bool = false,
}
  where every block in wanted {
    wanted[0] <= block and block - wanted[0] < report_span(can_rebuild)
  }

// Whether a report speaks for this block, by naming it or a later one, or all that's missing.
pub spec fn Report.covers(self, block: u32) -> Bool {
  @wanted.size >= @missing or (@wanted.last() is some(last) and block <= last)
}

// A block's number, and its bytes.
pub data Block { number: u32, bytes: [u8] }

pub data Repair { numbers: List<u32>, bytes: [u8] } where bytes.size == block_size
pub type Body = block(Block) | repair(Repair) | poll(Poll) | report(Report)
pub data Message { lesson_id: u64, round: u64, body: Body }

pub spec fn says_the_same(a: Report, b: Report) -> Bool {
  a.laptop == b.laptop
    and a.missing == b.missing
    and a.tally == b.tally
    and a.can_rebuild == b.can_rebuild
    and every block: u32 { a.wanted.has(block) == b.wanted.has(block) }
}

pub fn encode(message: Message) -> List<u8> {
  // **Intact.** A block, a repair or a poll reads back as it was written.
  claim if message.body is :block(block) and block.bytes.size <= block_size {
    decode(result) == message
  }

  claim if message.body is :repair(repair) and repair.numbers.size <= max_combined {
    decode(result) == message
  }

  claim if message.body is :poll(poll) and poll.calls.size <= max_class_size {
    decode(result) == message
  }

  // **Confirmed. One resend.** So does a report, though its requests come back in order.
  claim if message.body is :report(report) {
    decode(result) is some(received)
      and received.lesson_id == message.lesson_id
      and received.round == message.round
      and received.body is :report(same)
      and says_the_same(report, same)
  }

  var out = copy magic.bytes
  out.push(match message.body {
    :block(_) => 'B'
    :repair(_) => 'C'
    :poll(_) => 'P'
    :report(_) => 'R'
  })

  out.put_be64(message.lesson_id)
  out.put_be64(message.round)

  match message.body {
    :block(block) => {
      out.put_be32(block.number)
      out.extend(block.bytes)
    }
    :repair(repair) => put_repair(edit out, repair)
    :poll(poll) => put_poll(edit out, poll)
    :report(report) => put_report(edit out, report)
  }

  out.put_be32(crc.crc32c(0, out))
  out
}

spec fn spells_repair(bytes: [u8], repair: Repair) -> Bool {
  bytes.size == block_size + 4 * repair.numbers.size
    and bytes[..block_size] == repair.bytes
    and every at, number in repair.numbers { bytes.be32(block_size + 4 * at) == number }
}

fn put_repair(edit out: List<u8>, repair: Repair) {
  claim out.starts_with(old out) and spells_repair(out[old out.size..], repair)

  out.extend(repair.bytes)
  for number in repair.numbers { out.put_be32(number) }
}

spec fn poll_bytes(poll: Poll) -> List<u8> {
  big_endian_bytes(poll.file_size, 8)
    + big_endian_bytes(Int(poll.reply_ms), 2)
    + big_endian_bytes(Int(poll.ask_limit), 2)
    + poll.calls.map(call => u8(Int(call)))
}

fn put_poll(edit out: List<u8>, poll: Poll) {
  claim out == old out + poll_bytes(poll)

  out.put_be64(u64(poll.file_size))
  out.put_be16(poll.reply_ms)
  out.put_be16(poll.ask_limit)
  for call in poll.calls { out.push(u8(Int(call))) }
}

// All of a report but its bits.
spec fn report_head(report: Report) -> List<u8> {
  big_endian_bytes(report.laptop, 2)
    + big_endian_bytes(Int(report.missing), 4)
    + big_endian_bytes(Int(report.tally.round), 8)
    + big_endian_bytes(Int(report.tally.blocks), 4)
    + big_endian_bytes(Int(report.wanted.first() else 0), 4)
}

spec fn is_set(bits: [u8], at: Int) -> Bool {
  0 <= at < bits.size * 8 and ((bits[at / 8] >> (at % 8)) & 1) == 1
}

// Whether the bits that are set, counting from block `first`, are just these blocks.
spec fn marks(bits: [u8], first: Int, blocks: [u32]) -> Bool {
  (every block in blocks { is_set(bits, block - first) }) and every at in 0..bits.size * 8 {
    if is_set(bits, at) {
      any block in blocks { block == first + at }
    }
  }
}

spec fn spells_report(bytes: [u8], report: Report) -> Bool {
  22 <= bytes.size <= 22 + max_span / 8
    and bytes[..22] == report_head(report)
    and marks(bytes[22..], report.wanted.first() else 0, report.wanted)
    and (bytes[22..].last() == 0) == report.can_rebuild
}

fn put_report(edit out: List<u8>, report: Report) {
  claim out.starts_with(old out) and spells_report(out[old out.size..], report)

  out.put_be16(u16(report.laptop))
  out.put_be32(report.missing)
  out.put_be64(report.tally.round)
  out.put_be32(report.tally.blocks)

  first = report.wanted.first() else 0
  var bits = List<u8>()
  for done, block in report.wanted {
    invariant bits.size <= report_span(report.can_rebuild) / 8 and bits.last() != 0
    invariant marks(bits, first, report.wanted[..done])

    set_bit(edit bits, Int(block - first))
  }

  if report.can_rebuild { bits.push(0) }
  out.put_be32(first)
  out.extend(bits)
}

fn set_bit(edit bits: List<u8>, at: Size) {
  claim bits.size == max(old bits.size, at / 8 + 1)
  claim if (old bits).last() != 0 { bits.last() != 0 }
  claim every other: Int {
    is_set(bits, other) == (other == at or is_set(old bits, other))
  }

  bits.grow_to(at / 8 + 1, 0)
  bits[at / 8] |= 1 << (at % 8)
}

// Returns none for a packet that's damaged, or isn't one of ours.
pub fn decode(packet: [u8]) -> Message? {
  // **Intact.** Nothing is read from a packet whose checksum is wrong.
  claim if result is not none {
    4 <= packet.size <= max_packet_size
      and packet.be32(packet.size - 4) == crc.crc32c(0, packet[..packet.size - 4])
  }

  if not 4 <= packet.size <= max_packet_size { return none }
  checked = packet[..packet.size - 4]
  if packet.be32(checked.size) != crc.crc32c(0, checked) { return none }

  var input = cursor.new(try checked.strip_prefix(magic))
  read_message(edit input) catch cursor.Error(_) { none }
}

fn read_message(edit input: Cursor) -> Message? {
  kind = input.u8()
  lesson_id = input.be64()
  round = input.be64()
  body: Body = match kind {
    'B' => :block(Block { number: input.be32(), bytes: input.rest })
    'C' => :repair(read_repair(edit input))
    'P' => :poll(try read_poll(edit input))
    'R' => :report(try read_report(edit input))
    else => return none
  }

  Message { lesson_id, round, body }
}

fn read_repair(edit input: Cursor) -> Repair {
  claim every repair: Repair {
    if spells_repair(old input.rest, repair) { succeeds and result == repair }
  }

  bytes = input.bytes(block_size)
  var numbers = List<u32>()
  while not input.is_at_end() {
    invariant every at, number in numbers { (old input.rest).be32(block_size + 4 * at) == number }

    numbers.push(input.be32())
  }

  Repair { numbers, bytes }
}

fn read_poll(edit input: Cursor) -> Poll? {
  claim every poll: Poll {
    if old input.rest == poll_bytes(poll) { succeeds and result == poll }
  }

  file_size = try FileSize.of(input.be64())
  reply_ms = input.be16()
  ask_limit = input.be16()

  var calls = List<Call>()
  for code in input.rest { calls.push(try Call.all.get(code)) }
  Poll { file_size, reply_ms, ask_limit, calls }
}

fn read_report(edit input: Cursor) -> Report? {
  claim every report: Report {
    if spells_report(old input.rest, report) {
      succeeds and result is some(same) and says_the_same(report, same)
    }
  }

  laptop = try Laptop.of(input.be16())
  missing = input.be32()
  tally = Tally { round: input.be64(), blocks: input.be32() }
  first = Int(input.be32())
  bits = input.rest
  if bits.size * 8 > max_span { return none }

  var wanted = List<u32>()
  for at in 0..bits.size * 8 {
    invariant every block in wanted { first <= wanted[0] <= block < first + at }
    invariant every block in wanted { is_set(bits, block - first) }
    invariant every block: u32 {
      if block - first < at and is_set(bits, block - first) { wanted.has(block) }
    }

    if ((bits[at / 8] >> (at % 8)) & 1) == 1 { wanted.push(try u32.of(first + at)) }
  }

  Report { laptop, missing, tally, wanted, can_rebuild: bits.last() == 0 }
}
