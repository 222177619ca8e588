// Single rounds of repairs, packet by packet, for three laptops and a lesson of four blocks.

import random
import ../lesson { Extent, Lesson }
import ../pace { default_pacing }
import ../receiver { Rebuilt, Receiver }
import ../sender { Sender }
import ../wire { Block }
import ./room { blocks_at }

const four_blocks = Lesson { id: 7, size: 4300 }

fn original() -> List<u8> {
  var rng = random.new(1)
  rng.bytes(4300)
}

type Laptop { receiver: Receiver, disk: List<u8> }

fn Laptop.new(number: Int) -> Laptop {
  Laptop { receiver: Receiver.new_combining(four_blocks, number), disk: List.filled(4300, u8(0)) }
}

// Returns what the packet gives it to write, plain or rebuilt.
fn Laptop.hear(edit self, packet: [u8]) -> Rebuilt? {
  if @receiver.hear(packet, 0s) is some(piece) {
    return Rebuilt { block: piece.block, offset: piece.offset, bytes: piece.bytes }
  }

  @receiver.rebuild(packet, blocks_at(@receiver.to_read(packet), @disk))
}

fn Laptop.write(edit self, piece: Rebuilt) {
  for at, byte in piece.bytes { @disk[piece.offset + at] = byte }
}

fn Laptop.save(edit self, piece: Rebuilt) {
  @write(piece)
  expect @receiver.mark_saved(piece.block)
}

type Class { teacher: Sender, laptops: List<Laptop>, poll: List<u8> = [] }

// Lets each laptop reply to the last poll, and returns what the teacher sends before the next one.
fn Class.run_round(edit self) -> List<List<u8>> {
  for edit laptop in @laptops { _ = laptop.receiver.hear(@poll, @teacher.due) }
  for number in 0..@laptops.size {
    :send(report) = @laptops[number].receiver.next(@teacher.due + 150ms) else continue
    expect @teacher.hear(report)
    for edit laptop in @laptops { _ = laptop.receiver.hear(report, @teacher.due) }
  }

  file = original()
  var packets = List<List<u8>>()
  loop {
    match @teacher.next(@teacher.due) {
      :send_block(extent) => {
        packets.push(@teacher.pack_block(extent.block, file[extent.offset..][..extent.size]))
      }
      :send_combined(extents) => packets.push(@teacher.pack_combined(blocks_at(extents, file)))
      :send_poll(poll) => {
        @poll = poll
        return packets
      }
      :wait(_) => {}
    }
  }
}

// Every block has gone out once, and each laptop has lost these.
fn class_lacking(gaps: [List<u32>; 3]) -> Class {
  teacher = Sender.new_combining(four_blocks, 3, default_pacing(), 0s)
  var class = Class { teacher, laptops: List.filled_by(3, number => Laptop.new(number)) }
  expect class.run_round() == []
  expect class.run_round() == [] and class.teacher.count(:receiving) == 3
  class.teacher.start()
  expect class.run_round() == []

  packets = class.run_round()
  expect packets.map(packet => blocks_in(packet)) == [[0], [1], [2], [3]]
  for number, edit laptop in class.laptops {
    for packet in packets {
      piece = laptop.hear(packet) else panic("it lacks every block")
      if not gaps[number].has(piece.block) { laptop.save(piece) }
    }
  }

  class
}

fn blocks_in(packet: [u8]) -> List<u32> {
  match wire.decode(packet)?.body {
    some(:block(block)) => [block.number]
    some(:repair(repair)) => repair.numbers
    else => panic("this packet has blocks")
  }
}

test "one packet mends three laptops, which are listed only once they've saved and confirmed" {
  var class = class_lacking([[0], [1], [3]])
  [packet] = class.run_round() else panic("the round is one packet")
  var pieces = List<Rebuilt>()
  for edit laptop in class.laptops {
    pieces.push(laptop.hear(packet) else panic("each lacks just one"))
  }

  expect pieces.map(piece => (piece.block, piece.offset, piece.bytes.size))
    == [(0, 0, 1400), (1, 1400, 1400), (3, 4200, 100)]

  expect class.run_round().size == 1 and class.teacher.count(:finished) == 0
  for number, edit laptop in class.laptops {
    laptop.save(pieces[number])
    expect laptop.disk == original()
  }

  expect class.teacher.count(:finished) == 0
  expect class.run_round() == [] and class.teacher.count(:finished) == 3
}

test "a block that two laptops lack goes plain, and their other two are combined" {
  var class = class_lacking([[0, 1], [1, 3], []])
  packets = class.run_round()
  expect packets.map(packet => blocks_in(packet)) == [[0, 3], [1]]
  for edit laptop in class.laptops {
    for packet in packets {
      if laptop.hear(packet) is some(piece) { laptop.save(piece) }
    }

    expect laptop.disk == original() and laptop.receiver.missing() == 0
  }
}

// The packet for blocks 0, 1 and 3, and a laptop that lacks these.
fn repair_and_laptop(gaps: [u32]) -> (List<u8>, Laptop) {
  var class = class_lacking([[0], [1], [3]])
  (class.run_round()[0], class_lacking([gaps, [], []]).laptops[0])
}

test "a laptop that lacks two of the blocks gets nothing, even if one of them is written" {
  (packet, fresh) = repair_and_laptop([0, 1])
  var laptop = fresh
  expect laptop.hear(packet) is none

  laptop.write(Rebuilt { block: 1, offset: 1400, bytes: original()[1400..2800] })
  expect laptop.hear(packet) is none

  expect laptop.receiver.mark_saved(1)
  expect laptop.hear(packet) == Rebuilt { block: 0, offset: 0, bytes: original()[..1400] }
}

test "a short read or a flipped bit gives nothing, and the sound packet still gives the block" {
  (packet, fresh) = repair_and_laptop([0])
  var laptop = fresh
  file = original()
  short = [
    Block { number: 1, bytes: file[1400..2800] },
    Block { number: 3, bytes: file[4200..4299] },
  ]
  expect laptop.receiver.hear(packet, 0s) is none and laptop.receiver.rebuild(packet, short) is none

  sound = blocks_at(laptop.receiver.to_read(packet), file)
  for bit in 0..packet.size * 8 {
    var damaged = copy packet
    damaged[bit / 8] ^= 1 << (bit % 8)
    expect laptop.hear(damaged) is none and laptop.receiver.rebuild(damaged, sound) is none
  }

  expect laptop.hear(packet) == Rebuilt { block: 0, offset: 0, bytes: file[..1400] }
}
