// A combined repair is the xor of several blocks, so whoever has all but one can work that one out.
// The short last block counts as if it ended in zeros.

import ./lesson { Extent, Lesson }
import ./wire { Block, max_combined }

// Returns true if a combined repair may stand for these blocks.
pub fn can_combine(numbers: [u32], lesson: Lesson) -> Bool {
  claim result
    == (2 <= numbers.size <= max_combined and every at, number in numbers {
      number < lesson.block_count() and not numbers[..at].has(number)
    })

  if not 2 <= numbers.size <= max_combined { return false }
  for at, number in numbers {
    if number >= lesson.block_count() or numbers[..at].has(number) { return false }
  }

  true
}

// Returns where these blocks lie in the file.
pub fn extents_of(numbers: [u32], lesson: Lesson) -> List<Extent> {
  proved require every number in numbers { number < lesson.block_count() }

  claim result.size == numbers.size
  claim every at, extent in result { lesson.extent(numbers[at]) == extent }

  numbers.map(number => lesson.extent(number) else panic("these blocks are in the lesson"))
}

// Returns true if each block is in the lesson, and has its true length.
pub fn are_whole(blocks: [Block], lesson: Lesson) -> Bool {
  blocks.all(block => lesson.extent(block.number)?.size == block.bytes.size)
}

pub spec fn byte_at(block: Block, at: Int) -> u8 { block.bytes.get(at) else 0 }

pub spec fn xor_at(blocks: [Block], at: Int) -> u8 {
  last = blocks.last() else return 0
  xor_at(blocks[..blocks.size - 1], at) ^ byte_at(last, at)
}

// Xors the blocks into `sum`, as far as it reaches.
pub fn mix(edit sum: [u8], blocks: [Block]) {
  claim every at, byte in sum { byte == (old sum)[at] ^ xor_at(blocks, at) }

  for block in blocks { mix_one(edit sum, block) }
}

fn mix_one(edit sum: [u8], block: Block) {
  claim every at, byte in sum { byte == (old sum)[at] ^ byte_at(block, at) }

  for at, byte in block.bytes.first_items(sum.size) { sum[at] ^= byte }
}
