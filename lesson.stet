// A lesson file, and how it's cut into blocks.

import crc

// A block and its header fit in one Wi-Fi frame, so losing a frame loses just one block.
export const block_size = 1400

// A block's number takes four bytes in a packet.
export const max_file_size = 0xffff_ffff * block_size

pub type FileSize = Int where 0 <= it <= max_file_size

// The id tells this lesson's packets from those of any other, so no two files may share one. Use a
// random number, or a hash of the file.
pub data Lesson { id: u64, size: FileSize }

// Where a block lies in the file, in bytes.
pub data Extent { block: u32, offset: Size, size: Size }

export fn Lesson.block_count(self) -> u32 {
  claim (result - 1) * block_size < @size <= result * block_size

  u32(@size.ceil_div(block_size))
}

// Returns none if the lesson has no such block.
export fn Lesson.extent(self, block: u32) -> Extent? {
  claim (result is not none) == (block < @block_count())

  // The blocks cover the file, with no overlap, and none reaches past its end.
  claim if result is some(extent) {
    extent.block == block
      and extent.offset == block * block_size
      and extent.offset + extent.size == min((block + 1) * block_size, @size)
  }

  offset = Int(block) * block_size
  if offset >= @size { return none }
  Extent { block, offset, size: min(block_size, @size - offset) }
}

// Returns a checksum for a laptop to store when it writes a block. A later run may keep the block
// if what it reads back has the same one. It's never 0, so a hole in a file is no block's receipt.
export fn Lesson.receipt(self, block: u32, bytes: [u8]) -> u32 {
  claim result != 0

  label = concat([@id.be_bytes(), u64(@size).be_bytes(), block.be_bytes()])
  max(crc.crc32c(crc.crc32c(0, label), bytes), 1)
}
