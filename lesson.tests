test "only the last block is short" {
  lesson = Lesson { id: 1, size: 2801 }
  expect lesson.block_count() == 3
  expect lesson.extent(1) == Extent { block: 1, offset: 1400, size: 1400 }
  expect lesson.extent(2) == Extent { block: 2, offset: 2800, size: 1 }
  expect lesson.extent(3) is none
}

test "an empty file has no blocks, and the largest uses every number" {
  expect Lesson { id: 1, size: 0 }.block_count() == 0
  expect Lesson { id: 1, size: max_file_size }.block_count() == 0xffff_ffff
}

test "a receipt is for just these bytes, as this block of this lesson" {
  lesson = Lesson { id: 1, size: 4300 }
  bytes = List.filled(1400, each(u8(0), 9))
  receipt = lesson.receipt(1, bytes)
  expect Lesson { ..lesson, id: 2 }.receipt(1, bytes) != receipt
  expect Lesson { ..lesson, size: 4301 }.receipt(1, bytes) != receipt
  expect lesson.receipt(2, bytes) != receipt and lesson.receipt(1, bytes[1..]) != receipt
  for at in 0..1400 {
    var changed = copy bytes
    changed[at] ^= 1
    expect lesson.receipt(1, changed) != receipt
  }
}

test "a block whose checksum comes to 0 has a receipt too" {
  expect Lesson { id: 1, size: 4 }.receipt(0, [0x40, 0x4b, 0xb2, 0xf7]) == 1
}
