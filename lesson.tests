test "only the last block is short" {
  lesson = Lesson { id: 1, size: 2801 }
  expect lesson.block_count() == 3
  expect lesson.extent(1) == Extent { block: 1, offset: 1400, size: 1400 }
  expect lesson.extent(2) == Extent { block: 2, offset: 2800, size: 1 }
  expect lesson.extent(3) is none
}

test "an empty file has no blocks, and the largest uses every number" {
  expect Lesson { id: 1, size: 0 }.block_count() == 0
  expect Lesson { id: 1, size: max_file_size }.block_count() == 0xffff_ffff
}
