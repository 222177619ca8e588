type SmallBlock = u32 where it < 12

test "the gaps agree with a plain list" (
  saved: List<SmallBlock>,
  asked: List<SmallBlock>,
  limit: SmallBlock,
) {
  var gaps = Gaps.new(10), plain: List<u32> = [0, 1, 2, 3, 4, 5, 6, 7, 8, 9]
  for block in saved {
    gaps.fill(block)
    plain.retain(other => other != block)
  }

  expect gaps.count == plain.size
  expect gaps.to_ask_for(limit, BitSet.of(asked.map(block => Size(block))))
    == plain.first_items(limit).filter(block => not asked.any(other => other == block))
}

test "a gap that's too far off for this report waits for a later one" {
  var gaps = Gaps.new(max_span + 1)
  for block in 1..max_span - 1 { gaps.fill(u32(block)) }
  expect gaps.to_ask_for(9, BitSet.new()) == [0, max_span - 1]
  gaps.fill(0)
  expect gaps.to_ask_for(9, BitSet.new()) == [max_span - 1, max_span]
}
