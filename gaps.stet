// Which blocks a laptop has yet to save.

import bitset { BitSet }
import ./wire { max_span }

pub type Gaps { pub readonly is_saved: List<Bool>, pub readonly count: u32, first: Size }
  claim @is_saved.size <= u32.max_value()
  claim @count == @is_saved.count(is_saved => not is_saved)
  claim @first <= @is_saved.size and every block in 0..@first { @is_saved[block] }
  claim @first == @is_saved.size or not @is_saved[@first]

pub fn Gaps.new(block_count: u32) -> Gaps {
  claim result.is_saved.size == block_count and not result.is_saved.has(true)

  Gaps { is_saved: List.filled(block_count, false), count: block_count, first: 0 }
}

pub fn Gaps.has(self, block: Int) -> Bool {
  claim result == (0 <= block < @is_saved.size and not @is_saved[block])

  @is_saved.get(block) == false
}

pub fn Gaps.fill(edit self, block: u32) {
  claim @is_saved.size == old @is_saved.size
  claim every other: Int { @has(other) == ((old self).has(other) and other != block) }

  if not @has(block) { return }
  @is_saved[block] = true
  @count -= 1
  while @first < @is_saved.size and @is_saved[@first] { @first += 1 }
}

// Returns the earliest `limit` gaps that fit in a report's `span`, less those that are
// `already_asked`. Those still use up the limit, or each laptop would go on to ask for a later part
// of the file.
pub fn Gaps.to_ask_for(
  self,
  limit: Size,
  already_asked: BitSet,
  span: Size = max_span,
) -> List<u32> {
  claim every block in result { @has(block) and not already_asked.has(block) }
  claim every block in result { result[0] <= block and block - result[0] < span }

  // **Quiet.** A gap is left out only if it was asked for, or its turn hasn't come.
  claim every block in @first..min(@first + span, @is_saved.size) {
    if @has(block) and @is_saved[@first..block].count(is_saved => not is_saved) < limit {
      already_asked.has(block) or result.has(u32(block))
    }
  }

  // **Usable.** It passes over no other gap, so a list that's as long as the count has them all.
  claim every block: u32 {
    if @has(block) and (result.size >= @count or (result.last() is some(last) and block <= last)) {
      already_asked.has(block) or result.has(block)
    }
  }

  var wanted = List<u32>(), passed = 0
  for block in @first..min(@first + span, @is_saved.size) {
    invariant wanted.size <= passed and passed == @is_saved[..block].count(is_saved => not is_saved)
    invariant every asked in wanted { asked < block }
    invariant every gap: u32 {
      if gap < block and @has(gap) { already_asked.has(gap) or wanted.has(gap) }
    }

    if @is_saved[block] { continue }
    if passed >= limit { break }
    passed += 1
    if not already_asked.has(block) { wanted.push(u32(block)) }
  }

  wanted
}
