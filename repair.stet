// A combined repair is the xor of several blocks, so whoever has all but one can work that one out.
// The short last block counts as if it ended in zeros.

import ./lesson { Lesson }
import ./wire { max_combined }

// Returns true if a combined repair may stand for these blocks.
pub fn can_combine(numbers: [u32], lesson: Lesson) -> Bool {
  claim result
    == (2 <= numbers.size <= max_combined and every at, number in numbers {
      number < lesson.block_count() and not numbers[..at].has(number)
    })

  if not 2 <= numbers.size <= max_combined { return false }
  for at, number in numbers {
    if number >= lesson.block_count() or numbers[..at].has(number) { return false }
  }

  true
}
