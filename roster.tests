// A class that has started on 100 blocks, with its first few laptops present.
fn started(class_size: ClassSize, present: Int) -> Roster {
  var roster = Roster.new(class_size, 100)
  for laptop in 0..present { expect roster.record(laptop, 1, 100) }
  roster.start()
  roster
}

fn Roster.standings(self) -> List<Standing> { @members.map(member => member.standing) }

test "laptops that join before the start wait for it" {
  var roster = Roster.new(2, 100)
  expect roster.record(1, 1, 100)
  expect roster.standings() == [:absent, :receiving]
  expect roster.begin_round(2) == [:join, :wait]
}

test "one missing block keeps a laptop from finishing" {
  var roster = started(1, 1)
  expect roster.record(0, 2, 1) and roster.count(:finished) == 0
  expect roster.record(0, 3, 0) and roster.count(:finished) == 1
  expect roster.begin_round(4) == [:finished]
}

test "a copy, an overtaken report and a stranger's are refused" {
  var roster = started(1, 1)
  expect roster.record(0, 3, 0)
  expect not roster.record(0, 3, 5) and not roster.record(0, 2, 5) and not roster.record(1, 4, 5)
  expect roster.standings() == [:finished]
}

test "the spot checks go round the laptops that are being served" {
  var roster = started(5, 4)
  expect roster.begin_round(2) == [:answer, :answer, :answer, :ask_if_needed, :join]
  expect roster.begin_round(3) == [:answer, :answer, :ask_if_needed, :answer, :join]
}

test "a latecomer is served once the others are done" {
  var roster = started(2, 1)
  expect roster.record(1, 2, 100)
  for round in 3..99 { expect roster.begin_round(u64(round)) == [:answer, :wait] }

  expect roster.record(0, 99, 0)
  expect roster.begin_round(100) == [:finished, :answer]
  expect roster.standings() == [:finished, :catching_up]
}

test "a latecomer doesn't wait for the end of a long catch-up round" {
  var roster = started(2, 0)
  expect roster.record(0, 1, 100) and roster.begin_round(2) == [:answer, :join]
  expect roster.record(1, 2, 100) and roster.begin_round(31) == [:answer, :wait]
  expect roster.begin_round(32) == [:answer, :answer]
}

test "a laptop that loses its blocks is moved to catch-up, even if it had finished" {
  var roster = started(1, 1)
  expect roster.record(0, 2, each(u32(0), 40)) and roster.record(0, 3, 100)
  expect roster.standings() == [:waiting]
}
