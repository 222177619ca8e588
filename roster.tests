import ./pace { Rate }

// A class that has started on 100 blocks, with its first few laptops present.
fn started(class_size: ClassSize, present: Int) -> Roster {
  var roster = Roster.new(class_size, 100)
  for laptop in 0..present { expect roster.record(laptop, 1, 100) }
  roster.start()
  roster
}

// A round that sent enough blocks to judge losses by.
fn large(round: Int) -> Batch { Batch { round: u64(round), blocks: 128 } }

fn Roster.standings(self) -> List<Standing> { @members.map(member => member.standing) }

test "laptops that join before the start wait for it" {
  var roster = Roster.new(2, 100)
  expect roster.record(1, 1, 100)
  expect roster.standings() == [:absent, :receiving]
  expect roster.begin_round(2) == [:join, :wait]
}

test "one missing block keeps a laptop from finishing" {
  var roster = started(1, 1)
  expect roster.record(0, 2, 1) and roster.count(:finished) == 0
  expect roster.record(0, 3, 0) and roster.count(:finished) == 1
  expect roster.begin_round(4) == [:finished]
}

test "a copy, an overtaken report and a stranger's are refused" {
  var roster = started(1, 1)
  expect roster.record(0, 3, 0)
  expect not roster.record(0, 3, 5) and not roster.record(0, 2, 5) and not roster.record(1, 4, 5)
  expect roster.standings() == [:finished]
}

test "the spot checks go round the laptops that are being served" {
  var roster = started(5, 4)
  expect roster.begin_round(2) == [:answer, :answer, :answer, :ask_if_needed, :join]
  expect roster.begin_round(3) == [:answer, :answer, :ask_if_needed, :answer, :join]
}

test "a latecomer is served once the others are done" {
  var roster = started(2, 1)
  expect roster.record(1, 2, 100)
  for round in 3..99 { expect roster.begin_round(u64(round)) == [:answer, :join] }

  expect roster.record(0, 99, 0)
  expect roster.begin_round(100) == [:finished, :answer]
  expect roster.standings() == [:finished, :catching_up]
}

test "a latecomer doesn't wait for the end of a long catch-up round" {
  var roster = started(2, 0)
  expect roster.record(0, 1, 100) and roster.begin_round(2) == [:answer, :join]
  expect roster.record(1, 2, 100) and roster.begin_round(31) == [:answer, :wait]
  expect roster.begin_round(32) == [:answer, :answer]
}

test "a laptop that loses its blocks is moved to catch-up, even if it had finished" {
  var roster = started(1, 1)
  expect roster.record(0, 2, each(u32(0), 40)) and roster.record(0, 3, 100)
  expect roster.standings() == [:waiting]
}

// Runs a round in which each laptop reports this share, with one block gained, or is silent.
fn Roster.run_round(edit self, round: Int, shares: [Share?], verdict: Verdict? = none) {
  _ = @begin_round(u64(round))
  for laptop, heard in shares {
    if heard is not none {
      expect @record(laptop, u64(round), u32(100 - round), heard, large(round - 1))
    }
  }

  @review(128, verdict)
}

test "three setbacks in a row move a laptop to catch-up, and a good report clears them" {
  var roster = started(3, 3)
  bad = each(some(Share(749)), none)
  for round, heard in [bad, bad, some(750), bad, bad] {
    roster.run_round(round + 2, [1000, heard, 1000])
    expect roster.count(:receiving) == 3
  }

  roster.run_round(7, [1000, bad, 1000])
  expect roster.standings() == [:receiving, :waiting, :receiving]
}

test "losses that everyone shares make nobody a straggler" {
  var roster = started(3, 3)
  for round in 2..9 { roster.run_round(round, [300, 280, 1000]) }
  expect roster.count(:receiving) == 3
}

test "of two laptops, the weaker is measured against the better" {
  var roster = started(2, 2)
  for round in 2..5 { roster.run_round(round, [400, 1000]) }
  expect roster.standings() == [:waiting, :receiving]
}

test "those who speak without being called on don't change what's typical" {
  var roster = started(7, 7)
  _ = roster.begin_round(2)
  for laptop, heard in [Share(990), 970, 980, 100, 100, 100, 100] {
    expect roster.record(laptop, 2, 50, heard)
  }

  expect roster.typical_share() == 980
}

test "keeping quiet is no setback unless a laptop was called on" {
  var roster = started(12, 12)
  for round in 2..10 { roster.run_round(round, []) }
  expect roster.count(:receiving) == 12
  roster.run_round(10, [])
  expect roster.count(:receiving) == 9
}

test "a laptop that answers but never gains a block is moved to catch-up" {
  var roster = started(1, 1)
  for round in 2..6 {
    expect roster.begin_round(u64(round)) == [:answer] and roster.count(:receiving) == 1
    expect roster.record(0, u64(round), 100, 1000, large(round - 1))
    roster.review(max_lag: 128)
  }

  expect roster.standings() == [:waiting]
}

// Runs a round in which each laptop hears everything, gains a block, and trails by this many.
fn Roster.run_round_with_lags(edit self, round: Int, lags: [Int]) {
  _ = @begin_round(u64(round))
  for laptop, lag in lags {
    expect @record(laptop, u64(round), u32(100 - round + lag), 1000)
  }

  @review(max_lag: 200)
}

// A class of three that's receiving 9,000 blocks, or is catching up on them.
fn at_the_beginning(is_late: Bool = false) -> Roster {
  var roster = Roster.new(3, 9000)
  if is_late { roster.start() }
  for laptop in 0..3 { expect roster.record(laptop, 1, 9000) }
  roster.start()
  roster
}

test "a laptop that stays far behind the typical one is moved, however well it hears" {
  var roster = at_the_beginning()
  (lag, standing) = each((200, Standing.receiving), (201, Standing.waiting))
  for round in 2..5 {
    expect roster.count(:receiving) == 3
    roster.run_round_with_lags(round, [5000, 5000 + lag, 0])
  }

  expect roster.standings() == [:receiving, standing, :receiving]
}

test "being behind the others is no setback in catch-up" {
  var roster = at_the_beginning(is_late: true)
  for round in 2..9 { roster.run_round_with_lags(round, [0, 5000, 0]) }
  expect roster.count(:catching_up) == 3
}

test "in catch-up, a laptop isn't moved for its last few blocks while others fill the rounds" {
  (is_late, missing, blocks, heard, standing) = each<(Bool, u32, Size, Share?, Standing)>(
    (true, 16, 128, 600, :catching_up),
    (true, 17, 128, 600, :waiting),
    (true, 16, 127, none, :waiting),
    (false, 16, 128, 600, :waiting),
  )

  var roster = at_the_beginning(is_late)
  for round in 2..6 {
    _ = roster.begin_round(u64(round))
    batch = Batch { round: u64(round - 1), blocks }
    expect roster.record(0, u64(round), missing, heard, batch)
    for laptop in 1..3 {
      expect roster.record(laptop, u64(round), u32(100 - round), heard)
    }

    roster.review(max_lag: 128)
  }

  expect roster.standings()[0] == standing
}

test "a weak laptop that's served alone gives way to a latecomer" {
  var roster = started(2, 1)
  for round in 2..9 { roster.run_round(round, [400]) }
  expect roster.standings() == [:receiving, :absent]

  for round in 9..12 { roster.run_round(round, [400, 1000]) }
  _ = roster.begin_round(12)
  expect roster.standings() == [:catching_up, :catching_up]
}

test "a laptop that's served alone is measured against the best of those who wait" {
  var roster = started(4, 1)
  for round in 2..5 { roster.run_round(round, [400, 300, 1000, 300]) }
  expect roster.count(:waiting) == 4
}

test "a laptop that's served alone isn't measured against one that has finished" {
  var roster = started(3, 1)
  expect roster.record(1, 1, 100)
  for round in 2..9 {
    expect roster.record(2, u64(round), 0, 1000)
    roster.run_round(round, [400, 400])
  }

  expect roster.standings() == [:receiving, :waiting, :finished]
}

test "a poll is owed no answer once the only laptop being served has finished" {
  var roster = started(2, 1)
  expect roster.record(1, 1, 100) and roster.begin_round(3) == [:answer, :join]
  expect roster.is_unanswered(3)
  expect roster.record(0, 2, 0) and not roster.is_unanswered(3)
}

test "a laptop that's served alone stays if nobody who waits is known to hear better" {
  var roster = started(2, 1)
  expect roster.record(1, 1, 100)
  neighbor = each(some(Share(533)), none)
  for round in 2..12 { roster.run_round(round, [400, neighbor]) }
  expect roster.standings() == [:receiving, :waiting]
}

test "those who wait take turns to report, but only while they're as many as the class" {
  var roster = started(6, 3)
  for laptop in 3..5 { expect roster.record(laptop, 1, 100) }
  expect roster.begin_round(2) == [:answer, :answer, :answer, :wait, :wait, :join]
  expect roster.record(5, 2, 100)
  expect roster.begin_round(3) == [:answer, :answer, :answer, :join, :join, :join]
  expect roster.record(0, 3, 0) and roster.record(2, 3, 101)
  expect roster.begin_round(4) == [:finished, :answer, :join, :join, :join, :wait]
  expect roster.begin_round(5) == [:finished, :answer, :join, :join, :wait, :join]
}

test "two weak laptops give way to two latecomers, but not to one" {
  (latecomers, moved) = each((1, 0), (2, 2))
  var roster = started(2 + latecomers, 2)
  shares: List<Share?> = [400, 400, 1000, 1000]
  for round in 2..5 { roster.run_round(round, shares[..2 + latecomers]) }
  expect roster.count(:receiving) == 2 - moved
}

// Laptop 0 came in time, and is the one that finds a round too fast. Laptop 1 waits.
test "a laptop is moved for holding the pace down only if those who wait could go faster" {
  (rate, own, waiting, standing) = each(
    (Rate(1250), Share(880), Share(980), Standing.waiting),
    (1250, 700, 880, :receiving),  // It's too fast for the access point too.
    (1250, 931, 980, :receiving),  // It hears nearly as well as the other.
    (1000, 880, 980, :receiving),  // The other is known to manage no faster rate.
  )

  var roster = started(2, 1)
  roster.run_round(2, [980, 980], Verdict { rate: 1000, was_too_fast: false })
  for round in 3..6 {
    expect roster.count(:receiving) == 1
    roster.run_round(round, [own, waiting], Verdict { rate, was_too_fast: true })
  }

  expect roster.standings() == [standing, :waiting]
}

test "losses that don't grow with the pace, and are under a quarter, move nobody" {
  var roster = started(2, 1)
  for round in 2..9 {
    roster.run_round(round, [800, 1000], Verdict { rate: u32(round * 1000), was_too_fast: false })
  }

  expect roster.standings() == [:receiving, :waiting]
}

type Polls = Int where 1 <= it <= 4

// Each item is how many polls begin before blocks next go out.
test "a laptop that gains nothing is moved, however its reports are bunched" (bunches: [Polls; 4]) {
  var roster = started(1, 1), round = 1, last_sent = 0
  for polls in bunches {
    expect roster.count(:receiving) == 1
    for _ in 0..polls {
      round += 1
      expect roster.record(0, u64(round), 100, 1000, large(last_sent))
    }

    roster.review(max_lag: 128)
    last_sent = round
  }

  expect roster.standings() == [:waiting]
}
