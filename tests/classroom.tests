// Whole lessons, in the simulated classroom.

import ../pace { Pacing, default_pacing }
import ./room { Air, Desk, Room, off_and_on }

const megabyte = 1_000_000

fn desks(count: Size, loss: F64) -> List<Desk> { List.filled(count, Desk { loss }) }

test "with no losses, forty laptops cost one copy of the file and few reports" {
  choice = off_and_on()

  // The air is faster than the fastest pace, so the access point drops nothing either.
  var room =
    Room.new(1000 * 1400, desks(40, 0.0), Air { bytes_per_second: 4_000_000 }, choice: choice)
  room.expect_finished(40)
  expect room.blocks_sent == 1000

  // Each joins and confirms, and only those called on speak in the two rounds between.
  expect room.reports_sent == 2 * 40 + 2 * 3
}

test "forty laptops that each lose 5% cost little more than two copies" {
  choice = off_and_on()
  var room = Room.new(2 * megabyte, desks(40, 0.05), choice: choice)
  room.expect_finished(40)
  expect room.blocks_sent * 1400 < 2 * megabyte * 22 / 10
}

test "an empty file and a tiny one arrive" {
  choice = off_and_on()
  var room = Room.new(each(0, 1, 1400, 1401), desks(3, 0.3), choice: choice)
  room.expect_finished(3)
}

test "a latecomer gets the file after the others, who finish no later" {
  choice = off_and_on()
  var alone = Room.new(2 * megabyte, desks(5, 0.0), choice: choice)
  alone.run_until_finished(5)

  var room = Room.new(2 * megabyte, desks(5, 0.0) + [Desk { opens_at: 2s }], choice: choice)
  room.run_until_finished(5)
  expect room.standing(5) == :waiting and room.blocks_sent == alone.blocks_sent
  room.expect_finished(6)
}

test "a laptop that restarts with nothing gets the file again" {
  choice = off_and_on()
  var room =
    Room.new(2 * megabyte, desks(2, 0.02) + [Desk { wiped_at: each(2500ms, 20s) }], choice: choice)
  room.run_until(21s)
  room.expect_finished(3)
}

test "nothing that a laptop had is sent again when it carries on, and one restart doesn't move it" {
  choice = off_and_on()
  restarts: List<Duration> = each([1500ms], [1200ms, 1900ms, 2600ms, 3300ms])
  class = desks(each(0, 2), 0.0) + [Desk { restarts }]
  var room = Room.new(2000 * 1400, class, Air { bytes_per_second: 4_000_000 }, choice: choice)
  room.expect_finished(class.size)
  expect room.now > restarts[restarts.size - 1] and room.blocks_sent == 2000

  // A restart loses its count of the round's packets, so beside classmates, each is a setback.
  expect room.moved.is_empty() == (restarts.size == 1 or class.size == 1)
}

test "laptops that lose packets, and are off for a while before they carry on, all finish" {
  choice = off_and_on()
  back_at = each(2100ms, 3s, 30s)
  stopped = Desk { loss: 0.1, closed: (2s, back_at), restarts: [back_at] }
  var room = Room.new(2 * megabyte, desks(5, 0.1) + List.filled(3, stopped), choice: choice)
  room.expect_finished(8)
}

test "replies that take longer than the reply time still get the lesson through" {
  choice = off_and_on()
  var room = Room.new(megabyte, desks(5, 0.05), Air { delay: each(60ms, 400ms) }, choice: choice)
  room.expect_finished(5)
}

test "a laptop that confirms, is wiped and falls asleep is served when it gets a word through" {
  choice = off_and_on()
  class = [Desk {}, Desk { loss: 0.46, closed: (20s, 30s), wiped_at: 20s }]
  var room =
    Room.new(200_000, class, Air { bytes_per_second: 200_000, mishap: 0.05 }, choice: choice)
  room.run_until(19s)
  expect room.standing(1) == :finished and room.has_whole_file(1)
  room.run_until(29s)
  expect room.standing(1) == :finished and not room.has_whole_file(1)
  room.run_until_news_of_wipes()
  room.expect_finished(2)
}

test "a laptop that's wiped and falls asleep among latecomers gets the file" {
  choice = off_and_on()
  class = [
    Desk { opens_at: 4800ms },
    Desk { opens_at: 300ms },
    Desk { loss: 0.46, closed: (5700ms, 11600ms), wiped_at: 4600ms },
    Desk { opens_at: 100ms, closed: (200ms, 4900ms) },
  ]

  var room = Room.new(
    200_000,
    class,
    Air { bytes_per_second: 200_000, mishap: 0.05 },
    seed: 0,
    choice: choice,
  )
  room.run_until(12s)
  room.run_until_news_of_wipes()
  room.expect_finished(4)
}

type Percent = Int where 0 <= it <= 70
type Tenths = Int where 0 <= it <= 60
data Habits { loss: Percent, opens: Tenths, sleeps: Tenths, sleeps_for: Tenths, wiped: Tenths? }

test "whatever the laptops and the air do, everyone ends up with the file" (
  first: Habits,
  others: List<Habits>,
  seed: u64,
) {
  choice = off_and_on()
  class = ([first] + others).first_items(6).map(habits => Desk {
    loss: F64(habits.loss) / 100.0,
    opens_at: habits.opens * 100ms,
    closed: (habits.sleeps * 100ms, (habits.sleeps + habits.sleeps_for) * 100ms),
    wiped_at: habits.wiped.map(tenths => tenths * 100ms),
  })

  var room = Room.new(
    200_000,
    class,
    Air { bytes_per_second: 200_000, mishap: 0.05 },
    seed: seed,
    choice: choice,
  )
  room.run_until(12s)
  room.run_until_news_of_wipes()
  room.expect_finished(class.size)
}

test "one weak laptop hardly delays the rest, and gets the file afterward" {
  set_time_limit(120s)
  choice = off_and_on()
  var alone = Room.new(20 * megabyte, desks(9, 0.01), choice: choice)
  alone.run_until_finished(9)

  var room =
    Room.new(20 * megabyte, desks(9, 0.01) + [Desk { loss: each(0.4, 0.8) }], choice: choice)
  room.run_until_finished(9)
  expect room.now < alone.now * 115 / 100 and not room.has_whole_file(9)
  room.expect_finished(10)
}

test "a laptop that sleeps through much of the lesson hardly delays the rest when it wakes" {
  set_time_limit(120s)
  choice = off_and_on()
  var alone = Room.new(30 * megabyte, desks(39, 0.0), Air {}, default_pacing(), choice: choice)
  alone.run_until_finished(39)

  class = desks(39, 0.0) + [Desk { closed: (2s, 22s) }]
  var room = Room.new(30 * megabyte, class, Air {}, default_pacing(), choice: choice)
  room.run_until_finished(39)
  expect room.now < alone.now * 115 / 100 and not room.has_whole_file(39)
  room.expect_finished(40)
}

type Classmates = Int where 1 <= it <= 24
type Hundredths = Int where 1 <= it <= 300

// A laptop may sleep, restart with nothing when it wakes, or both.
data Absence { begins: Hundredths, lasts: Hundredths?, is_wiped: Bool }

test "however far one laptop falls behind, it costs the rest at most three rounds' worth" (
  count: Classmates,
  absence: Absence,
  seed: u64,
) {
  set_time_limit(120s)
  choice = off_and_on()
  sleeps_at = 1s + absence.begins * 10ms
  wakes_at = sleeps_at + (absence.lasts else 0) * 10ms
  odd = Desk {
    closed: (sleeps_at, wakes_at),
    wiped_at: if absence.is_wiped { wakes_at } else { none },
  }

  // A laptop may ask for 256 blocks in a round, and the air loses none.
  pacing = Pacing { slowest: 2_240_000, first: 2_240_000, fastest: 2_240_000, reply_ms: 20 }
  air = Air { bytes_per_second: 9_000_000 }
  var room = Room.new(16 * 256 * 1400, desks(count, 0.0) + [odd], air, pacing, seed, choice: choice)
  for laptop in 0..count {
    while not room.has_whole_file(laptop) {
      expect room.now < 1m
      room.run_until(room.now + 1ms)
    }
  }

  expect room.blocks_sent <= (16 + 3) * 256
  expect room.moved.all(laptop => laptop == count)
  room.run_until(wakes_at)
  room.run_until_news_of_wipes()
  room.expect_finished(count + 1)
}

test "a laptop that's shut for an hour is still served when it opens" {
  set_time_limit(120s)
  choice = off_and_on()
  var room = Room.new(2 * megabyte, desks(4, 0.02) + [Desk { closed: (2s, 1h) }], choice: choice)
  room.run_until_finished(4, limit: 6s)
  room.run_until(1h)
  expect room.standing(4) is some(:waiting | :catching_up)
  room.run_until_finished(5, limit: 1h + 3s)
  expect room.has_whole_file(4)
}

test "a whole class that's switched off keeps a latecomer waiting for only so long" {
  choice = off_and_on()
  class = List.filled(each(1, 2, 39), Desk { closed: (1500ms, 24h) }) + [Desk { opens_at: 1200ms }]
  var room = Room.new(2 * megabyte, class, choice: choice)

  // It takes 10 s to give up on them, and a reply time for each one's three setbacks.
  while room.standing(class.size - 1) != :catching_up {
    expect room.now < 13s + class.size * 100ms
    room.run_until(room.now + 1ms)
  }

  room.run_until_finished(1)
  expect room.has_whole_file(class.size - 1)
}

test "a laptop that can't save never finishes, and doesn't keep a latecomer out" {
  choice = off_and_on()
  var room = Room.new(
    megabyte,
    [Desk {}, Desk { broken: (0s, 24h) }, Desk { opens_at: 10s }],
    choice: choice,
  )
  room.run_until(30s)
  expect room.standing(0) == :finished and room.standing(2) == :finished
  expect room.standing(1) is some(:waiting | :catching_up)
}

test "a latecomer gets the blocks that a full queue drops from a broken laptop's every round" {
  choice = off_and_on()
  class = [Desk { broken: (0s, 24h) }, Desk { opens_at: 90s }]
  var room = Room.new(500_000, class, Air {}, default_pacing(), choice: choice)
  room.run_until_listed(1, limit: 2m)
}

test "on air that could carry more, the lesson goes at the limit" {
  choice = off_and_on()
  fastest = each(u32(20_000), 333_333, 3_000_000)
  pacing = Pacing { slowest: 1000, first: fastest, fastest, reply_ms: 100 }
  air = Air { bytes_per_second: 9_000_000 }
  var room = Room.new(Int(fastest) * 10, desks(2, 0.0), air, pacing, choice: choice)

  // It starts after a second, and listens for a reply time in every nine.
  room.run_until_finished(2, limit: 13s)
  expect room.now > 11s
}

type Pause = Int where 1 <= it <= 300  // In milliseconds.
type Speed = Int where 1 <= it <= 300  // In tens of kilobytes a second.

// The room's monitor measures the rate over every stretch of the lesson.
test "a teacher's program that keeps waking late stays within the limit" (
  pauses: List<Pause>,
  speed: Speed,
  seed: u64,
) {
  choice = off_and_on()
  fastest = u32(speed * 10_000)
  pacing = Pacing { slowest: 1000, first: fastest, fastest, reply_ms: 100 }
  air = Air { bytes_per_second: 9_000_000 }
  var room = Room.new(Int(fastest), desks(2, 0.02), air, pacing, seed, choice: choice)
  room.run_until(1100ms)
  for pause in pauses.first_items(30) {
    room.run_until(room.now + 40ms)
    room.run_without_teacher(pause * 1ms)
  }

  room.expect_finished(2)
}

test "the pace finds the access point's speed, from above or below" {
  set_time_limit(120s)
  choice = off_and_on()
  pacing = Pacing { ..default_pacing(), first: each(u32(100_000), 3_000_000) }
  var room = Room.new(
    30 * megabyte,
    desks(4, 0.0),
    Air { bytes_per_second: 500_000 },
    pacing,
    choice: choice,
  )
  room.run_until_finished(4)

  // The air needs 64 s for the blocks and their headers.
  expect room.now < 85s
}

test "a laptop that's too slow for the class gets its own pace afterward" {
  set_time_limit(120s)
  choice = off_and_on()
  var alone = Room.new(10 * megabyte, desks(5, 0.01), choice: choice)
  alone.run_until_finished(5)

  var room = Room.new(10 * megabyte, desks(5, 0.01) + [Desk { gap: 10ms }], choice: choice)
  room.run_until_finished(5)
  expect room.now < alone.now * 120 / 100 and room.teacher.rate() > 700_000
  room.expect_finished(6)
  expect room.teacher.rate() < 200_000
}
