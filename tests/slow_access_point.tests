// Lessons with the default settings, on access points that queue seconds' worth of packets.
// tables.tests has the ones in README.md's table.

import ../pace { default_pacing }
import ./room { Air, Choice, Desk, Room, off_and_on }
import ./school { classroom, slow, usual }

const deep = Air { bytes_per_second: 700_000, queue_size: 1000 }

// The limit for a lesson that only has to end.
const eventually = 30m

test "with a shorter queue and the same losses at each laptop, one at most is moved" {
  set_time_limit(120s)
  choice = off_and_on()
  var room = classroom(10, choice, air: Air { ..slow, queue_size: 64 })
  room.expect_finished(40, limit: 160s)
  expect room.moved.size <= 1
}

test "a latecomer waits for the class, and hardly delays it" {
  set_time_limit(120s)
  choice = off_and_on()
  var without = classroom(10, choice, air: slow)
  without.expect_finished(40, eventually)

  var room = classroom(10, choice, usual, [Desk { ..usual, opens_at: 60s }], slow)
  room.run_until(70s)
  while room.teacher.count(:finished) < 39 {
    expect room.standing(39) == :waiting and room.now < 5m
    room.run_until(room.now + 10ms)
  }

  room.expect_finished(39, limit: without.now * 115 / 100)
  room.expect_finished(40, eventually)
}

test "a laptop that's switched off ends in catch-up, and doesn't keep a latecomer out" {
  set_time_limit(120s)
  choice = off_and_on()
  last = [Desk { ..usual, opens_at: 60s }, Desk { ..usual, closed: (20s, 24h) }]
  var room = classroom(10, choice, usual, last, slow)
  room.expect_finished(39, eventually)
  room.run_until(room.now + 1m)
  expect room.standing(39) is some(:waiting | :catching_up)
}

test "a slow or weak laptop meets its time beside one that saves nothing" {
  set_time_limit(240s)
  choice = off_and_on()
  odd = [
    Desk { ..usual, broken: (0s, 450s) },
    each(Desk { ..usual, gap: 30ms }, Desk { loss: 0.5 }),
  ]
  var room = classroom(10, choice, usual, odd, slow, seed: u64(each(1..=10)))
  room.run_until_listed(39, limit: 450s)
  expect room.standing(38) is some(:waiting | :catching_up)

  room.run_until_listed(38, limit: 600s)
}

test "a slow laptop hardly delays the rest behind a queue of a thousand" {
  set_time_limit(240s)
  choice = off_and_on()
  var without = classroom(50, choice, air: deep)
  without.expect_finished(40, limit: 150s)
  expect without.moved.size <= 1

  var room = classroom(50, choice, usual, [Desk { ..usual, gap: 30ms }], deep)
  room.expect_finished(39, limit: without.now * 115 / 100)
  expect room.moved.has(39)
  room.expect_finished(40, eventually)
}

test "a weak laptop hardly delays the rest on a very slow access point" {
  set_time_limit(120s)
  choice = off_and_on()
  air = Air { bytes_per_second: 32_000, queue_size: 86 }
  var without = classroom(3, choice, air: air)
  without.expect_finished(40, eventually)

  var room = classroom(3, choice, usual, [Desk { loss: 0.5 }], air)
  room.expect_finished(39, limit: without.now * 115 / 100)
  expect room.moved.keys() == [39]
}

test "the only laptop that came in time isn't blamed for what the queue drops" {
  choice = off_and_on()
  class = [usual, Desk { ..usual, opens_at: 2s }]
  var room =
    Room.new(7_500_000, class, Air { ..slow, queue_size: 336 }, default_pacing(), choice: choice)
  room.expect_finished(1, eventually)
  expect room.moved.keys() == [1]
  room.expect_finished(2, eventually)
}

type Kilobytes = Int where 30 <= it <= 400
type Tenths = Int where 0 <= it <= 40
type Few = Int where 1 <= it <= 8

// Its queue holds up to four seconds' worth. Packets may also take up to two seconds each way, and
// other people's traffic may stop it for up to two more.
data AccessPoint {
  speed: Kilobytes,
  queue: Tenths,
  delay: Tenths,
  stalls_at: Tenths,
  stall: Tenths,
}

// The file takes the air for twenty seconds.
fn AccessPoint.lesson(self, choice: Choice, desks: [Desk], seed: u64) -> Room {
  stalls_at = 5s + @stalls_at * 500ms
  air = Air {
    bytes_per_second: @speed * 1000,
    queue_size: max(@speed * 100 * @queue / 1488, 16),
    delay: @delay * 50ms,
    stalled: (stalls_at, stalls_at + @stall * 50ms),
  }

  Room.new(@speed * 20_000, desks, air, default_pacing(), seed, choice)
}

test "a delay that the whole class shares makes nobody a straggler" (
  access_point: AccessPoint,
  count: Few,
  seed: u64,
) {
  set_time_limit(120s)
  choice = off_and_on()
  var room = access_point.lesson(choice, List.filled(count, Desk {}), seed)
  room.expect_finished(count, eventually)
  expect room.moved.is_empty()
}

test "behind any such delay, a weak laptop gets nobody else moved" (
  access_point: AccessPoint,
  count: Few,
  weak: Tenths,
  seed: u64,
) {
  set_time_limit(120s)
  choice = off_and_on()
  odd = Desk { loss: 0.3 + F64(weak) / 100.0 }
  var room = access_point.lesson(choice, List.filled(count, Desk {}) + [odd], seed)
  room.expect_finished(count + 1, eventually)
  expect room.moved.all(laptop => laptop == count)
}

type Trouble = late | switched_off | cant_save

test "behind any such delay, only the laptop in trouble is moved, and it waits for the class" (
  access_point: AccessPoint,
  count: Few,
  trouble: Trouble,
  seed: u64,
) {
  set_time_limit(120s)
  choice = off_and_on()
  odd = match trouble {
    :late => Desk { opens_at: 15s }  // It has missed some blocks, whatever the delay.
    :switched_off => Desk { closed: (8s, 24h) }
    :cant_save => Desk { broken: (0s, 24h) }
  }

  var room = access_point.lesson(choice, List.filled(count, Desk {}) + [odd], seed)
  for laptop in 0..count {
    while room.standing(laptop) != :finished {
      expect room.standing(count) != :catching_up and room.now < 5m
      room.run_until(room.now + 1ms)
    }
  }

  room.expect_finished(count, eventually)
  room.run_until(room.now + 30s)
  expect room.moved.keys() == [count]
  if trouble is :late { room.expect_finished(count + 1, eventually) }
}

type Crowd = Int where 1 <= it <= 30

// However fast their blocks are sent, and whichever of them the queue drops.
test "behind any such delay, broken laptops don't crowd out a latecomer's blocks" (
  access_point: AccessPoint,
  broken: Crowd,
  opens: Tenths,
  seed: u64,
) {
  set_time_limit(120s)
  choice = off_and_on()
  opens_at = 15s + opens * 5s
  class = [Desk { opens_at }] + List.filled(broken, Desk { broken: (0s, 24h) })
  var room = access_point.lesson(choice, class, seed)
  room.run_until_listed(0, limit: opens_at + 15m)
}

type Milliseconds = Int where 5 <= it <= 40
type Percent = Int where 25 <= it <= 70
type Weakness = slow(Milliseconds) | lossy(Percent)
type Handful = Int where 1 <= it <= 3

// Each time that they're let in, they spoil four rounds, which can take five seconds each here.
test "behind any such delay, broken laptops at most treble a weak one's time, and add a minute" (
  access_point: AccessPoint,
  weakness: Weakness,
  broken: Handful,
  seed: u64,
) {
  set_time_limit(120s)
  choice = off_and_on()
  weak = match weakness {
    :slow(gap) => Desk { gap: gap * 1ms }
    :lossy(loss) => Desk { loss: F64(loss) / 100.0 }
  }

  var without = access_point.lesson(choice, [weak, Desk {}], seed)
  without.run_until_listed(0, limit: 30m)

  class = [weak, Desk {}] + List.filled(broken, Desk { broken: (0s, 24h) })
  var room = access_point.lesson(choice, class, seed)
  room.run_until_listed(0, limit: without.now * 3 + 1m)
}
