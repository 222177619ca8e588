// Lessons with the default settings, in which most of the class comes late.

import ../pace { default_pacing }
import ./room { Air, Desk, Room }
import ./school { classroom, usual }

// The first `count` laptops come in time, and the rest at 15 s. The test runs with ten seeds.
fn with_few_on_time(count: Int, on_time: Desk) -> Room {
  latecomers = List.filled(40 - count, Desk { ..usual, opens_at: 15s })
  classroom(50, :on, on_time, latecomers, seed: u64(each(1..=10)), time_to_join: 2s)
}

test "slow laptops that alone came in time don't hold up the rest" {
  set_time_limit(240s)
  (count, gap, limit) = each((1, 10ms, 470s), (1, 20ms, 900s), (2, 10ms, 470s))
  var room = with_few_on_time(count, Desk { ..usual, gap })
  for laptop in count..40 { room.run_until_listed(laptop, limit: 120s) }
  for laptop in 0..count { room.run_until_listed(laptop, limit) }
}

test "a healthy laptop that alone came in time isn't slowed by the rest" {
  set_time_limit(240s)
  var room = with_few_on_time(1, usual)
  room.run_until_listed(0, limit: 77s)
  expect not room.moved.has(0)
  for laptop in 1..40 { room.run_until_listed(laptop, limit: 90s) }
}

type Milliseconds = Int where 3 <= it <= 40
type Percent = Int where 30 <= it <= 70
type Tenths = Int where 3 <= it <= 80
type Trouble = slow(Milliseconds) | weak(Percent) | late(Tenths) | cant_save
type Few = Int where 1 <= it <= 4
type Seconds = Int where 10 <= it <= 25

fn Trouble.desk(self) -> Desk {
  match self {
    :slow(gap) => Desk { ..usual, gap: gap * 1ms }
    :weak(loss) => Desk { loss: F64(loss) / 100.0 }
    :late(lag) => Desk { ..usual, lag: lag * 100ms }
    :cant_save => Desk { ..usual, broken: (0s, 24h) }
  }
}

// There's time for the latest of reports to join.
fn small_classroom(class: [Desk], seed: u64) -> Room {
  Room.new(30_000_000, class, Air {}, default_pacing(), seed, :on, time_to_join: 9s)
}

test "whatever is wrong with the few who came in time, it costs the rest under a minute" (
  trouble: Trouble,
  count: Few,
  opens: Seconds,
  seed: u64,
) {
  set_time_limit(240s)
  on_time = List.filled(count, trouble.desk())
  latecomers = List.filled(count * 3, Desk { ..usual, opens_at: opens * 1s })
  var alone = small_classroom(latecomers, seed)
  alone.run_until_finished(latecomers.size)

  var room = small_classroom(latecomers + on_time, seed)
  for laptop in 0..latecomers.size { room.run_until_listed(laptop, limit: alone.now + 1m) }
}

type SmallLoss = Int where 0 <= it <= 2  // In percent.
type AnyLoss = Int where 0 <= it <= 70
type Kilobytes = Int where 100 <= it <= 1000

test "whoever comes late, a healthy laptop that came in time isn't moved or slowed" (
  loss: SmallLoss,
  latecomers: List<(AnyLoss, Seconds)>,
  speed: Kilobytes,
  seed: u64,
) {
  set_time_limit(240s)
  healthy = [Desk { loss: F64(loss) / 100.0 }]
  air = Air { bytes_per_second: speed * 1000, queue_size: 32 }
  var alone = Room.new(speed * 40_000, healthy, air, default_pacing(), seed, :on)
  alone.run_until_finished(1)

  class = healthy + latecomers.first_items(6)
    .map(((lost, opens)) => Desk { loss: F64(lost) / 100.0, opens_at: opens * 1s })

  var room = Room.new(speed * 40_000, class, air, default_pacing(), seed, :on)
  room.run_until_listed(0, limit: alone.now * 11 / 10)
  expect not room.moved.has(0)
}
