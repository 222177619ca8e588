// Lessons with the default settings, in which most of the class comes late.

import ../pace { default_pacing }
import ./room { Air, Desk, Room }

const usual = Desk { loss: 0.02 }

// Those who are `on_time` come first in the class of forty.
fn classroom(on_time: [Desk]) -> Room {
  class = on_time + List.filled(40 - on_time.size, Desk { ..usual, opens_at: 15s })
  seed = u64(each(1..=10))
  Room.new(50_000_000, class, Air {}, default_pacing(), seed, :on, time_to_join: 2s)
}

test "slow laptops that alone came in time don't hold up the rest" {
  set_time_limit(240s)
  (count, gap, limit) = each((1, 10ms, 470s), (1, 20ms, 900s), (2, 10ms, 470s))
  var room = classroom(List.filled(count, Desk { ..usual, gap }))
  for laptop in count..40 { room.run_until_listed(laptop, limit: 120s) }
  for laptop in 0..count { room.run_until_listed(laptop, limit) }
}

test "a healthy laptop that alone came in time isn't slowed by the rest" {
  set_time_limit(240s)
  var room = classroom([usual])
  room.run_until_listed(0, limit: 77s)
  expect not room.moved.has(0)
  for laptop in 1..40 { room.run_until_listed(laptop, limit: 90s) }
}
