// Lessons with the default settings, in which interference loses every packet for part of each few
// seconds.

import ../pace { default_pacing }
import ./room { Air, Desk, Interference, Room }

test "fifty megabytes meet their times through short dropouts" {
  set_time_limit(240s)
  (interference, limit) = each(
    (Interference { period: 4s, dropout: 400ms }, 125s),
    (Interference { period: 3s, dropout: 1s }, 190s),
    (Interference { period: 3s, dropout: 1s, varies: 0.5 }, 190s),
    (Interference { period: 2s, dropout: 800ms }, 220s),
  )

  class = List.filled(40, Desk { loss: 0.02 })
  seed = u64(each(1..=10))
  var room = Room.new(50_000_000, class, Air { interference }, default_pacing(), seed, :on)
  for laptop in 0..40 { room.run_until_listed(laptop, limit) }
}
