// Lessons with the default settings, in which interference loses every packet for part of each few
// seconds.

import ../pace { default_pacing }
import ./room { Air, Desk, Interference, Room, off_and_on }
import ./school { classroom, usual }

test "fifty megabytes meet their times through short dropouts" {
  set_time_limit(240s)
  (interference, limit) = each(
    (Interference { period: 4s, dropout: 400ms }, 125s),
    (Interference { period: 3s, dropout: 1s }, 190s),
    (Interference { period: 3s, dropout: 1s, varies: 0.5 }, 190s),
    (Interference { period: 2s, dropout: 800ms }, 220s),
  )

  var room = classroom(50, :on, air: Air { interference }, seed: u64(each(1..=10)))
  room.expect_finished(40, limit)
}

type Tenths = Int where 5 <= it <= 80
type Percent = Int where 5 <= it <= 45
type Variation = Int where 0 <= it <= 5  // In tenths.
type Few = Int where 1 <= it <= 4

test "whatever their rhythm, dropouts take at most half as long again as steady loss does" (
  period: Tenths,
  lost: Percent,
  variation: Variation,
  count: Few,
  seed: u64,
) {
  set_time_limit(240s)
  choice = off_and_on()
  lossy = List.filled(count, Desk { loss: 1.0 - 0.98 * F64(100 - lost) / 100.0 })
  var steady = Room.new(30_000_000, lossy, Air {}, default_pacing(), seed, choice)
  steady.run_until_finished(count)

  interference = Interference {
    period: period * 100ms,
    dropout: period * lost * 1ms,
    varies: F64(variation) / 10.0,
  }

  class = List.filled(count, usual)
  var room = Room.new(30_000_000, class, Air { interference }, default_pacing(), seed, choice)
  room.expect_finished(count, limit: steady.now * 3 / 2)
}
