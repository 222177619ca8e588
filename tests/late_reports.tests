// Lessons with the default settings, in which a laptop's reports are steadily late while another
// keeps asking for blocks and gains none.

import ../pace { default_pacing }
import ./room { Air, Desk, Room }

const broken = Desk { broken: (0s, 24h) }
const deaf = Desk { hears_blocks: false }
const late = Desk { opens_at: 60s, lag: 300ms }

// The two `odd` laptops are numbers 38 and 39.
fn classroom(odd: [Desk; 2], loss: F64 = 0.0) -> Room {
  class = List.filled(38, Desk { loss }) + odd.map(desk => Desk { ..desk, loss })
  Room.new(5_000_000, class, Air {}, default_pacing())
}

test "a latecomer that answers late gets the file, though another asks and never gains a block" {
  set_time_limit(120s)
  var room = classroom([each(broken, deaf), late])
  room.run_until_finished(38, limit: 16s)
  room.run_until_finished(39, limit: 360s)
  expect room.standing(39) == :finished and room.has_whole_file(39)
  expect room.standing(38) is some(:waiting | :catching_up)
}

test "so does one that's there from the start, and answers seconds late" {
  set_time_limit(120s)
  (lag, limit) = each((3s, 300s), (8s, 600s))
  var room = classroom([broken, Desk { lag }], loss: 0.02)
  room.run_until_finished(38, limit: 21s)
  room.run_until_finished(39, limit)
  expect room.standing(39) == :finished and room.has_whole_file(39)
}

test "the laptop that gained nothing finishes once its disk is mended" {
  set_time_limit(120s)
  var room = classroom([Desk { broken: (0s, 400s) }, late])
  room.run_until_finished(39, limit: 360s)
  room.run_until_finished(40, limit: 600s)
  expect room.has_whole_file(38) and room.has_whole_file(39)
}

test "pupils who are merely absent don't slow a latecomer's catch-up" {
  set_time_limit(120s)
  class = List.filled(29, Desk { loss: 0.02 })
    + [Desk { loss: 0.02, opens_at: 120s }]
    + List.filled(10, Desk { opens_at: 24h })

  var room = Room.new(50_000_000, class, Air {}, default_pacing())
  room.run_until_finished(30, limit: 120s + 62500ms * 11 / 10)
  expect room.has_whole_file(29)
}
