// Lessons with the default settings, in which a laptop's reports are steadily late while another
// keeps asking for blocks and gains none.

import ../pace { Pacing, default_pacing }
import ./room { Air, Desk, Room, off_and_on }
import ./school { classroom, usual }

const broken = Desk { broken: (0s, 24h) }
const deaf = Desk { hears_blocks: false }
const late = Desk { opens_at: 60s, lag: 300ms }

test "a latecomer that answers late gets the file, though another asks and never gains a block" {
  set_time_limit(120s)
  choice = off_and_on()
  var room = classroom(5, choice, Desk {}, [each(broken, deaf), late])
  room.run_until_finished(38, limit: 16s)
  room.run_until_finished(39, limit: 360s)
  expect room.standing(39) == :finished and room.has_whole_file(39)
  expect room.standing(38) is some(:waiting | :catching_up)
}

test "so does one that's there from the start, and answers seconds late" {
  set_time_limit(120s)
  choice = off_and_on()
  (lag, limit) = each((3s, 300s), (8s, 600s))
  var room =
    classroom(5, choice, usual, [Desk { ..broken, loss: usual.loss }, Desk { ..usual, lag }])
  room.run_until_finished(38, limit: 21s)
  room.run_until_finished(39, limit)
  expect room.standing(39) == :finished and room.has_whole_file(39)
}

test "the laptop that gained nothing finishes once its disk is mended" {
  set_time_limit(120s)
  choice = off_and_on()
  var room = classroom(5, choice, Desk {}, [Desk { broken: (0s, 400s) }, late])
  room.run_until_finished(39, limit: 360s)
  room.run_until_finished(40, limit: 600s)
  expect room.has_whole_file(38) and room.has_whole_file(39)
}

test "pupils who are merely absent don't slow a latecomer's catch-up" {
  set_time_limit(120s)
  choice = off_and_on()
  absent = List.filled(10, Desk { opens_at: 24h })
  var room = classroom(50, choice, usual, [Desk { ..usual, opens_at: 120s }] + absent)
  room.run_until_finished(30, limit: 120s + 62500ms * 11 / 10)
  expect room.has_whole_file(29)
}

type Tenths = Int where 0 <= it <= 80
type Percent = Int where 0 <= it <= 30
type Few = Int where 0 <= it <= 3
type Fault = full_disk(Tenths) | deaf

// When a laptop is switched on, how late its reports are, and how much it loses.
data Habits { opens: Tenths, lag: Tenths, loss: Percent }

fn Habits.desk(self) -> Desk {
  Desk { opens_at: @opens * 200ms, lag: @lag * 100ms, loss: F64(@loss) / 100.0 }
}

fn faulty_desk(habits: Habits, fault: Fault) -> Desk {
  match fault {
    :full_disk(tenths) => Desk { ..habits.desk(), broken: (tenths * 25ms, 24h) }
    :deaf => Desk { ..habits.desk(), hears_blocks: false }
  }
}

// A sound laptop may come in time or not, and may pick up none, some or all of the file unheard.
test "whoever gains nothing, each sound laptop that's up to 8 s late is listed as finished" (
  first: Habits,
  others: List<Habits>,
  first_faulty: (Habits, Fault),
  others_faulty: List<(Habits, Fault)>,
  absent: Few,
  seed: u64,
) {
  set_time_limit(120s)
  choice = off_and_on()
  sound = ([first] + others).first_items(3).map(habits => habits.desk())
  faulty = ([first_faulty] + others_faulty).first_items(4)
    .map(((habits, fault)) => faulty_desk(habits, fault))
  class = sound + faulty + List.filled(absent, Desk { opens_at: 24h })

  var room = Room.new(500_000, class, Air {}, default_pacing(), seed, choice: choice)
  for laptop in 0..sound.size { room.run_until_listed(laptop, limit: 30m) }
}

test "a late laptop is heard whether it has all of the file, none of it, or has lost it" {
  set_time_limit(120s)
  choice = off_and_on()
  lag = each(300ms, 1700ms, 8s)
  odd = each(Desk { lag }, Desk { lag, opens_at: 20s }, Desk { lag, wiped_at: 90s })
  class = [Desk {}, odd] + List.filled(each(1, 7), broken)
  var room = Room.new(500_000, class, Air {}, default_pacing(), choice: choice)
  if odd.wiped_at is some(time) {
    room.run_until_listed(1, limit: time)
    room.run_until(time)
    room.run_until_news_of_wipes(limit: 5m)
  }

  room.run_until_listed(1, limit: 5m)
}

test "the class doesn't wait for a late laptop, even in a round in which it gains nothing" (
  habits: Habits,
  others: Few,
  seed: u64,
) {
  set_time_limit(120s)
  choice = off_and_on()

  // They save nothing for a while, which is one setback at most, and no reason to wait for anyone.
  class = List.filled(others + 3, Desk { broken: (0s, 1500ms) })
  pacing = Pacing { ..default_pacing(), fastest: 250_000 }
  var alone = Room.new(2_000_000, class, Air {}, pacing, seed, choice: choice)
  alone.run_until_finished(class.size)

  odd = Desk { ..habits.desk(), lag: max(habits.lag * 100ms, 300ms) }
  var room = Room.new(2_000_000, class + [odd], Air {}, pacing, seed, choice: choice)
  for laptop in 0..class.size { room.run_until_listed(laptop, limit: alone.now + 200ms) }
}

test "a late laptop that gains nothing doesn't keep the latecomers waiting for good" {
  choice = off_and_on()

  // The polls that call on those who have left wait for the broken laptop, and the others don't.
  class = [Desk { ..broken, lag: 400ms }]
    + List.filled(3, Desk { opens_at: 1s })
    + List.filled(3, Desk { opens_at: 1s, closed: (1500ms, 24h) })

  var room = Room.new(2_000_000, class, Air {}, default_pacing(), choice: choice)
  for laptop in 1..=3 { room.run_until_listed(laptop, limit: 1m) }
}
