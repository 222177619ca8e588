// Whole lessons with combined repairs, and the default settings. tables.tests has those in which
// every laptop can rebuild, and comes in time.

import ../pace { default_pacing }
import ./room { Air, Desk, Room }
import ./school { classroom }

const tenth_lost = Desk { loss: 0.1 }

test "laptops that can't rebuild get the file, even if that's all of them" {
  set_time_limit(240s)
  off = Desk { ..tenth_lost, opts_out: true }
  unreadable = Desk { ..tenth_lost, reads_fail: true }
  var room = match each(0..3) {
    0 => classroom(50, :on, tenth_lost, [off, off, off, unreadable, unreadable])
    1 => classroom(50, :on, off)
    else => classroom(50, :on, unreadable)
  }

  room.expect_finished(40, limit: 170s)
}

test "laptops that have it on work with a teacher who has it off" {
  set_time_limit(240s)
  var room = classroom(50, :laptops_only, tenth_lost)
  room.expect_finished(40, limit: 170s)
}

test "a catch-up round for latecomers combines their repairs" {
  set_time_limit(120s)
  var room = classroom(5, :on, Desk { ..tenth_lost, opens_at: 3s })
  room.expect_finished(40, limit: 1m)
  expect room.moved.size == 40 and room.combined_sent > 300
}

type Ability = rebuilds | opts_out | reads_fail

fn Desk.having(self, ability: Ability) -> Desk {
  Desk { ..self, opts_out: ability is :opts_out, reads_fail: ability is :reads_fail }
}

// It keeps quiet, since its neighbors ask for both, and when it's called on it answers too late.
test "a late laptop gets two blocks that broken ones keep asking for, one each" {
  set_time_limit(120s)
  late = Desk { broken: (0s, 20s), bad_blocks: [3, 4], lag: each(300ms, 8s) }
  class = [late.having(each(Ability.all))] + List.filled_by(each(20, 39, 100), at => Desk {
    broken: (0s, 24h),
    bad_blocks: [u32(3 + at % 2)],
  })

  var room = Room.new(20_000, class, Air {}, default_pacing(), choice: :on)
  room.run_until_listed(0, limit: 1m)
}

type Percent = Int where 0 <= it <= 50
type Tenths = Int where 0 <= it <= 80
type SmallBlock = u32 where it < 6

// It can't save its bad blocks at first, and if it isn't sound, it never can.
data Habits {
  ability: Ability,
  loss: Percent,
  opens: Tenths,
  lag: Tenths?,
  bad_blocks: List<SmallBlock>,
  is_sound: Bool,
}

test "whoever can't rebuild, answers late or can't save some blocks, each sound laptop finishes" (
  first: Habits,
  others: List<Habits>,
  seed: u64,
) {
  set_time_limit(120s)
  class = ([Habits { ..first, is_sound: true }] + others).first_items(8)
  desks = class.map(
    habits => Desk {
      loss: F64(habits.loss) / 100.0,
      opens_at: habits.opens * 50ms,
      lag: (habits.lag else 0) * 100ms,
      broken: (0s, if habits.is_sound { 6s } else { 24h }),
      bad_blocks: habits.bad_blocks.map(block => u32(block)),
    }.having(habits.ability)
  )

  var room = Room.new(40_100, desks, Air { mishap: 0.02 }, default_pacing(), seed, :on)
  for laptop, habits in class {
    if habits.is_sound { room.run_until_listed(laptop, limit: 30m) }
  }
}
