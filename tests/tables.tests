// The lessons in README.md's two tables. This is the only place that gives their limits, which are
// at most about a tenth over the times there.

import ./room { Choice, Desk, off_and_on }
import ./school { classroom, slow, usual }

fn limit_for(choice: Choice, plain: Duration, combined: Duration) -> Duration {
  if choice is :on { combined } else { plain }
}

test "fifty megabytes meet their times with the same losses at each laptop" {
  set_time_limit(240s)
  choice = off_and_on()
  (loss, limit) = each(
    (0.0, limit_for(choice, plain: 70.4s, combined: 68s)),
    (0.02, limit_for(choice, plain: 106.7s, combined: 74.8s)),
    (0.1, limit_for(choice, plain: 156s, combined: 91.3s)),
    (0.3, limit_for(choice, plain: 286s, combined: 135.3s)),
  )

  var room = classroom(50, choice, Desk { loss })
  room.expect_finished(40, limit)
  expect (room.combined_sent > 0) == (choice is :on and loss > 0.0)
  if choice is :on and loss <= 0.1 { expect room.moved.is_empty() }

  // With the choice off everywhere, it takes as long as it did before there was combining.
  if choice is :off and loss == 0.1 { expect room.now > 153s }
}

test "fifty megabytes meet their times with one weak laptop" {
  set_time_limit(240s)
  choice = off_and_on()
  var room = classroom(50, choice, usual, [Desk { loss: 0.6 }])
  room.expect_finished(39, limit_for(choice, plain: 107.8s, combined: 78.1s))
  room.expect_finished(40, limit_for(choice, plain: 210.1s, combined: 204.6s))
}

test "the slow access point meets its times with the same losses at each laptop" {
  set_time_limit(120s)
  choice = off_and_on()
  (loss, limit) = each(
    (0.0, limit_for(choice, plain: 99s, combined: 99s)),
    (0.02, limit_for(choice, plain: 155.1s, combined: 104.5s)),
    (0.1, limit_for(choice, plain: 231s, combined: 117.7s)),
  )

  var room = classroom(10, choice, Desk { loss }, air: slow)
  room.expect_finished(40, limit)
  if loss == 0.0 { expect room.moved.is_empty() }
  if loss == 0.02 { expect room.moved.size <= 1 }
}

test "on the slow access point, a weak or slow laptop is moved, and hardly delays the rest" {
  set_time_limit(120s)
  choice = off_and_on()
  (odd, limit_for_39, limit_for_40) = each(
    (
      Desk { loss: 0.5 },
      limit_for(choice, plain: 159.5s, combined: 111.1s),
      limit_for(choice, plain: 224.4s, combined: 204.6s),
    ),
    (
      Desk { ..usual, gap: 30ms },
      limit_for(choice, plain: 159.5s, combined: 113.3s),
      limit_for(choice, plain: 266.2s, combined: 248.6s),
    ),
  )

  var without = classroom(10, choice, air: slow)
  without.expect_finished(40)

  var room = classroom(10, choice, usual, [odd], slow)
  room.expect_finished(39, limit_for_39)
  expect room.now <= without.now * 115 / 100
  expect room.moved.has(39) and room.moved.size <= 2
  room.expect_finished(40, limit_for_40)
}
