// The lessons in README.md's two tables.

import ./room { Air, Desk, off_and_on }
import ./school { classroom, slow, usual }

// Each pair is the seconds for 39 laptops and for all 40, first without combining and then with it.
test "no lesson in the tables takes a tenth longer than its target time" {
  set_time_limit(240s)
  (megabytes, air, others, last, plain, combined) = each(
    (50, Air {}, Desk {}, Desk {}, (66, 66), (66, 66)),
    (50, Air {}, usual, usual, (97, 97), (68, 68)),
    (50, Air {}, usual, Desk { loss: 0.6 }, (98, 192), (71, 186)),
    (50, Air {}, Desk { loss: 0.1 }, Desk { loss: 0.1 }, (154, 154), (83, 83)),
    (50, Air {}, Desk { loss: 0.3 }, Desk { loss: 0.3 }, (260, 260), (123, 123)),
    (10, slow, Desk {}, Desk {}, (90, 90), (90, 90)),
    (10, slow, usual, usual, (141, 141), (95, 95)),
    (10, slow, usual, Desk { loss: 0.5 }, (145, 204), (101, 186)),
    (10, slow, usual, Desk { ..usual, gap: 30ms }, (145, 242), (103, 226)),
    (10, slow, Desk { loss: 0.1 }, Desk { loss: 0.1 }, (210, 210), (107, 107)),
  )

  choice = off_and_on()
  (most, all) = if choice is :on { combined } else { plain }
  var room = classroom(megabytes, choice, others, [last], air)
  room.run_until_finished(39, limit: most * 1100ms)
  room.run_until_finished(40, limit: all * 1100ms)
}
