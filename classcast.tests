import ./wire { Block, Message, Poll, Repair, Report, Tally }

test "a poll announces the lesson, and a block doesn't" {
  poll = Poll { file_size: 5000, reply_ms: 200, ask_limit: 128, calls: [:join] }
  expect read_announcement(wire.encode(Message { lesson_id: 7, round: 1, body: :poll(poll) }))
    == Lesson { id: 7, size: 5000 }

  block = Block { number: 0, bytes: "hello" }
  expect read_announcement(wire.encode(Message { lesson_id: 7, round: 1, body: :block(block) }))
    is none
}

test "only a lesson's own polls, blocks and repairs show that its teacher is there" {
  poll = Poll { file_size: 5000, reply_ms: 200, ask_limit: 128, calls: [:join] }
  report = Report { laptop: 0, missing: 4, tally: Tally {}, wanted: [0] }
  bytes = List.filled(1400, u8(9))
  (body, is_teachers) = each(
    (wire.Body.poll(poll), true),
    (wire.Body.poll(Poll { ..poll, file_size: 5001 }), false),
    (wire.Body.block(Block { number: 0, bytes: "hello" }), true),
    (wire.Body.repair(Repair { numbers: [0, 3], bytes }), true),
    (wire.Body.repair(Repair { numbers: [0, 4], bytes }), false),
    (wire.Body.report(report), false),
  )

  packet = wire.encode(Message { lesson_id: 7, round: 1, body })
  expect is_from_teacher(packet, Lesson { id: 7, size: 5000 }) == is_teachers
  expect not is_from_teacher(packet, Lesson { id: 8, size: 5000 })
  expect not is_from_teacher(packet[1..], Lesson { id: 7, size: 5000 })
}
