import ./wire { Block, Message, Poll }

test "a poll announces the lesson, and a block doesn't" {
  poll = Poll { file_size: 5000, reply_ms: 200, ask_limit: 128, calls: [:join] }
  expect read_announcement(wire.encode(Message { lesson_id: 7, round: 1, body: :poll(poll) }))
    == Lesson { id: 7, size: 5000 }

  block = Block { number: 0, bytes: "hello" }
  expect read_announcement(wire.encode(Message { lesson_id: 7, round: 1, body: :block(block) }))
    is none
}
