// Sends one lesson file to a whole classroom at once. The C programs on the teacher's machine and
// the laptops keep the sockets, the files and the clock, and the library makes the decisions.
//
// In every module, a bold name above a claim is that of the rule in NOTES.md that the claim serves.

// A panic would end the C program, and any packet at all can arrive.
must only panic explicitly

import ./lesson { Lesson }
import ./receiver
import ./repair { can_combine }
import ./sender
import ./wire

// Returns the lesson that a packet from the teacher announces, or none for any other packet. A
// laptop calls this until it gets one, and then makes its Receiver.
export fn read_announcement(packet: [u8]) -> Lesson? {
  claim never panics
  claim result
    == if wire.decode(packet) is some(message) and message.body is :poll(poll) {
      some(Lesson { id: message.lesson_id, size: poll.file_size })
    } else {
      none
    }

  message = try wire.decode(packet)
  :poll(poll) = message.body else return none
  Lesson { id: message.lesson_id, size: poll.file_size }
}

// Returns true for a poll, a block or a combined repair of this lesson, which shows that its
// teacher is still there.
export fn is_from_teacher(packet: [u8], lesson: Lesson) -> Bool {
  claim never panics
  claim result
    == (read_announcement(packet) == lesson
      or (wire.decode(packet) is some(message)
        and message.lesson_id == lesson.id
        and (message.body is :block(_)
          or (message.body is :repair(repair) and can_combine(repair.numbers, lesson)))))

  message = wire.decode(packet) else return false
  message.lesson_id == lesson.id and match message.body {
    :poll(poll) => poll.file_size == lesson.size
    :block(_) => true
    :repair(repair) => can_combine(repair.numbers, lesson)
    :report(_) => false
  }
}
