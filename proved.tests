// The laws, run on a real Sender, which also shows that they aren't true of nothing.

import ./lesson { Lesson }
import ./pace { Pacing }
import ./wire { Laptop, Message, Report, Tally }

const hundred_blocks = Lesson { id: 7, size: 100 * 1400 }

fn report(round: u64, laptop: Laptop, missing: u32, wanted: [u32] = []) -> List<u8> {
  body: wire.Body = :report(Report { laptop, missing, tally: Tally {}, wanted })
  wire.encode(Message { lesson_id: 7, round, body })
}

// A class of three that has started with two, and has just been sent the poll of round 2.
fn started(reply_ms: u16 = 100) -> Sender {
  pacing = Pacing { slowest: 1000, first: 1_400_000, fastest: 1_400_000, reply_ms }
  var sender = Sender.new(hundred_blocks, 3, pacing, 0s)
  expect sender.next(0s) is :send_poll(_)
  for laptop in 0..2 { expect sender.hear(report(1, laptop, 100)) }
  sender.start()
  _ = wait_out_silence(edit sender, sender.due)
  expect sender.round == 2
  sender
}

test "a silent class is waited for ten seconds, whatever the reply time" {
  reply_ms = each(u16(1), 7, 200, 9999, 65_535)
  var sender = started(reply_ms)
  start = sender.due + each(0s, 1h)
  waited = wait_out_silence(edit sender, start) - start
  expect 10s <= waited <= 10s + Duration.from_ms(reply_ms) * 5 / 4 and sender.round == 3
}

test "a latecomer is let in after 32 rounds of another's catch-up" {
  var sender = started()
  expect sender.hear(report(2, 0, 0)) and sender.hear(report(2, 1, 99))
  expect sender.hear(report(2, 2, 100))

  // Laptop 1 restarts in round 31, so that round 32 lets both in, and then laptop 0 restarts too.
  while sender.round < 32 {
    _ = wait_out_silence(edit sender, sender.due)
    missing = if sender.round < 31 { u32(99) } else { 100 }
    expect sender.hear(report(sender.round, 1, missing))
  }

  expect sender.hear(report(32, 0, 100)) and sender.count(:catching_up) == 2

  var events = List<Event>()
  for round in 32..99 {
    for laptop in 1..3 { events.push(:packet(report(u64(round), laptop, 100))) }
    events.push(:next(round * 1m))
  }

  expect rounds_waited(edit sender, 0, events) == 32 and sender.count(:catching_up) == 3
}

test "a caller that asks again and again gets the limit, and no more" {
  var sender = started()
  expect sender.hear(report(2, 0, 100, List.filled_by(100, at => u32(at))))

  // The limit is a block each millisecond, and the caller is late for the first.
  events = List.filled_by(2001, at => Event.next(1s + at * 10us))
  expect blocks_sent(edit sender, 1s, 1020ms, events) == 20 + 4 + 1
}

test "a block that two laptops ask for goes out once" {
  var sender = started()
  expect sender.hear(report(2, 0, 2, [4, 9]))
  again = Event.packet(report(2, 1, 2, [2, 4]))
  events = [again] + List.filled_by(4, at => Event.next(1s + at * 1ms))
  expect times_sent(edit sender, 4, events) == 1

  expect sender.hear(report(3, 0, 1, [4]))
  expect not is_sent_twice(edit sender, 4, 2s, [:packet(report(3, 1, 1, [4])), :start, :next(3s)])
  expect sender.round == 4
}

test "a late laptop is waited for, however often another asks for what it never gains" {
  var sender = started()
  expect sender.hear(report(2, 0, 0)) and sender.hear(report(2, 1, 0))
  _ = wait_out_silence(edit sender, sender.due)

  // Laptop 0 has lost its file, and never gains a block. Laptop 2's first report comes too late.
  expect sender.hear(report(3, 0, 100))
  _ = wait_out_silence(edit sender, sender.due)
  expect sender.hear(report(4, 0, 100, [0]))
  _ = wait_out_silence(edit sender, sender.due)
  expect not sender.hear(report(4, 2, 100))
  from = wait_out_silence(edit sender, sender.due)

  var events = List<Event>()
  for tenths in 0..100 {
    events.push(:packet(report(5, 0, 100, [0])))
    events.push(:next(from + tenths * 100ms))
  }

  expect not is_passed_over(edit sender, 2, from, events) and sender.hear(report(5, 2, 100))
}

// The same with combining on, and a class of two.
fn combining() -> Sender {
  pacing = Pacing { slowest: 1000, first: 1_400_000, fastest: 1_400_000, reply_ms: 100 }
  var sender = Sender.new_combining(hundred_blocks, 2, pacing, 0s)
  expect sender.next(0s) is :send_poll(_)
  for laptop in 0..2 { expect sender.hear(report(1, laptop, 100)) }
  sender.start()
  _ = wait_out_silence(edit sender, sender.due)
  sender
}

fn rebuilder_report(laptop: Laptop, wanted: [u32]) -> List<u8> {
  request = Report { laptop, missing: u32(wanted.size), tally: Tally {}, wanted, can_rebuild: true }
  wire.encode(Message { lesson_id: 7, round: 2, body: :report(request) })
}

test "a combined block goes out once, and with no other that its laptop asked for" {
  var sender = combining()
  first = rebuilder_report(0, [2, 4])
  steps = List.filled_by(4, at => Event.next(1s + at * 1ms))
  events = [Event.packet(rebuilder_report(1, [9]))] + steps
  match each(0..4) {
    0 => expect go_together(edit sender, first, 2, 9, events)
    1 => expect not go_together(edit sender, first, 2, 4, events) and sender.round == 3
    2 => {
      expect sender.hear(rebuilder_report(1, [9]))
      expect times_sent(edit sender, 9, [Event.packet(first)] + steps) == 1
    }
    else => {
      expect sender.hear(first) and sender.hear(rebuilder_report(1, [9]))
      expect not is_sent_twice(edit sender, 9, 1s, steps) and sender.round == 3
    }
  }
}

test "any one of twelve blocks is rebuilt as it was sent" {
  gap = each(0..12)
  contents = List.filled_by(12, block => List.filled_by(1400, at => u8.wrap(at * block + 7)))
  sent = List.filled_by(12, at => Block { number: u32(at), bytes: contents[at] })
  saved = sent.filter(block => block.number != gap)
  var receiver = Receiver.new_combining(hundred_blocks, 0)
  for block in saved { receiver.mark_saved(block.number) }

  sender = combining()
  expect receiver.rebuild(sender.pack_combined(sent), saved)?.bytes == contents[gap]
  expect not is_rebuilt_wrongly(sender, sent, edit receiver, saved)
}

test "a laptop that carries on asks for the blocks on each side of one that it kept" {
  var sender = started(), receiver = Receiver.new_combining(hundred_blocks, 0)
  _ = wait_out_silence(edit sender, sender.due)
  :send_poll(poll) = sender.next(sender.due + 1h) else panic("there's nothing to send but a poll")
  heard = LaptopEvent.packet(poll, 0s)
  expect not asks_for_kept(edit receiver, 1, [heard, :next(1s)])

  _ = receiver.hear(poll, 2s)
  :send(packet) = receiver.next(3s) else panic("it has gaps")
  expect wire.decode(packet)?.body is some(:report(asked)) and asked.wanted[..2] == [0, 2]
}
