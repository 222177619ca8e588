// A laptop's side. It picks out the blocks that the laptop lacks, and decides when to speak.

import bitset { BitSet }
import random
import ./gaps { Gaps }
import ./lesson { Extent, Lesson }
import ./repair { are_whole, can_combine, extents_of, mix, xor_at }
import ./wire { Block, Call, Laptop, Message, Poll, Repair, Report, Tally, report_span }

// Bytes to write at an offset in the file. They point into the packet that brought them.
pub data Piece { block: u32, offset: Size, bytes: [u8] }

// The same for a block that was rebuilt, whose bytes you have to free.
pub data Rebuilt { block: u32, offset: Size, bytes: List<u8> }

pub type ReceiverStep =
  | send(List<u8>)  // Broadcast this packet.
  | wait(Duration)  // Ask again after this long, or when a packet arrives.
  | listen          // There's nothing to do until a packet arrives.
  | finished        // Every block is saved, and the teacher knows it.
  | not_in_class    // The teacher's class has no laptop with this number.

// This laptop's chance to reply to a poll.
type Turn { round: u64, call: Call, ask_limit: u16, due: Duration }

// The last poll that it acted on. Until `until`, another of that round is taken for the same one.
data LastPoll { round: u64, until: Duration }

type State = listening | replying(Turn) | finished | not_in_class

pub type Receiver {
  pub readonly lesson: Lesson,
  laptop: Laptop,
  gaps: Gaps,
  rng: random.Rng,
  is_combining: Bool = false,
  owes_rebuild: Bool = false,  // It hasn't rebuilt a block since it last had the chance.
  state: State = :listening,
  tally: Tally = Tally {},
  last_poll: LastPoll? = none,
  overheard: BitSet = BitSet.new(),  // What the neighbors have asked for since the last poll.
}
  claim @gaps.is_saved.size == @lesson.block_count()

  // **Confirmed.** It never takes itself to be finished while it lacks a block.
  claim @state is not :finished or @gaps.count == 0

pub spec fn Receiver.lacks(self, block: u32) -> Bool { @gaps.has(block) }

// Starts with no blocks. It takes about a byte of memory for each one in the lesson.
export fn Receiver.new(lesson: Lesson, laptop: Laptop) -> Receiver {
  claim result.lesson == lesson and result.laptop == laptop
  claim not result.gaps.is_saved.has(true) and result.state is :listening
  claim not result.is_combining

  rng = random.stream(lesson.id, laptop)
  Receiver { lesson, laptop, gaps: Gaps.new(lesson.block_count()), rng }
}

// The same, for a program that rebuilds blocks from combined repairs, by `to_read` and `rebuild`.
export fn Receiver.new_combining(lesson: Lesson, laptop: Laptop) -> Receiver {
  claim identical(result, Receiver { ..Receiver.new(lesson, laptop), is_combining: true })

  Receiver { ..Receiver.new(lesson, laptop), is_combining: true }
}

// Takes any packet that arrives. If that brings a block that the laptop lacks, write the piece to
// the file, and then call `mark_saved`. `now` is the time on a clock that never goes back.
export fn Receiver.hear(edit self, packet: [u8], now: Duration) -> Piece? {
  claim never panics

  // **Confirmed.** Only the C program can say that a block is saved.
  claim @gaps.is_saved == old @gaps.is_saved and @lesson == old @lesson and @laptop == old @laptop

  // **Intact.** A damaged packet, or one from another lesson, changes nothing.
  claim wire.decode(packet)?.lesson_id == @lesson.id or identical(self, old self)

  // **Intact.** Nor does a combined repair that names a block outside the lesson, or one twice.
  claim if wire.decode(packet)?.body is some(:repair(repair)) {
    can_combine(repair.numbers, @lesson) or identical(self, old self)
  }

  // **Confirmed.** It finishes only on a poll for this lesson that lists it as finished.
  claim if @state is :finished and old @state is not :finished {
    wire.decode(packet) is some(message)
      and message.lesson_id == @lesson.id
      and message.body is :poll(poll)
      and poll.calls.get(@laptop) == :finished
  }

  // **Intact.** A piece is a whole, missing block of this lesson, and goes where that belongs.
  claim if result is some(piece) {
    wire.decode(packet) is some(message)
      and message.lesson_id == @lesson.id
      and message.body is :block(block)
      and piece.block == block.number
      and piece.bytes == block.bytes
      and @gaps.has(piece.block)
      and @lesson.extent(piece.block) is some(extent)
      and piece.offset == extent.offset
      and piece.bytes.size == extent.size
  }

  // Every such block is offered, whatever the laptop's standing.
  claim if wire.decode(packet) is some(message)
      and message.lesson_id == @lesson.id
      and message.body is :block(block)
      and @lesson.extent(block.number)?.size == block.bytes.size {
    (result is not none) == @gaps.has(block.number)
  }

  // Every sound block or combined repair is counted as heard, even if it's of no use.
  claim if wire.decode(packet) is some(message)
      and message.lesson_id == @lesson.id
      and ((message.body is :block(block)
          and @lesson.extent(block.number)?.size == block.bytes.size)
        or (message.body is :repair(repair) and can_combine(repair.numbers, @lesson))) {
    spec so_far = if old @tally.round == message.round { Int(old @tally.blocks) } else { 0 }
    @tally.round == message.round
      and (@tally.blocks == so_far + 1 or @tally.blocks == so_far >= @lesson.block_count())
  } else {
    @tally == old @tally
  }

  // **Usable.** From a repair that it could use, until it rebuilds a block, it asks for plain ones.
  claim @is_combining == old @is_combining
  claim @owes_rebuild == (old @owes_rebuild or (old self).mendable(packet) is not none)

  // **Quiet.** A poll always gives it a turn, within three quarters of the reply time, unless it
  // has just acted on the same one. Nothing else takes a turn away.
  claim if wire.decode(packet) is some(message)
      and message.lesson_id == @lesson.id
      and message.body is :poll(poll)
      and poll.file_size == @lesson.size
      and not (old @last_poll is some(last) and last.round == message.round and now < last.until) {
    spec reply_time = Duration.from_ms(poll.reply_ms)
    @last_poll == LastPoll { round: message.round, until: now + reply_time / 2 }
      and (every block: Int { not @overheard.has(block) })
      and match @state {
        :replying(turn) => turn.round == message.round
          and poll.calls.get(@laptop) == turn.call
          and turn.ask_limit == poll.ask_limit
          and turn.due <= now + reply_time * 3 / 4
        :finished => poll.calls.get(@laptop) == :finished
        :not_in_class => @laptop >= poll.calls.size
        :listening => false
      }
  } else {
    @state == old @state and @last_poll == old @last_poll
  }

  // **Quiet.** Only a neighbor's request, in the round that it's replying to, can keep it quiet
  // about a block.
  claim every block: u32 {
    if @overheard.has(block) and not (old @overheard).has(block) {
      wire.decode(packet) is some(message)
        and message.lesson_id == @lesson.id
        and message.body is :report(report)
        and report.laptop != @laptop
        and report.wanted.has(block)
        and @state is :replying(turn)
        and turn.round == message.round
    }
  }

  message = try wire.decode(packet)
  if message.lesson_id != @lesson.id { return none }

  match message.body {
    :block(block) => return @hear_block(message.round, block)
    :repair(repair) => @hear_repair(message.round, repair)
    :poll(poll) => @hear_poll(message.round, poll, now)
    :report(report) => @overhear(message.round, report)
  }

  none
}

fn Receiver.hear_block(edit self, round: u64, block: Block) -> Piece? {
  extent = try @lesson.extent(block.number)
  if block.bytes.size != extent.size { return none }

  @count_heard(round)
  if not @gaps.has(block.number) { return none }
  Piece { block: block.number, offset: extent.offset, bytes: block.bytes }
}

fn Receiver.hear_repair(edit self, round: u64, repair: Repair) {
  if not can_combine(repair.numbers, @lesson) { return }
  @count_heard(round)

  // Only `rebuild` undoes this, so a program needn't tell the library that a read has failed.
  if @only_gap(repair) is not none { @owes_rebuild = true }
}

fn Receiver.count_heard(edit self, round: u64) {
  if @tally.round != round { @tally = Tally { round } }

  // A round can't have more blocks than the lesson, so any more are copies.
  if @tally.blocks < @lesson.block_count() { @tally.blocks += 1 }
}

// The last poll to arrive wins, whatever its round, since a teacher who restarts counts from 1
// again.
fn Receiver.hear_poll(edit self, round: u64, poll: Poll, now: Duration) {
  if poll.file_size != @lesson.size { return }

  // A poll's repeats come out of a long queue together, and answering each would crowd the air.
  if @last_poll is some(last) and round == last.round and now < last.until { return }
  @last_poll = LastPoll { round, until: now + Duration.from_ms(poll.reply_ms) / 2 }

  @overheard.clear()
  @state = match poll.calls.get(@laptop) {
    none => :not_in_class
    some(:finished) if @gaps.count == 0 => :finished
    some(call) => {
      due = now + reply_delay(call, poll.reply_ms, edit @rng)
      :replying(Turn { round, call, ask_limit: poll.ask_limit, due })
    }
  }
}

// Those who are called on go first. The rest spread out at random, so that each can hear the ones
// before it, and leave the last quarter of the time for their packets to arrive.
fn reply_delay(call: Call, reply_ms: u16, edit rng: random.Rng) -> Duration {
  if call is :answer { return 0s }
  eighth = Int(reply_ms) * 125
  rng.between(eighth, 6 * eighth) * 1us
}

fn Receiver.overhear(edit self, round: u64, report: Report) {
  :replying(turn) = @state else return
  if round != turn.round or turn.call is not :ask_if_needed { return }

  // Its own request may come back after the poll's repeat, and the teacher may have missed it.
  if report.laptop == @laptop { return }

  for block in report.wanted {
    if @gaps.has(block) { @overheard.add(block) }
  }
}

// Call this after `hear`. If the packet is a combined repair from which the laptop can rebuild a
// block, returns the saved blocks to read back for `rebuild`. Otherwise the list is empty.
export fn Receiver.to_read(self, packet: [u8]) -> List<Extent> {
  claim never panics

  // **Rebuilt.** They're the repair's other blocks, and each is marked as saved.
  claim if @mendable(packet) is some((repair, gap)) {
    result.map(extent => extent.block) == repair.numbers.filter(number => number != gap)
  } else {
    result.is_empty()
  }

  claim every extent in result {
    @lesson.extent(extent.block) == extent and @gaps.is_saved[extent.block]
  }

  (repair, gap) = @mendable(packet) else return []
  extents_of(repair.numbers.filter(number => number != gap), @lesson)
}

// Takes the same packet, and the blocks that `to_read` listed, in that order. Write the result to
// the file, and then call `mark_saved`. Returns none if any block is left out or has the wrong
// length. After that, or if you skip this call because a read failed, the laptop asks for plain
// blocks.
export fn Receiver.rebuild(edit self, packet: [u8], saved: [Block]) -> Rebuilt? {
  claim never panics

  // **Confirmed.** The block counts only once the C program says that it's saved.
  claim identical(self, Receiver { ..old self, owes_rebuild: @owes_rebuild })
  claim @owes_rebuild == (old @owes_rebuild and result is none)

  // **Rebuilt.** It gives a block exactly when it has whole reads of all the others.
  claim (result is not none)
    == ((old self).mendable(packet) is some((repair, gap))
      and saved.map(block => block.number) == repair.numbers.filter(number => number != gap)
      and every block in saved { @lesson.extent(block.number)?.size == block.bytes.size })

  // **Rebuilt. Intact.** That's the missing block, with its true length and place.
  claim if result is some(rebuilt) {
    (old self).mendable(packet) is some((repair, gap))
      and rebuilt.block == gap
      and @lesson.extent(gap)
        == Extent { block: gap, offset: rebuilt.offset, size: rebuilt.bytes.size }
      and every at, byte in rebuilt.bytes { byte == repair.bytes[at] ^ xor_at(saved, at) }
  }

  (repair, gap) = try @mendable(packet)
  if saved.map(block => block.number) != repair.numbers.filter(number => number != gap) {
    return none
  }

  if not are_whole(saved, @lesson) { return none }

  extent = @lesson.extent(gap) else panic("a gap is in the lesson")
  var bytes = copy repair.bytes[..extent.size]
  mix(edit bytes, saved)
  @owes_rebuild = false
  Rebuilt { block: gap, offset: extent.offset, bytes }
}

// Returns the combined repair in a packet, and the block that it can give this laptop.
fn Receiver.mendable(self, packet: [u8]) -> (Repair, u32)? {
  claim (result is not none)
    == (@is_combining
      and wire.decode(packet) is some(message)
      and message.lesson_id == @lesson.id
      and message.body is :repair(repair)
      and can_combine(repair.numbers, @lesson)
      and repair.numbers.count(number => @gaps.has(number)) == 1)

  claim if result is some((repair, gap)) {
    wire.decode(packet)?.body == some(:repair(repair))
      and repair.numbers.has(gap)
      and every number in repair.numbers { @gaps.has(number) == (number == gap) }
  }

  message = try wire.decode(packet)
  :repair(repair) = message.body else return none
  if message.lesson_id != @lesson.id or not can_combine(repair.numbers, @lesson) { return none }
  (repair, try @only_gap(repair))
}

// Returns none unless the laptop has combining on, and has saved all of the blocks but one.
fn Receiver.only_gap(self, repair: Repair) -> u32? {
  if not @is_combining { return none }
  [gap] = repair.numbers.filter(number => @gaps.has(number)) else return none
  gap
}

// Records that a block is safely in the file. Until then, the laptop goes on asking for it. A
// program that resumes a download can call this for each block that it already has. Returns false,
// and does nothing, if the block isn't a missing one.
export fn Receiver.mark_saved(edit self, block: u32) -> ignorable Bool {
  claim result == (old @gaps).has(block)
  claim identical(self, Receiver { ..old self, gaps: @gaps })
  claim every other: Int {
    @gaps.has(other) == ((old @gaps).has(other) and other != block)
  }

  is_new = @gaps.has(block)
  @gaps.fill(block)
  is_new
}

// Returns how many blocks are yet to be saved.
export fn Receiver.missing(self) -> u32 {
  claim result == @gaps.is_saved.count(is_saved => not is_saved)

  @gaps.count
}

// Says what to do now. Call it after each packet, and when a wait is over.
export fn Receiver.next(edit self, now: Duration) -> ReceiverStep {
  // **Confirmed.** Only the C program can say that a block is saved.
  claim identical(self, Receiver { ..old self, state: @state })

  // **Quiet.** Asking too early doesn't cost it its turn, and a turn is used just once.
  claim if old @state is :replying(turn) {
    if now < turn.due {
      result == :wait(turn.due - now) and @state == old @state
    } else {
      @state is :listening
    }
  } else {
    @state == old @state
  }

  // **Confirmed.** It says that the laptop is finished only when no block is missing.
  claim (result is :finished) == (old @state is :finished)
  claim if result is :finished { not @gaps.is_saved.has(false) }

  // **Confirmed.** The teacher reads from its packet how many blocks aren't saved.
  claim if result is :send(packet) {
    wire.decode(packet) is some(message)
      and message.lesson_id == @lesson.id
      and message.body is :report(report)
      and report.laptop == @laptop
      and report.missing == @gaps.is_saved.count(is_saved => not is_saved)
  }

  // **Kept.** It asks only for blocks that it lacks.
  claim if result is :send(packet) and wire.decode(packet)?.body is some(:report(report)) {
    every block: u32 {
      if report.wanted.has(block) { @gaps.has(block) }
    }
  }

  // When its turn comes, it sends exactly its reply, if it has one, and otherwise it sends nothing.
  claim if old @state is :replying(turn)
      and now >= turn.due
      and (old self).reply(turn) is some(report) {
    result is :send(packet)
      and packet
        == wire.encode(Message { lesson_id: @lesson.id, round: turn.round, body: :report(report) })
  } else {
    result is not :send(_)
  }

  match @state {
    :listening => :listen
    :finished => :finished
    :not_in_class => :not_in_class
    :replying(turn) if now < turn.due => :wait(turn.due - now)
    :replying(turn) => {
      @state = :listening
      report = @reply(turn) else return :listen
      :send(wire.encode(Message {
        lesson_id: @lesson.id,
        round: turn.round,
        body: :report(report),
      }))
    }
  }
}

// Returns none if the laptop should stay quiet.
fn Receiver.reply(self, turn: Turn) -> Report? {
  // **Confirmed.** A report confirms every block exactly when they're all saved.
  claim if result is some(report) {
    report.laptop == @laptop and (report.missing == 0) == not @gaps.is_saved.has(false)
  }

  claim if result is some(report) and turn.call is :ask_if_needed | :answer {
    spec left_out = if @can_rebuild() { BitSet.new() } else { @overheard }
    report.wanted == @gaps.to_ask_for(turn.ask_limit, left_out, report_span(@can_rebuild()))
  }

  // **Usable.** One that can rebuild passes over no gap, so the teacher knows what it has.
  claim if result is some(report) and report.can_rebuild {
    every block: u32 {
      if @gaps.has(block) and report.covers(block) { report.wanted.has(block) }
    }
  }

  // **Usable.** It invites combined repairs only with the choice on, and while its reads work.
  claim if result is some(report) { report.can_rebuild == (@is_combining and not @owes_rebuild) }

  // **Quiet.** It's silent only while it waits for catch-up, or if it has nothing new to ask for.
  claim (result is none)
    == (@gaps.count > 0
      and (turn.call is :wait
        or (turn.call is :ask_if_needed
          and @gaps.to_ask_for(turn.ask_limit, @overheard, report_span(@can_rebuild()))
            .is_empty())))

  span = report_span(@can_rebuild())

  // A laptop that's wrongly listed as finished has lost its file, and has to say so.
  has_news = match turn.call {
    :join | :answer | :finished => true
    :wait => @gaps.count == 0
    :ask_if_needed =>
      @gaps.count == 0 or not @gaps.to_ask_for(turn.ask_limit, @overheard, span).is_empty()
  }

  if not has_news { return none }

  wanted: List<u32> = match turn.call {
    :join | :wait | :finished => []
    // It names its neighbors' gaps too, or the teacher might combine two of its own.
    :ask_if_needed | :answer if @can_rebuild() =>
      @gaps.to_ask_for(turn.ask_limit, BitSet.new(), span)
    :ask_if_needed | :answer => @gaps.to_ask_for(turn.ask_limit, @overheard, span)
  }

  Report {
    laptop: @laptop,
    missing: @gaps.count,
    tally: @tally,
    wanted,
    can_rebuild: @can_rebuild(),
  }
}

fn Receiver.can_rebuild(self) -> Bool { @is_combining and not @owes_rebuild }
