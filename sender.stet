// The teacher's side. A round is a poll, a time for replies, and then each block that was asked
// for, once and in order. Even a block's first broadcast answers a request, so one loop does the
// lesson, its repairs and the catch-up rounds. With combining on, a block may take later ones with
// it.
//
// A poll may sit in the access point's queue for seconds, or be dropped from it. Only an answer
// shows that it has reached the class, so the time for replies runs from the first one. In
// catch-up it may run from a late laptop's, as lateness.stet says.

import bitset { BitSet }
import ./batch { Batch }
import ./lateness { Lateness }
import ./lesson { Extent, Lesson, block_size }
import ./pace { Pace, Pacing, Rate }
import ./repair { are_whole, can_combine, extents_of, mix, xor_at }
import ./requests { Requests }
import ./roster { ClassSize, Roster, Standing, catch_up_polls, is_fairly_judged }
import ./wire { Block, Call, Message, Poll, Repair, Report }

pub type SenderStep =
  | send_block(Extent)  // Read these bytes, pass them to `pack_block`, and broadcast the result.
  | send_poll(List<u8>)  // Broadcast this packet.
  | wait(Duration)  // Pass on any packets that arrive, and ask again after this long.
  | send_combined(List<Extent>)  // Read each of these for `pack_combined`, and free the list.

// Whether the step sends any blocks, plain or combined.
pub spec fn SenderStep.has_blocks(self) -> Bool { self is :send_block(_) | :send_combined(_) }

pub spec fn SenderStep.carries(self, block: Int) -> Bool {
  match self {
    :send_block(extent) => extent.block == block
    :send_combined(extents) => any extent in extents { extent.block == block }
    :send_poll(_) | :wait(_) => false
  }
}

pub data Progress { standing: Standing, missing: u32 }

pub type BadBlock = no_such_block | wrong_size
pub type BadCombination = wrong_blocks | wrong_size

// A caller that wakes late may make up this much lost time, since timers are coarser than blocks.
pub const max_burst = 4ms

// After this long without a word from anyone, the laptops are taken to be off, and not delayed.
// It covers a poll and its answer that each wait four seconds in a queue.
const patience = 10s

// The last of these takes the largest request down to one block.
const max_halvings = 14

pub type Sender {
  pub readonly lesson: Lesson,
  pub readonly roster: Roster,
  pub readonly pace: Pace,
  pub readonly due: Duration,  // Nothing is sent before this time.
  pub readonly round: u64 = 0,

  // The blocks that were asked for in this round, less those that went out with an earlier one.
  pub readonly wanted: BitSet = BitSet.new(),
  pub readonly next_block: Size = 0,  // Those below this have been sent.
  pub readonly is_combining: Bool = false,
  pub readonly requests: Requests = Requests.new(),  // It's empty unless combining is on.
  batch: Batch = Batch {},
  pub readonly lateness: Lateness = Lateness.new(),

  // How many catch-up rounds have sent blocks since any laptop reported a gain.
  fruitless_rounds: Size = 0,

  // When to send the poll again, while it awaits an answer.
  pub readonly repeat_at: Duration? = none,

  // When an answer was first overdue, if no report has come since.
  pub readonly silent_since: Duration? = none,
}
  claim every block: Int {
    if @wanted.has(block) { block < @lesson.block_count() and @round > 0 }
  }

  claim if @next_block == 0 { @batch.round < @round or @round == 0 } else { @batch.round == @round }
  claim @batch.round <= @round

  // **Shared delay.** It waits for an answer before the round's first block, and never after.
  claim if @is_taking_requests() {
    @repeat_at is not none or not @needs_answer()
  } else {
    @repeat_at is none
  }

  // **Never forgotten.** Neither timer runs ahead, which would put off the end of a silence.
  claim if @repeat_at is some(time) { time <= @due + @pace.reply_time() }
  claim if @silent_since is some(time) { time <= @due }

  // **Late.** While a laptop is receiving with the class, no round waits for a late one or shrinks.
  claim every laptop: Int {
    if @lateness.late.has(laptop) or @lateness.awaited.has(laptop) {
      @roster.has_started and not @roster.has(:receiving)
    }
  }

  claim @fruitless_rounds == 0 or (@roster.has_started and not @roster.has(:receiving))

// Sums of Durations are clamped, so claims about time leave out readings beyond 10,000 years.
pub spec fn is_clock_time(time: Duration) -> Bool { -87_660_000h <= time <= 87_660_000h }

spec fn Sender.is_finished(self, laptop: Int) -> Bool { @progress(laptop)?.standing == :finished }

spec fn Sender.is_in_catch_up(self, laptop: Int) -> Bool {
  @progress(laptop)?.standing is some(:waiting | :catching_up)
}

spec fn nobody_is_forgotten(before: Sender, after: Sender) -> Bool {
  every laptop: Int {
    if before.is_in_catch_up(laptop) { after.is_in_catch_up(laptop) or after.is_finished(laptop) }
  }
}

spec fn nobody_rejoins(before: Sender, after: Sender) -> Bool {
  after.roster.has_started == before.roster.has_started
    and after.roster.members.size == before.roster.members.size
    and every laptop, member in after.roster.members {
      if before.roster.has_started and member.standing is :receiving {
        before.roster.members[laptop].standing is :receiving
      }
    }
}

// The report in a packet, if it has one, and the message around it.
spec fn report_in(packet: [u8]) -> (Message, Report)? {
  message = try wire.decode(packet)
  :report(report) = message.body else return none
  (message, report)
}

// Whose report this is, if it came too late to tell the teacher something new in catch-up.
spec fn Sender.late_laptop(self, packet: [u8]) -> Int? {
  (message, report) = try report_in(packet)
  member = try @roster.members.get(report.laptop)
  is_late = message.lesson_id == @lesson.id
    and report.missing <= @lesson.block_count()
    and (every block in report.wanted { block < @lesson.block_count() })
    and member.last_round < message.round <= @batch.round
    and not (member.standing is :finished and report.missing == 0)
    and @roster.has_started
    and not @roster.has(:receiving)

  if is_late { report.laptop } else { none }
}

// Begins by calling for laptops to join. `now`, here and in `next`, is the time on a clock that
// never goes back.
export fn Sender.new(
  lesson: Lesson,
  class_size: ClassSize,
  pacing: Pacing,
  now: Duration,
) -> Sender {
  claim result.lesson == lesson and result.pace.limits == pacing and result.due == now
  claim result.roster.members.size == class_size
  claim every member in result.roster.members { member.standing is :absent }
  claim not result.is_combining

  Sender {
    lesson,
    roster: Roster.new(class_size, lesson.block_count()),
    pace: Pace.new(pacing),
    due: now,
  }
}

// The same, for a program that handles `send_combined`. Laptops that can't rebuild still get the
// file.
export fn Sender.new_combining(
  lesson: Lesson,
  class_size: ClassSize,
  pacing: Pacing,
  now: Duration,
) -> Sender {
  claim identical(result, Sender {
    ..Sender.new(lesson, class_size, pacing, now),
    is_combining: true,
  })

  Sender { ..Sender.new(lesson, class_size, pacing, now), is_combining: true }
}

// Starts sending the lesson to the laptops that have joined. Any others will be latecomers.
export fn Sender.start(edit self) {
  // It changes no laptop's standing, and leaves the round, its requests and the pace alone.
  claim @roster.has_started and @roster.members == old @roster.members
  claim identical(self, Sender { ..old self, roster: @roster })

  @roster.start()
}

// Takes any packet that arrives. Returns true if it was a laptop's report, and was taken.
export fn Sender.hear(edit self, packet: [u8]) -> ignorable Bool {
  spec arrived = report_in(packet)
  spec taken = if result { arrived } else { none }

  claim never panics

  // **One resend. Limit.** No packet changes the round, the pace or when the next block is due.
  claim identical(self, Sender {
    ..old self,
    roster: @roster,
    wanted: @wanted,
    requests: @requests,
    silent_since: @silent_since,
    lateness: @lateness,
    fruitless_rounds: @fruitless_rounds,
  })

  // **Intact.** A packet that isn't taken changes nothing, so it can't hold a round open either,
  // except that a late report marks its laptop for a later round.
  claim result or identical(self, old self) or (old self).late_laptop(packet) is not none
  claim result
    or (identical(self, Sender { ..old self, lateness: @lateness })
      and identical(@lateness.awaited, old @lateness.awaited))

  // **Late.** In catch-up, any such report does, whether its laptop is unknown, waits or confirms.
  claim result or every laptop: Int {
    @lateness.late.has(laptop)
      == ((old @lateness).late.has(laptop) or (old self).late_laptop(packet) == laptop)
  }

  // **Late.** Any gain brings the rounds back to their full size.
  claim if taken is some((_, report)) {
    spec has_gained = report.missing < (old @roster).members[report.laptop].missing
    @fruitless_rounds == if has_gained { 0 } else { old @fruitless_rounds }
  }

  // **Late.** The round stops waiting for a laptop on its own report, or on anyone's gain, and on
  // nothing else. One that answers is still taken to be late, until it finishes.
  claim if taken is some((_, report)) {
    spec has_gained = report.missing < (old @roster).members[report.laptop].missing
    every laptop: Int {
      spec was_late = (old @lateness).late.has(laptop)
      spec was_awaited = (old @lateness).awaited.has(laptop)
      @lateness.awaited.has(laptop) == (was_awaited and laptop != report.laptop and not has_gained)
        and @lateness.late.has(laptop)
          == if laptop == report.laptop {
            report.missing > 0 and (was_late or was_awaited)
          } else {
            was_late
          }
    }
  }

  // **Never forgotten.** One that's in catch-up stays there until it finishes.
  claim nobody_is_forgotten(old self, self)

  // **No pace.** Once the lesson has started, nobody gets into the class's own round, or back in.
  claim nobody_rejoins(old self, self)

  // **Confirmed.** A laptop finishes only by its own report, on this lesson, of no missing block.
  claim every laptop: Int {
    if @is_finished(laptop) and not (old self).is_finished(laptop) {
      arrived is some((message, report))
        and message.lesson_id == @lesson.id
        and report.laptop == laptop
        and report.missing == 0
    }
  }

  // A sound report is always taken if it's the laptop's first for this poll, and in time.
  claim if arrived is some((message, report)) {
    result
      == (message.lesson_id == @lesson.id
        and @batch.round < message.round <= @round
        and report.missing <= @lesson.block_count()
        and (every block in report.wanted { block < @lesson.block_count() })
        and report.laptop < @roster.members.size
        and message.round > (old @roster).members[report.laptop].last_round)
  }

  // **Confirmed.** A report that's taken is recorded as it was sent, and speaks for no other
  // laptop.
  claim if result {
    arrived is some((message, report))
      and @roster.members[report.laptop].last_round == message.round
      and @roster.members[report.laptop].missing == report.missing
      and @is_finished(report.laptop) == (report.missing == 0)
      and every laptop, member in @roster.members {
        laptop == report.laptop or member == (old @roster).members[laptop]
      }
  }

  // **No pace.** The losses that are noted for a laptop come from its own count.
  claim if taken is some((_, report)) and @roster.members[report.laptop].answer is some(answer) {
    answer.heard == @batch.share_heard(report.tally)
  }

  // **Shared delay.** A report moves a laptop only if it has lost blocks. Otherwise it counts as
  // its answer, and leaves its setbacks for the end of the time for replies.
  claim every laptop, member in @roster.members {
    spec before = (old @roster).members[laptop]
    if member != before and before.standing is :receiving | :catching_up and member.missing > 0 {
      if member.missing > before.missing {
        member.standing is :waiting
      } else {
        member.standing == before.standing
          and (not @roster.has_started
            or (member.answer is not none and member.setbacks == before.setbacks))
      }
    }
  }

  // **Shared delay.** Any report ends a silence.
  claim @silent_since == if result { none } else { old @silent_since }

  // **Shared delay.** A laptop is blamed for gaining nothing only if it had something to gain.
  claim every laptop, member in @roster.members {
    spec before = (old @roster).members[laptop]
    if member != before and member.answer?.is_stuck == true {
      before.last_round <= @batch.round or before.answer?.is_stuck == true
    }
  }

  // **Never forgotten.** Only a gain clears that blame, however many reports follow in the round.
  claim every laptop, member in @roster.members {
    spec before = (old @roster).members[laptop]
    if @roster.has_started
        and before.answer?.is_stuck == true
        and member.missing == before.missing {
      member.answer?.is_stuck == true
    }
  }

  // **One resend.** No request is taken once the round may have passed its block.
  claim if result { @is_taking_requests() }

  // **One resend. No pace.** The round gains what a laptop asks for if it's served, and no more.
  claim every block: u32 {
    @wanted.has(block)
      == ((old @wanted).has(block)
        or (taken is some((_, report))
          and @roster.has_started
          and @progress(report.laptop)?.standing is some(:receiving | :catching_up)
          and report.wanted.has(block)))
  }

  // **Usable. No pace.** Just the same requests have a say in what's combined.
  claim if taken is some((_, report))
      and @is_combining
      and @roster.has_started
      and @progress(report.laptop)?.standing is some(:receiving | :catching_up) {
    @requests.adds(old @requests, report)
  } else {
    identical(@requests, old @requests)
  }

  message = wire.decode(packet) else return false
  :report(report) = message.body else return false
  before = @roster.members.get(report.laptop) else return false
  if message.lesson_id != @lesson.id or message.round > @round { return false }
  if not fits(report, @lesson) { return false }

  if @is_too_late(message.round) {
    is_news =
      message.round > before.last_round and (before.standing is not :finished or report.missing > 0)
    if is_news and @roster.is_time_for_catch_up() { @lateness.note(report.laptop) }
    return false
  }

  heard = @batch.share_heard(report.tally)
  if not @roster.record(report.laptop, message.round, report.missing, heard, @batch) {
    return false
  }

  @silent_since = none
  @lateness.record(report.laptop, before.missing, report.missing)
  if report.missing < before.missing { @fruitless_rounds = 0 }

  if @roster.has_started and @roster.members[report.laptop].standing.is_served() {
    merge(edit @wanted, report.wanted)
    if @is_combining { @requests.note(report) }
  }

  true
}

fn merge(edit wanted: BitSet, blocks: [u32]) {
  claim every block: Int {
    wanted.has(block) == ((old wanted).has(block) or blocks.any(other => other == block))
  }

  for block in blocks { wanted.add(block) }
}

fn remove(edit wanted: BitSet, blocks: [u32]) {
  claim every block: Int {
    wanted.has(block) == ((old wanted).has(block) and not blocks.any(other => other == block))
  }

  for block in blocks { wanted.remove(block) }
}

// A late report still counts if no block has gone out since its poll. After that, it may ask for
// what was just sent, so it's dropped, and the laptop asks again for whatever it still lacks.
fn Sender.is_too_late(self, round: u64) -> Bool { round <= @batch.round }

fn fits(report: Report, lesson: Lesson) -> Bool {
  report.missing <= lesson.block_count()
    and report.wanted.all(block => block < lesson.block_count())
}

// Says what to do now. It goes on polling even when everyone has finished, which tells them so.
export fn Sender.next(edit self, now: Duration) -> SenderStep {
  // **One resend.** A round sends the lowest block that's wanted and that it hasn't passed.
  claim if result is :send_block(extent) {
    @round == old @round
      and identical(@wanted, old @wanted)
      and @lesson.extent(extent.block) == extent
      and @wanted.has(extent.block)
      and old @next_block <= extent.block
      and @next_block == extent.block + 1
      and every block in old @next_block..extent.block { not @wanted.has(block) }
  }

  // So does a combined repair, whose other blocks are later ones, and are then no longer wanted.
  claim if result is :send_combined(extents) {
    @round == old @round
      and 2 <= extents.size <= wire.max_combined
      and (every extent in extents {
        @lesson.extent(extent.block) == extent and (old @wanted).has(extent.block)
      })
      and (every at in 1..extents.size {
        every before in 0..at { extents[before].block < extents[at].block }
      })
      and old @next_block <= extents[0].block
      and @next_block == extents[0].block + 1
      and (every block in old @next_block..extents[0].block { not (old @wanted).has(block) })
      and every block: Int {
        @wanted.has(block)
          == ((old @wanted).has(block) and (block < @next_block or not result.carries(block)))
      }
  }

  // **Usable.** Whoever asked for one of them is known to have the others. Nothing is combined with
  // the choice off, or while catch-up is gaining nothing.
  claim @is_combining == old @is_combining
  claim identical(@requests, if @round == old @round { old @requests } else { Requests.new() })
  claim if result is :send_combined(extents) {
    @is_combining and @fruitless_rounds == 0 and every one in extents {
      every other in extents {
        one.block == other.block or @requests.allows(one.block, other.block)
      }
    }
  }

  // **One resend.** A round ends only when it has sent them all, and leaves no request over for the
  // next.
  claim if @round != old @round {
    result is :send_poll(_)
      and @round == old @round + 1
      and @is_taking_requests()
      and every block: Int {
        not @wanted.has(block) and if (old @wanted).has(block) { block < old @next_block }
      }
  }

  // **One resend.** Only a block ends the time in which requests are taken.
  claim @batch.round == if result.has_blocks() { @round } else { old @batch.round }

  // **No pace.** Losses are measured against the blocks that went out.
  claim @batch.blocks
    == if not result.has_blocks() {
      old @batch.blocks
    } else if (old self).is_taking_requests() {
      1
    } else {
      old @batch.blocks + 1
    }

  // Until then, a wait or a repeat of the poll loses no request and judges nobody.
  claim if @round == old @round and not result.has_blocks() {
    identical(self, Sender {
      ..old self,
      due: @due,
      repeat_at: @repeat_at,
      silent_since: @silent_since,
    })
  }

  // **Shared delay. Late.** That's all it does while nobody has answered, or a late laptop is
  // awaited, short of a long silence.
  claim if (old self).is_taking_requests()
      and (old self).needs_answer()
      and not (old @silent_since is some(since) and now - since >= 10s) {
    @round == old @round and not result.has_blocks()
  }

  // **One resend.** Requests get a whole reply time, and three quarters of one from when it was due
  // to notice the first answer.
  claim if @round != old @round {
    @due == now + @pace.reply_time() / 4 and @repeat_at == now + @pace.reply_time()
  }

  claim if old @repeat_at is not none
      and not (old self).needs_answer()
      and now < old @due + @pace.reply_time() / 4 * 3 {
    result is :wait(_)
  }

  // **Late.** A new round awaits just those who were late, or holds them over if they wait for
  // catch-up. Nothing else here changes who they are.
  claim if @round == old @round {
    identical(@lateness, old @lateness)
  } else {
    every laptop: Int {
      spec was_late = (old @lateness).late.has(laptop)
      spec is_let_in = @progress(laptop)?.standing is some(standing) and standing is not :waiting
      @lateness.awaited.has(laptop) == (was_late and is_let_in)
        and @lateness.late.has(laptop) == (was_late and not is_let_in)
    }
  }

  // **Late.** Only a round that has sent blocks makes the next one smaller.
  claim @fruitless_rounds == old @fruitless_rounds
    or (@fruitless_rounds == old @fruitless_rounds + 1
      and @round != old @round
      and not (old self).is_taking_requests())

  // A silence is timed from when it's first noticed. If it was only a late laptop's, it ends with
  // the time for replies.
  claim @silent_since == old @silent_since
    or (old @silent_since is none and @silent_since == now)
    or (@silent_since is none
      and not (old @roster).is_unanswered(old @round)
      and (result.has_blocks() or @round != old @round))

  // **Confirmed. Never forgotten.** Each poll, even a repeat, tells each laptop just how it stands.
  claim if result is :send_poll(packet) {
    wire.decode(packet) is some(message)
      and message.lesson_id == @lesson.id
      and message.round == @round
      and message.body is :poll(poll)
      and poll.file_size == @lesson.size
      and poll.reply_ms == @pace.limits.reply_ms
      and poll.ask_limit >= if @fruitless_rounds <= 1 { 128 } else { 1 }
      and @roster.is_told_truly(poll.calls)
  }

  // **Confirmed.** Only a packet from a laptop changes who is finished.
  claim every laptop: Int { @is_finished(laptop) == (old self).is_finished(laptop) }

  // **Never forgotten.** One that's in catch-up stays there until it finishes.
  claim nobody_is_forgotten(old self, self)

  // **Never forgotten.** A poll is repeated only while it needs an answer, for 10 s of silence.
  claim if result is :send_poll(_) and @round == old @round {
    @needs_answer() and @silent_since is some(since) and now - since < 10s
  }

  // **Never forgotten. Shared delay.** Each laptop is judged once in a round, when the time for
  // replies ends, and only on this round's answers or its own silence.
  claim every laptop, member in @roster.members {
    spec before = (old @roster).members[laptop]
    if (old self).is_taking_requests() and (result.has_blocks() or @round != old @round) {
      is_fairly_judged(before, member, (old @roster).members)
    } else {
      member.setbacks == before.setbacks
        and (member.standing is :receiving) == (before.standing is :receiving)
    }
  }

  // **Never forgotten.** A new poll calls on each laptop that's served, or moves it up the line.
  claim if @round != old @round and @roster.has_started {
    every laptop, member in @roster.members {
      if member.standing is :receiving | :catching_up {
        member.is_called or @roster.place_in_line(laptop) < (old @roster).place_in_line(laptop)
      }
    }
  }

  // **Never forgotten.** Nobody waits unless others are being served, and then not for long.
  claim if @round != old @round and @roster.has_started and @roster.has(:waiting) {
    @roster.has(:receiving) or (@roster.has(:catching_up) and @round % catch_up_polls != 0)
  }

  // **No pace.** Once the lesson has started, nobody gets into the class's own round, or back in.
  claim nobody_rejoins(old self, self)

  // **No pace. Broken.** The pace changes only by the losses of a laptop that's being served and
  // wasn't found to have gained nothing, or begins afresh when the last of the class is moved.
  claim @pace == old @pace
    or (@pace == Pace.new(old @pace.limits)
      and (old @roster).has(:receiving)
      and not @roster.has(:receiving))
    or any member in (old @roster).members {
      member.standing is :receiving | :catching_up
        and member.answer?.is_stuck == false
        and member.answer?.heard is some(heard)
        and @pace == (old @pace).adjusted(heard)
    }

  // **Limit.** Each block puts off the next by at least its time at the fastest rate.
  claim @pace.limits == old @pace.limits and @lesson == old @lesson
  claim @due >= old @due
  claim if result.has_blocks() {
    @due
      >= max(old @due, now - max_burst)
        + (block_size * 1_000_000).ceil_div(@pace.limits.fastest) * 1us
  }

  // It waits when nothing is due, and otherwise only in the time for replies.
  claim if now < old @due { result is :wait(_) and identical(self, old self) }
  claim if result is :wait(_) { now < old @due or old @repeat_at is not none }

  // **Never forgotten.** A wait lasts until the next thing is due. That's never further off than a
  // reply time, or a block's time at the slowest rate.
  claim if result is :wait(delay) and is_clock_time(now) { delay > 0s and delay == @due - now }
  claim @due == old @due
    or @due <= now + @pace.reply_time()
    or (result.has_blocks()
      and @due <= now + (block_size * 1_000_000).ceil_div(@pace.limits.slowest) * 1us)

  // **Never forgotten.** A call that's due, and sends no block and begins no round, brings the end
  // of the time for replies nearer. proved.stet adds these steps up.
  claim if now >= old @due and @round == old @round and not result.has_blocks() {
    spec quarter = @pace.reply_time() / 4
    spec since = old @silent_since else now
    old @repeat_at is some(repeat_at)
      and if @needs_answer() {
        @due == now + quarter
          and @silent_since == since
          and if now < repeat_at {
            result is :wait(_) and @repeat_at == repeat_at
          } else {
            result is :send_poll(_) and @repeat_at == now + @pace.reply_time()
          }
      } else {
        @repeat_at is none and @due == old @due + quarter * 3
      }
  }

  if now < @due { return :wait(@due - now) }
  if @await_answer(now) is some(step) { return step }

  if @is_taking_requests() { @judge_class() }

  block = @wanted.first_from(@next_block) else return :send_poll(@begin_round(now))
  extent = @lesson.extent(u32(block)) else panic("only the lesson's blocks are wanted")
  @count_as_sent(extent.block, now)
  @step_for(extent)
}

// A round takes requests from its poll until its first block goes out.
pub fn Sender.is_taking_requests(self) -> Bool {
  claim @round == 0 or result == (@batch.round < @round)

  @next_block == 0
}

// Ends the time for replies, by setting the pace and moving any straggler to catch-up.
fn Sender.judge_class(edit self) {
  verdict = @roster.typical_share().map(heard => @pace.adjust(heard))
  had_class = @roster.has(:receiving)
  @roster.review(@pace.max_lag(), verdict)

  // Laptops that have just been moved mustn't leave their own slow pace to those who waited.
  if had_class and not @roster.has(:receiving) { @pace.restart_if_slow() }
}

// Returns the new round's poll.
fn Sender.begin_round(edit self, now: Duration) -> List<u8> {
  proved require now >= @due

  has_sent_blocks = not @is_taking_requests()
  if has_sent_blocks and @roster.is_time_for_catch_up() { @fruitless_rounds += 1 }

  @round += 1
  @wanted.clear()
  @requests = Requests.new()
  @next_block = 0
  @due = now + @pace.reply_time() / 4
  @repeat_at = now + @pace.reply_time()
  calls = @roster.begin_round(@round)
  @lateness.begin_round(@roster.members)
  @poll(calls)
}

// Moves the round past a block that's about to go out, and sets the time for the next.
fn Sender.count_as_sent(edit self, block: u32, now: Duration) {
  if @batch.round != @round { @batch = Batch { round: @round } }
  @batch.blocks += 1
  @repeat_at = none
  @next_block = Int(block) + 1
  @due = max(@due, now - max_burst) + @pace.interval()
}

// Returns the step that sends a block, with any later ones that can share its packet. Those are
// then no longer wanted. Without `inline`, the compiler pulls the whole search for them into
// `next`, whose larger frame then slows even the calls that only wait.
inline fn Sender.step_for(edit self, extent: Extent) -> SenderStep {
  // A quiet laptop may lack two blocks that broken ones keep asking for, and never gain either
  // while they're combined. So catch-up goes plain for as long as nobody gains.
  if not @is_combining or @fruitless_rounds > 0 { return :send_block(extent) }

  group = @requests.group(extent.block, @wanted)
  if group.size == 1 { return :send_block(extent) }
  remove(edit @wanted, group[1..])
  :send_combined(extents_of(group, @lesson))
}

// Returns true if the poll has had no answer yet, or the round is waiting for a late laptop's.
pub fn Sender.needs_answer(self) -> Bool {
  claim result
    == (@roster.is_unanswered(@round) or any laptop: Int { @lateness.awaited.has(laptop) })

  @roster.is_unanswered(@round) or not @lateness.awaited.is_empty()
}

// Looks for the answer that the poll needs, each quarter of a reply time. Returns none once the
// time for replies is over.
fn Sender.await_answer(edit self, now: Duration) -> SenderStep? {
  proved require now >= @due

  repeat_at = try @repeat_at
  quarter = @pace.reply_time() / 4
  if not @needs_answer() {
    @repeat_at = none
    @due += quarter * 3
    return if now < @due { :wait(@due - now) } else { none }
  }

  since = @silent_since else now
  @silent_since = since
  if now >= repeat_at and now - since >= patience {
    // If only a late laptop is silent, the others are still owed their time at the next poll.
    if not @roster.is_unanswered(@round) { @silent_since = none }
    return none
  }

  @due = now + quarter
  if now < repeat_at { return :wait(quarter) }
  @repeat_at = now + @pace.reply_time()
  :send_poll(@poll(@roster.calls()))
}

// Returns the packet for a block that `next` asked for, given its bytes.
export fn Sender.pack_block(self, block: u32, bytes: [u8]) -> List<u8> fails BadBlock {
  claim succeeds == (@lesson.extent(block)?.size == bytes.size)

  // **Intact.** A laptop reads from it this lesson's id, and the number and bytes that were given.
  claim if succeeds {
    wire.decode(result) is some(message)
      and message.lesson_id == @lesson.id
      and message.round == @round
      and message.body is :block(packed)
      and packed.number == block
      and packed.bytes == bytes
  }

  extent = @lesson.extent(block) else fail :no_such_block
  if bytes.size != extent.size { fail :wrong_size }
  @packet(:block(Block { number: block, bytes }))
}

// Returns the packet for a combined repair that `next` asked for, given each block's bytes.
export fn Sender.pack_combined(self, blocks: [Block]) -> List<u8> fails BadCombination {
  claim succeeds
    == (can_combine(blocks.map(block => block.number), @lesson)
      and every block in blocks { @lesson.extent(block.number)?.size == block.bytes.size })

  // **Rebuilt.** A laptop reads from it this lesson's id, the blocks' numbers and their xor.
  claim if succeeds {
    wire.decode(result) is some(message)
      and message.lesson_id == @lesson.id
      and message.round == @round
      and message.body is :repair(repair)
      and repair.numbers == blocks.map(block => block.number)
      and every at, byte in repair.bytes { byte == xor_at(blocks, at) }
  }

  numbers = blocks.map(block => block.number)
  if not can_combine(numbers, @lesson) { fail :wrong_blocks }
  if not are_whole(blocks, @lesson) { fail :wrong_size }

  var bytes = List.filled(block_size, u8(0))
  mix(edit bytes, blocks)
  @packet(:repair(Repair { numbers, bytes }))
}

fn Sender.poll(self, take calls: List<Call>) -> List<u8> {
  reply_ms = @pace.limits.reply_ms
  @packet(:poll(Poll { file_size: @lesson.size, reply_ms, ask_limit: @ask_limit(), calls }))
}

// Laptops that gain nothing ask for the same blocks each time, and a full queue may drop the same
// ones of another's. So rounds shrink until someone gains. The latest is yet to be reported on.
fn Sender.ask_limit(self) -> u16 {
  halvings = (@fruitless_rounds - 1).clamp(0, max_halvings)
  max(@pace.ask_limit() >> halvings, 1)
}

fn Sender.packet(self, body: wire.Body) -> List<u8> {
  wire.encode(Message { lesson_id: @lesson.id, round: @round, body })
}

// Returns the present pace, in bytes of the file for each second.
export fn Sender.rate(self) -> Rate { @pace.rate }

// Returns how a laptop stood at its last report, or none if the class has no such laptop.
export fn Sender.progress(self, laptop: Int) -> Progress? {
  claim result?.standing == @roster.members.get(laptop)?.standing
  claim result?.missing == @roster.members.get(laptop)?.missing

  member = try @roster.members.get(laptop)
  Progress { standing: member.standing, missing: member.missing }
}

// Returns how many laptops have this standing.
export fn Sender.count(self, standing: Standing) -> Size {
  claim result == @roster.members.count(member => member.standing == standing)

  @roster.count(standing)
}
