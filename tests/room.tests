// A simulated classroom, which drives the real sender and receivers with real packets. It checks
// the rules in NOTES.md from outside, by what's on the air and on the laptops' disks.

import random
import ../lesson { Extent, Lesson }
import ../pace { Pacing }
import ../receiver { Piece, Rebuilt, Receiver }
import ../roster { Standing }
import ../sender { Sender }
import ../wire { Block }
import ./monitor { Monitor }

// Whose programs turn combining on, apart from any laptop that opts out.
pub type Choice = off | on | laptops_only

// Runs the test both ways, since every rule has to hold with combining as without it.
pub fn off_and_on() -> Choice { each(Choice.off, :on) }

// How one laptop behaves.
pub data Desk {
  loss: F64 = 0.0,     // The chance that it misses a packet.
  gap: Duration = 0s,  // It's too slow to take a block this soon after another, on average.
  opens_at: Duration = 0s,
  closed: (Duration, Duration) = (0s, 0s),  // It's asleep from the first time to the second.
  wiped_at: Duration? = none,               // It restarts, with an empty file.
  restarts: List<Duration> = [],            // It restarts, and carries on with what's on its disk.
  broken: (Duration, Duration) = (0s, 0s),  // It saves nothing from the first time to the second.
  bad_blocks: List<u32>? = none,            // Or it's only these blocks that it can't save then.
  hears_blocks: Bool = true,
  lag: Duration = 0s,  // Each of its reports takes this long to reach the access point.
  opts_out: Bool = false,
  reads_fail: Bool = false,
}

// The access point sends one packet at a time, and drops those that don't fit in its queue.
pub data Air {
  bytes_per_second: Int = 1_000_000,
  queue_size: Size = 64,  // In packets, of any size and from anyone.
  delay: Duration = 2ms,
  stalled: (Duration, Duration) = (0s, 0s),  // It only queues from the first time to the second.
  mishap: F64 = 0.0,  // The chance of each of these: a packet is lost, damaged or repeated later.
  interference: Interference? = none,
}

// Every packet is lost for the last part of each period. Each dropout, and each clear spell, is
// longer or shorter at random by up to the share in `varies`.
pub data Interference { period: Duration, dropout: Duration, varies: F64 = 0.0 }

type Machine {
  desk: Desk,
  receiver: Receiver,
  written: Set<Size> = Set(),                     // The offsets of the blocks on its disk.
  outbox: Deque<(Duration, List<u8>)> = Deque(),  // Its reports, and when each gets out.
  busy_until: Duration = 0s,
  finished_at: Duration? = none,
}

pub type Room {
  pub readonly teacher: Sender,
  pub readonly now: Duration = 0s,
  pub readonly blocks_sent: Int = 0,  // A combined repair counts as one.
  pub readonly combined_sent: Int = 0,
  pub readonly reports_sent: Int = 0,
  pub readonly moved: Set<Int> = Set(),  // The laptops that have ever been in catch-up.
  lesson: Lesson,
  file: List<u8>,
  air: Air,
  choice: Choice,
  starts_at: Duration,
  machines: List<Machine>,
  rng: random.Rng,
  monitor: Monitor,
  in_flight: Deque<(Duration, List<u8>)> = Deque(),
  queue: Deque<Duration> = Deque(),  // When each packet in the access point will have gone out.
  echoes: List<List<u8>> = [],
  teacher_busy_until: Duration = 0s,
  dropout: (Duration, Duration) = (0s, 0s),  // When the present or next one begins and ends.
}

const tick = 1ms

pub fn Room.new(
  file_size: Int,
  desks: [Desk],
  air: Air = Air {},
  pacing: Pacing = Pacing { slowest: 30_000, first: 900_000, fastest: 3_000_000, reply_ms: 100 },
  seed: u64 = 1,
  choice: Choice = :off,
  time_to_join: Duration = 1s,
) -> Room {
  var rng = random.new(seed)
  lesson = Lesson { id: seed, size: file_size }
  file = rng.bytes(file_size)
  machines =
    List.filled_by(desks.size, laptop => fresh_machine(desks[laptop], lesson, laptop, choice))
  teacher = if choice is :on {
    Sender.new_combining(lesson, desks.size, pacing, 0s)
  } else {
    Sender.new(lesson, desks.size, pacing, 0s)
  }

  // This leaves time for the first poll to be answered.
  starts_at = max(time_to_join, air.delay * 2 + 200ms)
  monitor = Monitor.new(pacing)
  Room { teacher, lesson, file, air, choice, starts_at, machines, rng, monitor }
}

fn fresh_machine(desk: Desk, lesson: Lesson, laptop: Int, choice: Choice) -> Machine {
  if choice is :off or desk.opts_out {
    return Machine { desk, receiver: Receiver.new(lesson, laptop) }
  }

  Machine { desk, receiver: Receiver.new_combining(lesson, laptop) }
}

fn Desk.is_awake(self, now: Duration) -> Bool {
  now >= @opens_at and not @closed.0 <= now < @closed.1
}

// Runs until the teacher lists this many laptops as finished.
pub fn Room.run_until_finished(edit self, count: Int, limit: Duration = 5m) {
  while @teacher.count(:finished) < count {
    expect @now < limit
    @step()
  }
}

// The same, but they have to be the first `count` in the class, and each has to have the file.
pub fn Room.expect_finished(edit self, count: Int, limit: Duration = 5m) {
  @run_until_finished(count, limit)
  expect @now <= limit
  for laptop in 0..count {
    expect @standing(laptop) == :finished and @has_whole_file(laptop)
  }
}

// Runs until the teacher lists this laptop as finished, by when it has to have the file.
pub fn Room.run_until_listed(edit self, laptop: Int, limit: Duration) {
  while @standing(laptop) != :finished {
    expect @now < limit
    @step()
  }

  expect @has_whole_file(laptop)
}

// A laptop that's wiped after it confirms stays listed as finished until it gets a word through.
pub fn Room.run_until_news_of_wipes(edit self, limit: Duration = 1m) {
  for laptop in 0..@machines.size {
    if @machines[laptop].desk.wiped_at is none { continue }
    while @standing(laptop) == :finished and not @has_whole_file(laptop) {
      expect @now < limit
      @step()
    }
  }
}

pub fn Room.run_until(edit self, time: Duration) {
  while @now < time { @step() }
}

// Lets time pass while the teacher's program takes packets, but doesn't ask what to send.
pub fn Room.run_without_teacher(edit self, time: Duration) {
  @teacher_busy_until = @now + time
  @run_until(@teacher_busy_until)
}

pub fn Room.standing(self, laptop: Int) -> Standing? { @teacher.progress(laptop)?.standing }

pub fn Room.has_whole_file(self, laptop: Int) -> Bool {
  @machines[laptop].written.size == @file.size.ceil_div(1400)
}

fn Room.step(edit self) {
  @now += tick
  if @now == @starts_at { @teacher.start() }
  while @in_flight.first() is some((arrival, _)) and arrival <= @now {
    (_, packet) = @in_flight.pop_front() else panic("there's a first packet")
    @deliver(packet)
  }

  if @now >= @teacher_busy_until { @run_teacher() }
  for laptop in 0..@machines.size {
    if @standing(laptop) is some(:waiting | :catching_up) { @moved.add(laptop) }
    @run_laptop(laptop)
  }
}

fn Room.run_teacher(edit self) {
  loop {
    packet = match @teacher.next(@now) {
      :wait(_) => break
      :send_poll(poll) => poll
      :send_block(extent) => {
        @blocks_sent += 1
        bytes = @file[extent.offset..extent.offset + extent.size]
        @teacher.pack_block(extent.block, bytes) catch _ { panic("it asked for this") }
      }
      :send_combined(extents) => {
        expect @choice is :on
        @blocks_sent += 1
        @combined_sent += 1
        @teacher.pack_combined(blocks_at(extents, @file)) catch _ { panic("it asked for these") }
      }
    }

    @monitor.teacher_sent(packet, @now)
    @broadcast(packet)
  }

  @monitor.teacher_waited(@now)
}

// Reads these blocks from a file, as a C program would.
pub fn blocks_at(extents: [Extent], file: [u8]) -> List<Block> {
  extents.map(extent => Block { number: extent.block, bytes: file[extent.offset..][..extent.size] })
}

fn Room.run_laptop(edit self, laptop: Int) {
  edit machine = @machines[laptop]
  if machine.desk.wiped_at == @now {
    machine = Machine {
      ..fresh_machine(machine.desk, @lesson, laptop, @choice),
      finished_at: machine.finished_at,
    }
  }

  if machine.desk.restarts.has(@now) {
    machine.receiver = fresh_machine(machine.desk, @lesson, laptop, @choice).receiver
    for offset in machine.written { expect machine.receiver.mark_saved(u32(offset / 1400)) }
  }

  if not machine.desk.is_awake(@now) { return }
  match machine.receiver.next(@now) {
    :send(packet) => {
      @check_report(laptop, packet)
      @reports_sent += 1
      @machines[laptop].outbox.push_back((@now + @machines[laptop].desk.lag, packet))
    }
    :finished => {
      expect @has_whole_file(laptop) and @machines[laptop].finished_at is not none
    }
    :not_in_class => panic("every desk is in the class")
    :wait(_) | :listen => {}
  }

  while @machines[laptop].outbox.first() is some((time, _)) and time <= @now {
    (_, packet) = @machines[laptop].outbox.pop_front() else panic("there's a first report")
    @broadcast(packet)
  }
}

fn report_in(packet: [u8]) -> wire.Report {
  some(:report(report)) = wire.decode(packet)?.body else panic("this is a laptop's report")
  report
}

// A laptop reports just what its disk lacks, and asks for nothing else.
fn Room.check_report(self, laptop: Int, packet: [u8]) {
  report = report_in(packet)
  written = @machines[laptop].written
  expect report.laptop == laptop and report.missing == @file.size.ceil_div(1400) - written.size
  expect not report.wanted.any(block => written.has(Int(block) * 1400))
}

fn Room.broadcast(edit self, take packet: List<u8>) {
  expect packet.size <= wire.max_packet_size
  while @queue.first() is some(time) and time <= @now { _ = @queue.pop_front() }
  if @queue.size >= @air.queue_size { return }

  // Even an empty frame takes some of the air.
  turn = @queue.last() else @now
  begins_at = if @air.stalled.0 <= turn < @air.stalled.1 { @air.stalled.1 } else { turn }
  sent_at = begins_at + 1s * (packet.size + 60) / @air.bytes_per_second
  @queue.push_back(sent_at)
  if @is_in_dropout(sent_at) or @rng.chance(@air.mishap) { return }
  if @rng.chance(@air.mishap) { packet[@rng.below(packet.size)] ^= 0x10 }
  if @rng.chance(@air.mishap) { @echoes.push(packet) }
  @in_flight.push_back((sent_at + @air.delay, packet))
  if not @echoes.is_empty() and @rng.chance(@air.mishap) {
    echo = @echoes.swap_remove(@rng.below(@echoes.size))
    @in_flight.push_back((sent_at + @air.delay, echo))
  }
}

// Each call's time is later than the last.
fn Room.is_in_dropout(edit self, time: Duration) -> Bool {
  interference = @air.interference else return false
  while @dropout.1 <= time {
    begins = @dropout.1 + @varied(interference.period - interference.dropout, interference.varies)
    @dropout = (begins, begins + @varied(interference.dropout, interference.varies))
  }

  @dropout.0 <= time
}

fn Room.varied(edit self, time: Duration, share: F64) -> Duration {
  most = (F64(time.micros()) * share).to_int() else panic("this is a share")
  time + @rng.between(-most, most) * 1us
}

fn Room.deliver(edit self, packet: [u8]) {
  if @teacher.hear(packet) {
    @monitor.teacher_took(packet, @standing(report_in(packet).laptop), @now)
    @check_finished()
  }

  for edit machine in @machines {
    if not machine.desk.is_awake(@now) or @rng.chance(machine.desk.loss) { continue }
    if not machine.desk.hears_blocks
        and (packet.starts_with("CC1B") or packet.starts_with("CC1C")) {
      continue
    }

    if packet.size > 1400 {
      if machine.busy_until > @now + machine.desk.gap * 4 { continue }
      machine.busy_until = max(machine.busy_until, @now) + machine.desk.gap
    }

    if machine.receiver.hear(packet, @now) is some(piece) {
      machine.save(piece, @file, @now)
    } else if packet.starts_with("CC1C") and machine.rebuild(packet, @file) is some(rebuilt) {
      machine.save(
        Piece { block: rebuilt.block, offset: rebuilt.offset, bytes: rebuilt.bytes },
        @file,
        @now,
      )
    }
  }
}

// Whatever is on its disk was checked against the file, so that's what it reads back.
fn Machine.rebuild(edit self, packet: [u8], file: [u8]) -> Rebuilt? {
  extents = @receiver.to_read(packet)
  expect extents.all(extent => @written.has(extent.offset))
  if extents.is_empty() or @desk.reads_fail { return none }
  @receiver.rebuild(packet, blocks_at(extents, file)) else panic("these reads are sound")
}

fn Machine.save(edit self, piece: Piece, file: [u8], now: Duration) {
  is_bad = @desk.bad_blocks.map(blocks => blocks.has(piece.block)) else true
  if is_bad and @desk.broken.0 <= now < @desk.broken.1 { return }
  expect piece.offset % 1400 == 0 and piece.bytes == file[piece.offset..].first_items(1400)
  expect piece.offset < file.size and @written.add(piece.offset)
  expect @receiver.mark_saved(piece.block)
}

// A laptop has the whole file when it's first listed as finished, unless it has just been wiped.
fn Room.check_finished(edit self) {
  for laptop in 0..@machines.size {
    if @standing(laptop) != :finished or @machines[laptop].finished_at is not none { continue }
    @machines[laptop].finished_at = @now
    was_wiped = @machines[laptop].desk.wiped_at is some(time) and time <= @now
    expect was_wiped or @has_whole_file(laptop)
  }
}
