# Classroom Broadcast Repairer
This sends one lesson file to a whole classroom of laptops at once. It's for a school with one weak wireless access point, where separate downloads would take the whole period. The file is broadcast once for everyone, only the blocks that were lost are sent again, and one weak laptop doesn't hold up the rest.

It's a library for C programs, called `classcast`, and it comes with a teacher's program and a laptop's for Linux. It has been tested in simulation and over UDP on one machine, but never on a real access point.

## Try it
You need `stet` and a C compiler. Run these commands from this folder. They build both programs, and send this README to two laptops on one machine, the second of which throws away 40% of its packets.

```sh
stet release classcast.stet --lib c --no-tests -o out
cc -O2 -Iout hosts/c/teacher.c out/libclasscast.a -pthread -o out/teacher
cc -O2 -Iout hosts/c/laptop.c out/libclasscast.a -pthread -o out/laptop

out/laptop 127.255.255.255 4740 out/copy0 0 &
out/laptop 127.255.255.255 4740 out/copy1 1 40 &
out/teacher 127.255.255.255 4740 README.md 2 30
wait
cmp README.md out/copy1
```

Within a few seconds, each laptop prints "saved" and its file's name, and the teacher prints "2 of 2 laptops finished". `cmp` prints nothing, since the copy is exact.

## Use it in a classroom
Turn off the access point's client isolation, since it has to pass broadcasts between its clients. Then start one program on the teacher's machine and the other on each laptop, in any order.

```
teacher ADDRESS PORT FILE CLASS_SIZE SECONDS_TO_JOIN
laptop ADDRESS PORT FILE NUMBER [LOSS_PERCENT]
```

| Argument | Meaning |
|-|-|
| ADDRESS | This is the network's IPv4 broadcast address, such as 192.168.1.255. |
| PORT | This is a UDP port, from 1 to 65535. Everyone has to use the same one. |
| FILE | The teacher sends this file. A laptop saves the lesson under this name, and replaces any file that's there only once it has the whole lesson. |
| CLASS_SIZE | This is how many laptops there are, from 1 to 1400. |
| SECONDS_TO_JOIN | The lesson starts when everyone has joined, or after this long. Laptops that join later still get the file. |
| NUMBER | Each laptop needs a number of its own, from 0 to one less than CLASS_SIZE. |
| LOSS_PERCENT | For a rehearsal, the laptop throws away this share of its packets, from 0 to 100. It's 0 if you leave it out. |

| Exit code | From the teacher | From a laptop |
|-|-|-|
| 0 | Every laptop has finished. | FILE is saved. |
| 1 | It was stopped before then, or something failed, such as reading FILE. | Something failed, such as saving FILE, or the class has no laptop with its number. |
| 2 | An argument is missing or wrong. | An argument is missing or wrong. |

Complaints go to standard error. A script may start either program with its standard streams closed.

**The teacher's program** prints a line when a laptop joins, waits for catch-up, is catching up or finishes. It runs until they've all finished, or until you stop it with Ctrl-C, when it lists those that haven't. Before its last line, it prints one such as "sent 3900 packets for 3572 blocks, 210 of them combined", which leaves out the polls.

**A laptop's program** stops once it has the whole file and the teacher lists it as finished. If it has the whole file, listens for 10 s and hears nothing from its teacher, it says "the file is whole, but the teacher may not know it", and stops anyway.

**If a laptop's program is closed or killed,** or its battery runs out, start it again with the same arguments. When it hears the lesson, it prints a line such as "carrying on with 2000 of 3572 blocks", and asks only for the rest. That works any number of times, and after the teacher's program is restarted too. Until the file is whole, the blocks are in a *draft* called FILE.part, and FILE.part.kept has 4 bytes for each. Both are gone once it prints "saved", so a later run receives the lesson afresh.

## How it works
The file is cut into *blocks* of 1,400 bytes, which go out in *rounds*. A round begins when the teacher broadcasts a *poll*. The laptops then have a *reply time*, which is 200 ms by default, to send *reports* that ask for their earliest missing blocks. A laptop keeps quiet if it has heard its neighbors ask for them. Each block that was asked for then goes out once, at a *pace* that rises and falls with the class's losses.

A laptop has a *setback* in a round if it doesn't answer when it's called on, gains no block, or does much worse than the others. NOTES.md has the exact rules. After three setbacks with no good report between them, it's moved to *catch-up*, where latecomers go too. There it waits and goes on listening, and it gets rounds of its own when the others are done. A laptop is *being served* while it's receiving with the class or catching up.

With *combining* on, as it is in both programs, one packet can mend many laptops. A *combined repair* is the xor of two to twelve blocks that different laptops asked for. Each laptop *rebuilds* its own block from the others, which its program reads back from the disk. Each machine's program chooses this for itself, and any mix works, since a laptop that has it off, or whose reads fail, is sent plain blocks when it asks.

None of these troubles needs a setting.
- **The access point may be slow.** A poll can wait in its queue, so the teacher repeats it until the first laptop answers, and only then starts timing the others' replies.
- **There may be interference.** Short dropouts that the whole class shares cost about as much time as losing the same share of packets steadily.
- **Only a few laptops may have come in time.** They're then compared with the latecomers. A healthy one keeps its place and its speed. One that's slow or weak is moved to catch-up too, and finishes after them.
- **A laptop's reports may be steadily later than the others'.** The class doesn't wait for it, but catch-up does, whenever nobody else is gaining blocks.
- **A broken laptop may keep asking and gain nothing.** It stays on the list, and is sent less and less until someone gains a block, so that its blocks can't crowd out another's. A slow laptop doesn't have to keep up with it.

## Limits
- **Anyone on the network could forge a block or a confirmation.** Packets aren't signed or encrypted, so use it only where you trust everyone who can connect.
- **A laptop keeps to the first lesson that it hears,** so to send another file, start the laptops again too. They then drop any blocks of the earlier one. One that lacks blocks, has heard nothing from its teacher for 10 s, and hears another lesson announced, prints "another lesson is being sent; start again to receive it" once, on standard error. It goes on waiting for its own.
- **A restarted teacher remembers nobody.** Laptops that are still running carry on. Those that had finished and stopped are listed as never having joined, and the teacher's program then runs until Ctrl-C.
- **A power cut loses the latest blocks,** which the system hadn't yet written to the disk. On Linux that's usually up to half a minute's worth. The laptop finds which they are by reading its draft back when it starts, and asks for them again.
- **Nothing else may write into FILE.part.** The laptop checks its draft only when it starts, so bytes that another program writes there during a run spoil the copy, which is still saved and listed as finished.
- **If FILE.part is a link, the file that it leads to is overwritten,** and FILE ends up as a link to that.
- **Replacing the lesson under the same name goes unnoticed.** Many editors save that way. The teacher's program goes on sending the version that it opened, and lists the laptops as finished. To send the new one, start the teacher and the laptops again.
- **Run only one teacher's program for a lesson.** A second isn't refused. The copies are still exact, but it may list laptops that have finished as lacking blocks, and run until Ctrl-C.
- **A poll and its first answer have to get through within 10 s.** If the whole class is silent for longer, its laptops are taken to be switched off, and may be moved to catch-up. They still get the file.
- **A laptop's reports may be at most 8 s later than the others',** with the default settings. Up to that, it gets the file whatever broken laptops keep asking for.
- **Latecomers can still wait for a slow laptop.** If only slow ones came in time, the latecomers wait until those finish if they're fewer, or lose so much that they hear no better. If one is already catching up, they wait up to 32 rounds, which is usually about a minute.
- **Many broken laptops slow a weak one's catch-up.** On the slow access point below, a laptop that takes a block every 30 ms needs about 5 minutes beside one that saves nothing, 11 beside ten, and 40 beside thirty.
- **A slightly weak laptop may slow the class.** One that loses under a quarter of the blocks, or drops out only briefly, may not be moved to catch-up. On clean air, that has cost the rest up to a third more time.
- **Rebuilding trusts the laptop's disk.** If a saved block reads back with the right length and the wrong bytes, a block that's rebuilt from it is wrong too, and nothing notices.
- **A laptop program that was built before combined repairs counts them as losses.** It still gets the file, but may slow the pace or be moved to catch-up. Building it again, unchanged, cures that.
- **The lesson takes the access point for itself.** Behind a deep queue, or with dropouts, the pace can climb far above the access point's speed, up to the fastest that you allow. The access point drops the excess, which costs the simulated lesson little time, but other traffic has to share its full queue.

## Call it from your own programs
Your programs keep the sockets, the files and the clock. The library tells the teacher's machine which block to broadcast and when, and tells each laptop when to report its gaps or stay quiet. hosts/c/ has the two programs above to start from, and out/classcast.h documents each call. Names there begin with `classcast_`.

Broadcast every packet, pass on every one that arrives, and give times in microseconds on a clock that never goes back. The library sends whatever bytes you give it, so see that the file doesn't change during a lesson, as teacher.c does. Marking the last block as saved lets a laptop confirm, so first put the file and its name on the disk, as laptop.c and draft.h do.

| The teacher calls | To |
|-|-|
| `Sender_new`, `default_pacing` | Begin calling for laptops to join |
| `Sender_start` | Start the lesson. Those who join later get catch-up |
| `Sender_next` | Learn whether to send a block, send a poll or wait |
| `Sender_pack_block` | Turn a block's bytes into a packet |
| `Sender_hear` | Pass on a packet |
| `Sender_progress`, `Sender_count`, `Sender_rate` | See how a laptop, or the class, is doing |

| A laptop calls | To |
|-|-|
| `read_announcement`, `Receiver_new` | Find a lesson and join it |
| `is_from_teacher` | Tell whether a packet shows that the lesson is still being sent |
| `Receiver_hear` | Pass on a packet, and get any piece that it should write |
| `Receiver_mark_saved`, `Receiver_missing` | Say that a piece is written, and see how many are left |
| `Receiver_next` | Learn whether to send a report, wait or stop |
| `Lesson_receipt`, `Lesson_extent` | Carry on in a later run: store each block's receipt, and mark as saved those that read back to theirs, as record.h and laptop.c do |

Those calls leave combining off. To turn it on, a program makes its handle by another call, and does a little more.

| With combining, it calls | To |
|-|-|
| `Sender_new_combining` | Begin as `Sender_new` does. `Sender_next` may then give `send_combined`, with a list of blocks to read |
| `Sender_pack_combined` | Turn those blocks' bytes into one packet |
| `Receiver_new_combining` | Join as `Receiver_new` does |
| `Receiver_to_read` | After `Receiver_hear`, learn which saved blocks to read back for that packet, if any |
| `Receiver_rebuild` | Turn those into the missing block, to write and mark as saved like any other piece |

Free those lists with `drop_ExtentList`, and a rebuilt block with `drop_Rebuilt`. The memory that combining adds is for one round's requests at the teacher, which came to 1 or 2 MB for forty laptops, and doesn't grow with the lesson.

Free each packet with `drop_U8List`, and the two handles with `drop_Sender` and `drop_Receiver`. An argument outside the range that the header gives aborts the program, unless the call is inside `classcast_TRY`. The packet format, which is at the top of wire.stet, allows 1,400 laptops and a file of 6 TB.

## How long it takes
These are simulated times for 50 MB and forty laptops, on an access point that carries 1 MB a second. Separate downloads would take over 33 minutes.

| Packets lost | 39 have it after | All 40 after | 39, with combining | All 40, with combining |
|-|-|-|-|-|
| None | 66 s | 66 s | 66 s | 66 s |
| 2% at each laptop | 97 s | 97 s | 68 s | 68 s |
| The same, but 60% at one | 99 s | 199 s | 71 s | 190 s |
| 10% at each laptop | 153 s | 153 s | 82 s | 82 s |
| 30% at each laptop | 258 s | 258 s | 123 s | 123 s |

With 10% lost, five laptops that can't rebuild make that 108 s. If none can, or the teacher has combining off, it takes about as long as without it.

With combining and 2% lost, dropouts of 0.4 s in every 4 s make it about 82 s, and 0.8 s in every 2 s about 135 s. If the only laptop that came in time takes a block every 10 ms, 39 that open at 15 s have the file after about 100 s, and that one after 410 s.

These are for 10 MB, on one that carries 125,000 bytes a second and queues 256 packets.

| Packets lost | 39 have it after | All 40 after | 39, with combining | All 40, with combining |
|-|-|-|-|-|
| None | 90 s | 90 s | 90 s | 90 s |
| 2% at each laptop | 141 s | 141 s | 95 s | 95 s |
| The same, but 50% at one | 145 s | 205 s | 102 s | 186 s |
| The same, but one takes only a block every 30 ms | 146 s | 241 s | 103 s | 226 s |
| 10% at each laptop | 211 s | 211 s | 108 s | 108 s |

## What's proved
The proofs are about the library's Stet source. They stop at its calls, and say nothing of the C programs or the network. Those about time hold for clock readings within 10,000 years of zero. Each rule is written as a *claim* beside its code, and proved.stet has the ones that span many calls. The header from `stet release` lists each call's claims as proved. One from `stet build` calls them all unproved, since a build runs no proofs.

The rules about catch-up are proved a step at a time. That those steps get a laptop the whole file, and how long that takes, is only tested.

- **Finished means confirmed.** The teacher lists a laptop as finished only on that laptop's report, for this lesson, that it lacks no block. A report gives the exact number of blocks that your program hasn't marked as saved. A poll says "finished" to just those who are listed so, and `Receiver_next` says it only after such a poll, and only with every block saved. A laptop that's wiped stays listed until its next report gets through.
- **A block is resent once.** A round sends each block exactly once, plain or combined, that the laptops being served asked for in time, however many asked, and sends no other. A laptop's first report for a poll is in time until a block goes out, or its next report overtakes it.
- **A rebuilt block is the teacher's.** If the blocks that your program reads back are the ones that the teacher's combined, a rebuilt block is the teacher's too, byte for byte, with its true length and place. A laptop with combining on rebuilds exactly when it lacks one of a sound repair's blocks, has marked the others as saved, and is given each of those at its true length. Rebuilding marks nothing as saved.
- **Whoever asked for a block can use its packet.** Two blocks that one laptop asked for in a round never share a packet. A block that it asked for is combined only with blocks that its report shows it to have, and only if that report says that it can rebuild. It says so only with combining on, and a failed rebuild stops it from saying so until one succeeds. A teacher with combining off combines nothing.
- **A laptop that waits for catch-up doesn't set the pace.** It adds no block to a round, has no say in what's combined, and its losses don't steer the pace. Nobody catches up while a laptop is still receiving with the class. Those who are being served do set the pace, however slow they are, but not in a round in which they're judged to have gained nothing. The only other change to it is a fresh start when the last of the class is moved. That a weak one gets moved is only tested.
- **No round waits for good.** The teacher is never told to wait longer than a reply time, or a block's time at the slowest rate. If no more reports come, and your program wakes when it's told to, a block or a new round follows within 10 s plus 1.25 reply times of the next call that's due. Only a report that the teacher takes starts that time again, and it takes at most one from each laptop for each round.
- **Nobody is forgotten.** A laptop stays in catch-up until it finishes. Once nobody is receiving with the class, it waits only while another catches up, and is let in within 32 rounds. Each poll then invites its requests, though setbacks may send it back to wait again. One that's switched off can't go on counting as receiving: each round calls on it or brings its turn nearer, and a third silence in a row moves it to catch-up.
- **Catch-up waits for a late laptop, and the class doesn't.** Once nobody is receiving with the class, a laptop whose report comes too late is awaited in the next round that serves it. That round sends no block until the laptop is heard, someone reports a gain, or 10 s pass with no report. No round waits like that while a laptop is receiving with the class.
- **A shared delay isn't held against anyone.** While a poll that calls on a laptop has no answer from anyone, the teacher judges nobody and keeps its pace, until 10 s pass with no report.
- **One bad round doesn't move a laptop.** One that's being served is moved only on a third setback, or if it reports that it has lost blocks. One that answers can have a setback in just four ways: another laptop heard a third more, it heard a twentieth less than one who waits while at least as many wait as are receiving, another lacks over 128 blocks fewer, or blocks have gone out and it's judged to have gained none. Its losses are never measured against a laptop that's judged so in that round. That this judgment is right is only tested, and so is that the second way spares a healthy laptop.
- **A laptop is quiet only for a reason.** Each poll for its lesson gives a laptop in the class a turn within three quarters of a reply time, unless it has just acted on the same one or is listed as finished. When its turn comes to ask for blocks, it names the earliest gaps that the round and the packet have room for. It leaves one of those out, or keeps quiet, only if it heard neighbors ask for them in that round. That it does keep quiet for a neighbor is only tested.
- **Kept blocks aren't asked for.** Once your program has marked a block as saved, no report from that `Receiver` asks for it. Finding which blocks an earlier run left is only tested.
- **Packets read back.** A packed block reads back with the lesson, the number and the bytes that it was given. So does every poll and report that the library sends, and a combined repair with its blocks' numbers and their xor.
- **Pieces fit.** A piece is a missing block of this lesson, with the right size and offset, and each one that arrives is offered. A packet with a wrong checksum, or from another lesson, changes nothing, and nor does a combined repair that names a block twice or one outside the lesson. A sound one counts as heard, even if it's of no use. No packet can make the call that takes it panic, short of running out of memory.
- **The speed limit holds.** Between any two times, `Sender_next` gives out no more than the fastest rate allows, plus 4 ms' worth and one block, however your program calls it. A combined repair counts as one full block.

## What's checked as it runs
Each call checks that its arguments are in the ranges that the header gives, and that the counts of rounds and of a round's blocks don't overflow. The teacher also checks that each block that it's about to send is in the lesson.

## What's only tested
Tests show the following, but nothing proves it.
- Everyone gets the file in the end, in about the times above. That includes a laptop that's up to 8 s late, and one whose blocks share a full queue with those of laptops that gain nothing.
- Blocks do get combined, in catch-up too, and this keeps no laptop from finishing, even one that's quiet, late or can't rebuild. For that, catch-up goes plain while nobody gains.
- The right laptop is taken as typical of the class. One that's weak, far behind or gains nothing is moved and hardly delays the rest, whoever joined first, and a healthy one stays with the class on a slow access point.
- The laptops' turns are spread out, and they do keep quiet for a neighbor.
- The pace finds the speed of an access point with a short queue, and dropouts don't hold it down.
- Packets are laid out as wire.stet says, and damage spoils their checksum. That has 32 bits, and so misses about one in four billion badly damaged packets.

Most of those tests are in tests/, which has a simulated classroom. Its packets are lost, singly or in dropouts, damaged, repeated, queued and delayed. Its laptops come late, answer late, sleep, restart with or without their blocks, and fail to save or read, with combining off and on. In every lesson it measures the rate from the packets, checks each round's blocks against its requests, and checks each report and each "finished" against the laptop's disk.

Everything about the two C programs is only tested, by the scripts in test/. Each script begins by saying what it tries, and common.sh has what they share.
- The programs deliver exact copies to forty laptops over UDP, and give the messages and exit codes above. Called from C, the library copes with 1,400 laptops and with a 5 GB file.
- The laptop program syncs the file that it wrote, renames it and syncs its folder before it confirms. The tests watch those calls and make them fail, but cut no power.
- It carries on with every block that it had, and with none that's damaged or from another lesson. It tells those apart by a receipt, which is a checksum of 32 bits too.
- It copes with reads that fail, gives notice of another lesson, and stops unlisted with the whole file only after 10 s of listening in vain.
- The teacher's program counts what it sent, and stops if the file that it opened changes.
- Nothing that either program prints gets into a copy.

What carrying on costs a laptop that's never stopped was measured by hand. It was no time for one laptop, and up to 4% for forty that share a machine.

## Check a change
These two commands prove the claims and run every test, which takes several minutes. One of the scripts also checks that a release's header has no unproved claim. NOTES.md has the rules that a change has to keep.

```sh
stet prove --thorough
stet test --thorough --scripts
```
