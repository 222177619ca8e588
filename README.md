# Classroom Broadcast Repairer
`classcast` is a library for C programs that send one lesson file to a whole classroom at once. Your programs keep the sockets, the files and the clock. The library tells the teacher's machine which block to broadcast and when, and tells each laptop when to report its gaps or stay quiet.

It works in rounds. The teacher broadcasts a poll, and the laptops ask for their earliest missing blocks, each leaving out what it has heard a neighbor ask for. Each block that was asked for then goes out once. Latecomers and persistent stragglers go on listening, and get a catch-up round when the others are done.

A slow access point needs no setting. A poll may wait in its queue, so the teacher repeats it until the first laptop answers, and only then starts timing the others' replies. The limit is 10 s for a poll to go out and an answer to come back. If the whole class is silent for longer, its laptops are taken to be switched off, and may be moved to catch-up. They still get the file.

## Try it
hosts/c/ has a teacher's program and a laptop's, for Linux. This builds them, and sends this file to two laptops on one machine, one of which loses 40% of its packets.

```sh
stet release classcast.stet --lib c -o out
cc -O2 -Iout hosts/c/teacher.c out/libclasscast.a -pthread -o out/teacher
cc -O2 -Iout hosts/c/laptop.c out/libclasscast.a -pthread -o out/laptop

out/laptop 127.255.255.255 4740 out/copy0 0 &
out/laptop 127.255.255.255 4740 out/copy1 1 40 &
out/teacher 127.255.255.255 4740 README.md 2 30
wait
cmp README.md out/copy1
```

In a classroom, use the network's broadcast address, such as 192.168.1.255, and give each laptop its own number, from 0. The teacher's last two arguments are the size of the class and the seconds to wait for everyone to join. It runs until they've all finished, and Ctrl-C stops it and lists those that haven't. The access point has to pass broadcasts between its clients, so turn off client isolation.

## Call it
out/classcast.h documents each call. Names there begin with `classcast_`. Broadcast every packet, pass on every one that arrives, and give times in microseconds on a clock that never goes back.

| The teacher calls | To |
|-|-|
| `Sender_new`, `default_pacing` | Begin calling for laptops to join |
| `Sender_start` | Start the lesson. Those who join later get catch-up |
| `Sender_next` | Learn whether to send a block, send a poll or wait |
| `Sender_pack_block` | Turn a block's bytes into a packet |
| `Sender_hear` | Pass on a packet |
| `Sender_progress`, `Sender_count`, `Sender_rate` | See how a laptop, or the class, is doing |

| A laptop calls | To |
|-|-|
| `read_announcement`, `Receiver_new` | Find a lesson and join it |
| `Receiver_hear` | Pass on a packet, and get any piece that it should write |
| `Receiver_mark_saved`, `Receiver_missing` | Say that a piece is written, and see how many are left |
| `Receiver_next` | Learn whether to send a report, wait or stop |

Free each packet with `drop_U8List`, and the two handles with `drop_Sender` and `drop_Receiver`. An argument outside the range that the header gives aborts the program, unless the call is inside `classcast_TRY`. The packet format, which is at the top of wire.stet, allows 1,400 laptops and a file of 6 TB. Packets aren't signed or encrypted.

## How long it takes
These are simulated times for 50 MB and forty laptops, on an access point that carries 1 MB a second. Separate downloads would take over 33 minutes.

| Packets lost | 39 have it after | All 40 after |
|-|-|-|
| None | 66 s | 66 s |
| 2% at each laptop | 97 s | 97 s |
| The same, but 60% at one | 98 s | 192 s |
| 30% at each laptop | 260 s | 260 s |

These are for 10 MB, on one that carries 125,000 bytes a second and queues 256 packets.

| Packets lost | 39 have it after | All 40 after |
|-|-|-|
| None | 90 s | 90 s |
| 2% at each laptop | 141 s | 141 s |
| The same, but 50% at one | 145 s | 204 s |
| The same, but one takes only a block every 30 ms | 145 s | 242 s |

Behind a queue that deep, the pace can climb far above the access point's speed, up to the fastest that you allow. The access point drops the excess, which costs the simulated lesson no time, but other traffic has to share its full queue.

## What's proved
These start from what a packet decodes to. Encoding, decoding and the checksum are only tested.

- **Finished means confirmed.** The teacher lists a laptop as finished only on that laptop's report, for this lesson, that it lacks no block. A laptop's report says so only when your program has marked every block as saved.
- **One resend.** A round sends each block exactly once that the laptops being served asked for in time, however many asked, and sends no other.
- **Catch-up doesn't set the pace.** A laptop that waits for catch-up adds no block to a round, and the losses that steer the pace are never its own. No laptop is catching up while another is still receiving with the class.
- **Nobody is forgotten.** A laptop stays in catch-up until it finishes. Once nobody is receiving with the class, it waits only while another catches up, and for at most 32 rounds at a time. A poll is repeated only while it's unanswered, and not after 10 s of silence.
- **A shared delay isn't held against anyone.** While a poll that calls on a laptop has no answer from anyone, the teacher judges nobody and keeps its pace, until 10 s pass with no report. Gaining no block counts against a laptop only if blocks have gone out since its last report.
- **Quiet for a reason.** When a laptop's turn comes to ask for blocks, it names the earliest gaps that the round and the packet have room for, except those that it heard requested in that round.
- **Pieces fit.** A piece is a missing block of this lesson, with the right size and offset. No incoming packet can make the library panic, short of running out of memory.
- **The limit holds.** Each block puts off the next by at least its time at the fastest rate that you allow. A caller that wakes late may make up 4 ms.

## What's only tested
That everyone gets the file in the end, when a laptop gets its turn, who counts as a straggler, that a healthy laptop stays with the class on a slow access point, that a weak one hardly delays the rest, and that the pace finds the speed of an access point with a short queue. tests/ has a simulated classroom for those, where packets are lost, damaged, repeated, queued and delayed, and laptops come late, sleep and restart. test/hosts.sh runs the C programs as forty laptops over UDP on one machine, and the library with 1,400 laptops and with a 5 GB file. None of it has been tried on a real access point.
