# Notes

## Rules that must always hold
A comment on a claim may begin with one or more of these names, to say which rule the claim serves.

1. **Confirmed.** A laptop counts as finished only after it confirms every block, and it confirms only blocks that it has saved. The laptop program confirms only once the file's contents and its name are both on the disk, even for an empty lesson.
2. **One resend.** However many laptops ask for a block in time for a round, it's resent once, plain or in one combined repair: not twice, and not never. A late request for it causes no second resend.
3. **No pace.** A laptop that was moved to catch-up doesn't slow the others, either by its requests or by its losses, and has no say in what's combined. Only the laptops that are being served set the pace.
4. **Never forgotten.** A laptop that was moved to catch-up is never forgotten. It's served as soon as the others are done, and no round waits for good. The library never gives up on a laptop, so the C program decides when to stop.
5. **Quiet.** A laptop keeps quiet about a gap only if a neighbor has just asked for it, or it isn't its turn yet.
6. **Intact.** A damaged packet, or one from another lesson, never gets into the file and never crashes a machine. Nothing that a program prints ever gets into a copy either.
7. **Limit.** The teacher's machine never sends blocks faster than the limit that it was given. A combined repair counts as one full block.
8. **Shared delay.** A delay that the whole class shares makes nobody a straggler, up to the limit in README.md.
9. **No holdup.** One weak or broken laptop doesn't hold up the rest, whoever joined first, on a slow access point as on a fast one. A healthy one that joined in time isn't slowed by latecomers. This rule has the limits that README.md gives, such as when latecomers still wait for a slow laptop.
10. **Broken.** A laptop that gains nothing can't keep another from finishing, even one whose reports are up to 8 s late, and nobody's losses are measured against its own. It stays on the list, and finishes if it recovers.
11. **Late.** Laptops that are receiving with the class never wait for one whose reports are late. Catch-up does wait for it, and shrinks its rounds, while nobody gains a block.
12. **Rebuilt.** So long as saved blocks read back as they were written, a rebuilt block is the teacher's, byte for byte, or nothing is written.
13. **Usable.** A laptop can use the packet that brings a block that it asked for, so two that it asked for in a round never share one. Combining never keeps a laptop from finishing, even if it has the choice off or its reads always fail, and even if the whole class is like that.
14. **Kept.** A laptop that's started again keeps only blocks of the lesson that it hears, and only those that are still in its draft as it wrote them, even after a power cut. It never asks for a block that it has kept. Being able to carry on costs a laptop that's never stopped at most a tenth more time.
15. **Dropouts.** Short dropouts that the whole class shares make a lesson take at most about half as long again as the same share lost steadily.
16. **Patience.** A laptop with the whole file stops unlisted when, and only when, it has listened for 10 s and heard no poll, block or combined repair of its own lesson. A neighbor's report doesn't show that the teacher is there, and time spent saving or suspended isn't listening. The 10 s before the notice of another lesson are counted in the same way.

## Other rules

### Rounds
- While any laptop is being served, a poll is repeated each reply time until someone answers it, or 10 s pass without a report. The rest then have at least three quarters of a reply time, less however late the teacher's program woke. A repeat isn't a new round, and a laptop ignores one that comes within half a reply time of the last poll that it acted on.
- In one round, a laptop may ask for as many blocks as go out in eight reply times, or for 128 if that's more. They have to lie within 11,200 blocks of its first gap, or 11,192 if it can rebuild.
- A report is dropped if any block has gone out since the poll that it answers, and the laptop asks again at a later poll. In catch-up, the rounds that then wait for that laptop repeat the poll meanwhile, and each later round waits too, for as long as it answers.
- In catch-up, each round whose blocks bring no report of a gain halves how many a laptop may ask for, down to one. Any gain restores the full size.

### Who is moved to catch-up
- A laptop is moved after three setbacks with no good report between them. A setback is any of these:
  - It doesn't answer when it's called on.
  - It gains none of the blocks that have gone out since its last request. In catch-up, one that lacks at most 16 blocks isn't judged so from a round of 128 packets or more.
  - It hears under three quarters of what the typical laptop heard, or in an outnumbered class, of what the best of those who wait heard.
  - It holds an outnumbered class's pace down. That is, a round is too fast for the class, the best of those who wait heard it within a twentieth as well as a slower one, and the laptop heard a twentieth less than that one did.
  - It's receiving with the class, and lacks more blocks than the typical laptop does, by over half of what it may ask for in a round and by over 128.
- The typical laptop is the middle one of the three that each poll calls on, or the better of two. For losses, any that gained nothing is left out, and if that's all of them, the pace stays as it is.
- The class is outnumbered while at least as many laptops wait as are receiving. Three of those who wait are then called on in turn to report.
- Losses are counted in packets, so a sound combined repair counts as one block heard, even at a laptop that has the choice off. Rounds of fewer than 128 packets aren't used to judge losses.
- A laptop that reports more missing blocks than before is moved at once, even if it had finished. One that carries on with all that it had is judged like any other, but counts the packets from before its restart as lost, so restarts in three rounds running may move it.

### The pace
- The pace follows the typical laptop. After each round it goes up by a quarter, unless the round was too fast. It was if over 5% was lost, and among the last nine rounds, each at the faster of the last two rates or above was heard a tenth worse than each at the slower or below. So steady radio loss doesn't slow it, and nor do dropouts.
- After a round that was too fast, the pace goes down by a fifth. But a rate that it has come back up to gets three such rounds first.
- If catch-up begins because the last of the class was moved, and the pace is below the first rate, it starts again from there.
- The rate counts the file's bytes, not headers or polls.

### Combined repairs
- A laptop that has failed to rebuild a block is sent plain ones until it succeeds with a repair that it overhears.
- Any laptop keeps quiet when neighbors have asked for all that it would. One that speaks and can rebuild names their gaps too, so that two of its own aren't combined.
- A laptop that lacks more than it may ask for is taken to lack every block after the last that it names, so none of those is combined with one that it asked for.
- A laptop that's moved to catch-up after it has asked in a round still gets that round's blocks, in packets that it can use.

### The laptop program
- If it can't sync FILE.part, rename it or sync its folder, it says why and exits with 1. When it's the folder's sync that fails, the whole file is left as FILE.
- It refuses a FILE that another run is receiving, and gives up without confirming if FILE.part is removed or replaced.
- To carry on, it notes each block, plain or rebuilt, in FILE.part.kept as soon as it has written it, so closing or killing it loses at most the block in hand. A later run changes neither file until it hears a lesson announced. If it kept every block, it then puts the file in place, and asks for nothing. It prints its "carrying on" line once in a run, and only if it kept any.
- It removes FILE.part.kept if the draft's sync fails, since blocks may then read back well and yet not be on the disk. If it can't write that file, it says so on standard error, once in a run, and still receives the lesson.
- What it would have printed to a stream that leads to FILE.part is lost, as it is for a closed stream in either program.

### The teacher program
- It takes the lesson's id from the file's contents, which is how it carries on after a restart with the laptops that are still running.
- It stops with an error if the file's size has changed since it began, or a block that it's about to send has, plain or combined. To tell, it keeps 8 bytes of memory for each block.
