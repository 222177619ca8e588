# Notes

## Open questions about the spec
- Does a neighbor's report count as hearing something of a laptop's own lesson, in rule 20? It's taken not to, since only the teacher's packets show that the teacher is still there.
- How far does rule 9 go? A slow laptop that came in time gives way only to at least as many latecomers, who hear better than it does, since otherwise a healthy one could be moved by mistake. One that's already catching up keeps them waiting for up to 32 rounds, which the owner has settled as built.

## Rules that must always hold
1. A laptop counts as finished only after it confirms every block, and it confirms only blocks that it has saved. The laptop program confirms only once the file's contents and its name are both on the disk, even for an empty lesson.
2. However many laptops ask for a block in time for a round, it's resent once, plain or in one combined repair: not twice, and not never. A late request for it causes no second resend.
3. A laptop that was moved to catch-up doesn't slow the others, either by its requests or by its losses, and has no say in what's combined.
4. A laptop that was moved to catch-up is never forgotten. It's served as soon as the others are done.
5. A laptop keeps quiet about a gap only if a neighbor has just asked for it, or it isn't its turn yet.
6. A damaged packet, or one from another lesson, never gets into the file and never crashes a machine.
7. The teacher's machine never sends blocks faster than the limit that it was given. A combined repair counts as one full block.
8. A delay that the whole class shares makes nobody a straggler, up to the limit in README.md.
9. One weak or broken laptop doesn't hold up the rest, whoever joined first, on a slow access point as on a fast one. A healthy one that joined in time isn't slowed by latecomers.
10. A laptop that gains nothing can't keep another from finishing, even one whose reports are up to 8 s late. It stays on the list, and finishes if it recovers.
11. Laptops that are receiving with the class never wait for a late one.
12. So long as saved blocks read back as they were written, a rebuilt block is the teacher's, byte for byte, or nothing is written.
13. Two blocks that one laptop asked for in a round never share a packet.
14. Combining never keeps a laptop from finishing, even if it has the choice off or its reads always fail, and even if the whole class is like that.
15. A laptop never asks for a block that it has kept.
16. A laptop that's started again keeps only blocks of the lesson that it hears, and only those that are still in its draft as it wrote them, even after a power cut.
17. Being able to carry on costs a laptop that's never stopped at most a tenth more time.
18. Nothing that a program prints ever gets into a copy.
19. Short dropouts that the whole class shares make a lesson take at most about half as long again as the same share lost steadily.
20. A laptop with the whole file stops unlisted when, and only when, it has listened for 10 s and heard nothing of its own lesson.

## Other rules
- The laptops in a catch-up round set that round's pace. If catch-up begins because the last of the class was moved, and the pace is below the first rate, it starts again from there.
- The library never gives up on a laptop. The C program decides when to stop, and can list who hasn't finished.
- While any laptop is being served, a poll is repeated each reply time until someone answers it. The rest then have at least three quarters of a reply time, less however late the teacher's program woke. A repeat isn't a new round.
- A laptop ignores a repeat that comes within half a reply time of the last poll that it acted on.
- After 10 s without a report from anyone, polls are no longer repeated, and not answering is a setback as usual. So if every laptop that's being served is switched off, those who wait for catch-up may wait that much longer.
- A laptop is moved to catch-up after three setbacks with no good report between them. A setback is not answering when called on, gaining none of the blocks that have gone out since its last request, hearing under three quarters of what the typical laptop heard, holding the pace down, or being far behind.
- A laptop that loses under a quarter of the blocks, or drops out only briefly, may stay with the class.
- In catch-up, a laptop that lacks at most 16 blocks isn't judged to have gained nothing from a round of 128 packets or more.
- A laptop is far behind if it lacks more blocks than the typical laptop does, by over half of what it may ask for in a round and by over 128. That isn't held against one that's catching up.
- The typical laptop is the middle one of the three that each poll calls on, or the better of two. For losses, any that gained nothing is left out, and if that's all of them, the pace stays as it is.
- The class is outnumbered while at least as many laptops wait as are receiving. Three of those who wait are then called on in turn to report, and the class's losses are measured against the best of them too.
- A laptop in an outnumbered class holds the pace down if a round is too fast for the class, the best of those who wait heard it within a twentieth as well as a slower one, and the laptop heard a twentieth less than that one did.
- Losses are counted in packets, so a sound combined repair counts as one block heard, even at a laptop that can't use it or has the choice off. Rounds of fewer than 128 packets aren't used to judge losses.
- A laptop that reports more missing blocks than before has lost some, and is moved to catch-up at once, even if it had finished. Until that report gets through, the teacher still lists it as finished. One that carries on with all that it had is judged like any other, but counts the packets from before its restart as lost, so restarts in three rounds running may move it.
- Catch-up begins when nobody is left receiving. Whoever is moved during it is let in again when it ends, or within 32 rounds.
- A report is dropped if any block has gone out since the poll that it answers. The laptop asks again at a later poll.
- Once nobody is receiving with the class, a dropped report marks its laptop as late. The next round waits for it, or the next in which it's let in if it waits for catch-up, and repeats the poll meanwhile. So does each round after that, for as long as it answers.
- That wait ends when each late laptop has answered, when any laptop reports that it has gained a block, or after 10 s without a report.
- The pace follows the typical laptop. After each round it goes up by a quarter, unless the round was too fast. It was if over 5% was lost, and among the last nine rounds, each at the faster of the last two rates or above was heard a tenth worse than each at the slower or below. Steady radio loss doesn't slow it, and nor do dropouts. Behind a deep queue, or with dropouts, this can take it far above the access point's speed.
- After a round that was too fast, the pace goes down by a fifth. But a rate that it has come back up to gets three such rounds first.
- The lesson is taken to have the access point to itself, so the pace leaves no room for other traffic.
- Everyone on the network is trusted, so no packet is signed.
- The rate counts the file's bytes, not headers or polls. A caller that wakes late may make up 4 ms in a burst, so a stretch of time can hold that much and one block more than the limit.
- In one round, a laptop may ask for as many blocks as go out in eight reply times, or for 128 if that's more. They have to lie within 11,200 blocks of its first gap, or 11,192 if it can rebuild.
- In catch-up, each round whose blocks bring no report of a gain halves how many a laptop may ask for, down to one. After such a round, nothing is combined either. Any gain restores both.
- A combined repair stands for two to twelve blocks. One that's damaged, is from another lesson, names a block outside the lesson or names one twice changes nothing.
- A laptop rebuilds a block only if it lacks just that one of a repair's, and only from blocks that are marked as saved. If a read fails or has the wrong length, nothing is written.
- A laptop can't rebuild if it has the choice off, or from when it fails to rebuild a block until it next succeeds with one that it overhears. Each block that such a laptop asks for goes out plain.
- Any laptop keeps quiet when neighbors have asked for all that it would. One that speaks and can rebuild names their gaps too, so that two of its own aren't combined.
- A laptop that lacks more than it may ask for is taken to lack every block after the last that it names, so none of those is combined with one that it asked for.
- A laptop that's moved to catch-up after it has asked in a round still gets that round's blocks, in packets that it can use.
- The laptop program writes to FILE.part. It syncs that, renames it and syncs its folder, and only then confirms. If any of those fails, it says why and exits with 1. When it's the folder's sync that fails, the whole file is left as FILE. With the whole file, it stops once the teacher lists it as finished, or when it has listened for 10 s and heard no poll, block or combined repair of its lesson. Time spent saving or suspended isn't listening.
- The laptop program refuses a FILE that another run is receiving, and gives up without confirming if FILE.part is removed or replaced. Once it has started, it reads blocks back only to rebuild others, so it wouldn't notice another program writing into FILE.part, and the damage could spread to a rebuilt block.
- The laptop program notes each block, plain or rebuilt, in FILE.part.kept as soon as it has written it, so closing or killing it loses at most the block in hand. It syncs neither file until the draft is whole, so a power cut loses whatever the system hadn't yet written out.
- When it starts, it reads back each block that's noted, and keeps those that are unchanged. It changes neither file until it hears a lesson announced. If that's another lesson, it drops them all and receives that one.
- If it kept any blocks, it prints "carrying on with 2000 of 3572 blocks", with its own numbers, as soon as it hears the lesson announced, and once in a run. If it kept them all, it then puts the file in place, and asks for nothing.
- It removes FILE.part.kept once the file is in place, so a later run receives the lesson afresh. It also does if the draft's sync fails, since blocks may then read back well and yet not be on the disk.
- If it can't write FILE.part.kept, it says so on standard error, once in a run, and still receives the lesson.
- In one run, the laptop program keeps to its first lesson. If it lacks blocks, has listened in vain for 10 s in the same way, and hears another announced, it says so on standard error, at most once in a run, and goes on waiting for its own.
- Both programs work as usual with any of their standard streams closed, and lose what they would have printed there. So does the laptop program if a stream leads to FILE.part.
- A teacher that's restarted remembers nobody.
- The teacher program takes the lesson's id from the file's contents, so a restart carries on with the laptops that are still running.
- The teacher program stops with an error if the file's size has changed since it began, or a block that it's about to send has, plain or combined. To tell, it keeps 8 bytes of memory for each block.
- Just before its last line, the teacher program says how many plain blocks and combined repairs it sent, how many blocks the lesson has, and how many of the packets were combined.
