# Reviews

## 2027-01-09, at ce7da82
I ran the release library from C in about 5,000 random simulated lessons, with laptops that are weak, late, broken, asleep or restarted, and teachers that restart. I ran the C programs over UDP with repeated kills, another lesson, a damaged record, links, a slow disk and a forged report. The library gave no wrong block, no false "finished" and no panic, and carrying on did what its ticket asks.

Bugs 1 and 2 are given as lessons for tests/room.tests, with `default_pacing()` and `choice: :on`. `usual` is `Desk { loss: 0.02 }`.

### Bugs, worst first
1. **One slow laptop holds up the other 39, if it's the only one that joined in time.**
   - Input: 50 MB on `Air {}`. One laptop is `Desk { ..usual, gap: 10ms }`, and 39 are `Desk { ..usual, opens_at: 15s }`.
   - Right answer: the 39 finish in under two minutes. They take 82 s if that laptop is healthy, and 71 s if it's slow and they're on time. SPEC.md and rule 9 in NOTES.md say that one weak laptop doesn't hold up the rest. One that loses under a quarter may stay with the class, but README.md puts the cost at a third more time, and this one can take only a seventh of what the access point carries.
   - What it did: the 39 finished after **425 s**, or **807 s** with `gap: 20ms`. The slow laptop was never moved, and the whole lesson went at its speed.
   - The C programs do it too. With 20 MB, 2 s to join, and five laptops started after 4 s, those took 171 s beside one that takes a block every 10 ms and drops the rest, and 22 s beside a healthy one.
2. **A laptop that gains nothing turns a slow laptop's four minutes into an hour.**
   - Input: 10 MB on README.md's slow access point, `Air { bytes_per_second: 125_000, queue_size: 256 }`. 38 laptops are `usual`, number 38 is `Desk { ..usual, broken: (0s, 24h) }`, and number 39 is `Desk { ..usual, gap: 30ms }`.
   - Right answer: number 39 finishes within a few minutes. It takes 226 s if number 38 is healthy. README.md says that the blocks of those that gain nothing "can't crowd out another's", and that such a laptop "hardly delays the rest".
   - What it did: number 39 finished after **3,707 s**, which is longer than the period. The teacher sent 1,821,691 packets for 7,143 blocks.
   - In my own simulation, a laptop that only loses half its packets took 334 s on one seed and 2,123 s on another, against 190 s. A slow one whose reports were also 7.5 s late hadn't got 5 MB after 12,000 s, against 437 s, though rule 10 says that it finishes. That was among four laptops that lose 2%, at 3 MB a second with a queue of 256.
3. **In a rehearsal, a laptop with a slow disk may stop without confirming.** This is minor, as I saw it only with LOSS_PERCENT.
   - Input: six laptop programs with LOSS_PERCENT 40, whose draft's sync takes 11 s, and a teacher that polls throughout.
   - Right answer: all six confirm. NOTES.md lets one stop unconfirmed only after 10 s of silence, and there was none.
   - What it did: one printed "the file is whole, but the teacher may not know it" and stopped. The teacher ran on until it was stopped, and listed that one as lacking 2 blocks.

### For the owner to decide
Each of these was tried. Most are described in README.md or NOTES.md, but could hurt a user.
- **Should a restarted laptop drop its blocks without a word when it first hears another lesson?** One had 659 blocks, and heard a smaller class's teacher on the same port. It stopped with "the class has no laptop 3", and was then sent all 2,143 of its own lesson. If its number is in that class, it saves the other lesson as FILE.
- **Should the laptop program check its draft before it confirms?** Five bytes written into FILE.part during a run gave a spoiled copy, which was "saved" and listed as finished. It now has a receipt for each block, but reads them only when it starts.
- **Should it refuse a FILE.part that's a link?** It overwrote the file that the link led to, and left FILE as a link to that. Neither page mentions this.
- **Should latecomers wait 32 rounds behind one slow laptop that's catching up?** Beside one that takes a block every 30 ms, 39 healthy ones needed 96 s for 5 MB, against 7 s.
- **Should restarts slow the pace?** A laptop that was alone, and was restarted every 3 s, took 50 s for 5 MB, against 12 s. With a restart every 10 s, it took 14 s.
- The owner has already accepted two more, which still hold. One forged packet lists a laptop as finished, and a restarted teacher waits for ever for a laptop that had finished.

### What's called proved
All 232 claims still prove with two slips planted: one blames a laptop for gaining nothing even when it gained, and the other makes a laptop ignore its neighbors' requests. README.md called both of those proved, and now doesn't.
