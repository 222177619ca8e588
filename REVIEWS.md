# Reviews

## 2027-01-09, at ce7da82
I ran the release library from C in about 5,000 random simulated lessons, with laptops that are weak, late, broken, asleep or restarted, and teachers that restart. I ran the C programs over UDP with repeated kills, another lesson, a damaged record, links, a slow disk and a forged report. The library gave no wrong block, no false "finished" and no panic, and carrying on did what its ticket asks.

Bugs 1 and 2 are given as lessons for tests/room.tests, with `default_pacing()` and `choice: :on`. `usual` is `Desk { loss: 0.02 }`.

### Bugs, worst first
1. **One slow laptop holds up the other 39, if it's the only one that joined in time.**
   - Input: 50 MB on `Air {}`. One laptop is `Desk { ..usual, gap: 10ms }`, and 39 are `Desk { ..usual, opens_at: 15s }`.
   - Right answer: the 39 finish in under two minutes. They take 82 s if that laptop is healthy, and 71 s if it's slow and they're on time. SPEC.md and rule 9 in NOTES.md say that one weak laptop doesn't hold up the rest. One that loses under a quarter may stay with the class, but README.md puts the cost at a third more time, and this one can take only a seventh of what the access point carries.
   - What it did: the 39 finished after **425 s**, or **807 s** with `gap: 20ms`. The slow laptop was never moved, and the whole lesson went at its speed.
   - The C programs do it too. With 20 MB, 2 s to join, and five laptops started after 4 s, those took 171 s beside one that takes a block every 10 ms and drops the rest, and 22 s beside a healthy one.
2. **A laptop that gains nothing turns a slow laptop's four minutes into an hour.**
   - Input: 10 MB on README.md's slow access point, `Air { bytes_per_second: 125_000, queue_size: 256 }`. 38 laptops are `usual`, number 38 is `Desk { ..usual, broken: (0s, 24h) }`, and number 39 is `Desk { ..usual, gap: 30ms }`.
   - Right answer: number 39 finishes within a few minutes. It takes 226 s if number 38 is healthy. README.md says that the blocks of those that gain nothing "can't crowd out another's", and that such a laptop "hardly delays the rest".
   - What it did: number 39 finished after **3,707 s**, which is longer than the period. The teacher sent 1,821,691 packets for 7,143 blocks.
   - In my own simulation, a laptop that only loses half its packets took 334 s on one seed and 2,123 s on another, against 190 s. A slow one whose reports were also 7.5 s late hadn't got 5 MB after 12,000 s, against 437 s, though rule 10 says that it finishes. That was among four laptops that lose 2%, at 3 MB a second with a queue of 256.
3. **In a rehearsal, a laptop with a slow disk may stop without confirming.** This is minor, as I saw it only with LOSS_PERCENT.
   - Input: six laptop programs with LOSS_PERCENT 40, whose draft's sync takes 11 s, and a teacher that polls throughout.
   - Right answer: all six confirm. NOTES.md lets one stop unconfirmed only after 10 s of silence, and there was none.
   - What it did: one printed "the file is whole, but the teacher may not know it" and stopped. The teacher ran on until it was stopped, and listed that one as lacking 2 blocks.

### For the owner to decide
Each of these was tried. Most are described in README.md or NOTES.md, but could hurt a user.
- **Should a restarted laptop drop its blocks without a word when it first hears another lesson?** One had 659 blocks, and heard a smaller class's teacher on the same port. It stopped with "the class has no laptop 3", and was then sent all 2,143 of its own lesson. If its number is in that class, it saves the other lesson as FILE.
- **Should the laptop program check its draft before it confirms?** Five bytes written into FILE.part during a run gave a spoiled copy, which was "saved" and listed as finished. It now has a receipt for each block, but reads them only when it starts.
- **Should it refuse a FILE.part that's a link?** It overwrote the file that the link led to, and left FILE as a link to that. Neither page mentions this.
- **Should latecomers wait 32 rounds behind one slow laptop that's catching up?** Beside one that takes a block every 30 ms, 39 healthy ones needed 96 s for 5 MB, against 7 s.
- **Should restarts slow the pace?** A laptop that was alone, and was restarted every 3 s, took 50 s for 5 MB, against 12 s. With a restart every 10 s, it took 14 s.
- The owner has already accepted two more, which still hold. One forged packet lists a laptop as finished, and a restarted teacher waits for ever for a laptop that had finished.

### What's called proved
All 232 claims still prove with two slips planted: one blames a laptop for gaining nothing even when it gained, and the other makes a laptop ignore its neighbors' requests. README.md called both of those proved, and now doesn't.

## 2027-01-09, second review, at 751977c
The code is unchanged since the review above, so its findings stand, and I looked elsewhere. I ran the release library from C in about 1,700 lessons, in a simulator of my own that gives README.md's 68, 83, 95 and 107 s. They had up to 1,400 laptops, other pacings, reordered packets, losses in bursts, full socket buffers, laptops that can't hear each other, two laptops with one number, and two teachers. None gave a wrongly rebuilt block or a panic. In the 1,500 that were random, every laptop that stayed on got the file.

I also ran the C programs over UDP, in the ways below. Programs built before combined repairs, at 7373659, work with today's in either role, and the copies were exact. I didn't try a full disk, a real power cut or a real access point.

### Bugs, worst first
1. **A laptop that's started with its standard streams closed spoils its copy, and confirms it.**
   - Input: a lesson of 5 MB, and `laptop ADDRESS PORT copy 0 <&- >&- 2>&- &`, as a script might start it in the background. Kill it after 5 s, and start it again the same way.
   - Right answer: an exact copy, or a refusal to start. The ticket says that a laptop carries on with the same arguments, and nothing but the program itself touched the draft.
   - What it did: the copy's first 36 bytes were **"carrying on with 826 of 3572 blocks"** and a newline. Both programs exited with 0, and the teacher printed "1 of 1 laptops finished".
   - It needs no restart of the laptop. With just `>&- 2>&-`, stop the teacher after 3 s, send another lesson for 13 s, and then send the first again. The copy then began with "another lesson is being sent; start again to receive it", and was listed as finished.
2. **Short dropouts that the whole class shares make the lesson take three to seven times as long as steady loss does.**
   - Input: 50 MB, forty laptops that each lose 2%, combining on, `default_pacing()`, and an access point with 1 MB a second and a queue of 64. Every packet is lost for part of each few seconds, whatever the pace, as with interference.
   - Right answer: about the time that the same share of steady loss takes. NOTES.md says that steady radio loss doesn't slow the pace, and these losses don't depend on the pace either. The last column is the same lesson with `slowest` and `first` at 900,000, which shows what the air can carry.
   - What it did: the pace stayed far below the access point's speed. No laptop was moved in the runs with regular dropouts, and the copies were whole.

     | Dropouts | It took | Same share lost steadily | With the pace held up |
     |-|-|-|-|
     | 0.4 s in every 4 s | **253 s** | 83 s | 74 s |
     | 1 s in every 3 s | **502 s** | 133 s | 103 s |
     | 0.8 s in every 2 s | **1,021 to 1,112 s** | 147 s | 119 s |

   - They needn't be regular. With the second row's dropouts and gaps each varied at random by up to half, ten seeds took 195 to 757 s. Some rhythms cost little: 1 s in every 10 s took 77 s.
   - The C programs do it too. With 20 MB, five laptops and sends dropped by the clock, the first two rows took 75 s and 205 s, against 29 s and 37 s for steady loss. The third was no worse than steady loss there.

### For the owner to decide
Each of these was tried.
- **Should the teacher's program notice that its lesson was saved over?** I renamed a new file onto the lesson's name during a run, as many editors do. The laptop got the old version, and was listed as finished without a word. test/meddling.sh covers this, but README.md says only that the program "stops if the lesson changes".
- **Should a second teacher's program for the same lesson be refused?** I started one 3 s after the first. All six copies were exact, but the second was still running when I stopped it after a minute, and listed all six as lacking about 400 blocks.
- **Should a FILE that's a folder be refused at the start?** The laptop received the whole lesson, and only then stopped with "Is a directory". The teacher went on waiting for it.
- **Should two slow laptops be able to hold up the latecomers?** SPEC.md speaks only of one. With two that take a block every 10 ms, and 38 healthy ones that were 15 s late, the healthy ones needed up to 392 s for 50 MB. Whoever fixes bug 1 of the first review should try this too.
- **Should a rebuilt block be checked?** One flipped bit in one read gave a copy with a wrong byte, which was "saved" and listed as finished. README.md warns of this under "Rebuilding trusts the laptop's disk".
