# Reviews

## 2027-01-08, at f1bb5b3
Two bugs were found. Neither is in `forget`.

### What was tried
All of it ran on the released library, from C.
- 4.5 million calls in 1,500 random sessions, against a separate model of the outcomes, refusals, histories and reports. They mixed every call, with extreme settings, tags and times, gaps, sensor faults and a clock that's set back. No answer differed.
- 2,000 noisy walks of a known weight, at 10 to 100 samples a second. Each was weighed within 1%. Another 10,000 had a second animal (see below).
- 200,000 tags with patterned numbers, histories of 65,535 tied, reversed or shuffled weights, and four weighers on four threads that each enrolled and forgot a million tags. None was slow or leaked.
- Odd and damaged lines in the station's log, and the gaps that README.md and NOTES.md name.

Below, "the walk" has a sample every 20 ms from 0 to 8000. It reads 250 kg from 1000, 500 kg from 2000, 250 kg from 4000 and 0 from 5000. Settings are standard, and the zero is 0.

### Bugs
**1. Replaying a log takes minutes, not seconds, if its reads come before its samples.** This is a month of 500 cattle that cross twice a day and are read ten times in each crossing. It's in the order that you'd get from the reader's file followed by the load cells' file:
```sh
awk -v days=30 'BEGIN {
  for (k = 0; k < days * 1000; k++) for (j = 0; j < 10; j++)
    printf "tag %.0f %d\n", k * 86400 + 1000 + j * 100, k % 500
  for (t = 0; t < days * 86400000; t += 100) {
    p = t % 86400
    printf "load %.0f %d\n", t, 250000 * ((p >= 1000 && p < 4000) + (p >= 2000 && p < 5000))
  }
}' > month.log
time out/station < month.log
```
- **Right:** about 2 s of processor time, which is what the same lines take after `sort -s -n -k2,2`. README.md allows either order, since with no sample yet a read may be any distance ahead.
- **Seen:** 265 s, for the same 30,000 right weights. With `days=7` it's 8.4 s against 0.5 s, and twice the log takes four times as long. Calling the library directly, the month takes 230 s against 0.3 s.

**2. Each grade needs 0.2 s longer on four feet than README.md says.** This one is small. Do the walk with one tag, and shorten its perfectly level 500 kg step.
- **Right:** by the table of grades, `good` from 1 s and `fair` from 0.5 s. README.md and NOTES.md don't say that any of the middle step is left out of the stretch.
- **Seen:** 1000, 1100 and 1180 ms are `fair`, and 500, 600 and 680 ms are rejected as `too_quick`. `good` begins at 1200 ms, and `fair` at 700.

### For the owner to decide
These may be deliberate, but could hurt a user. Each was seen.
1. **A young calf is missed far more often than README.md's "under 4%" suggests.** That figure is for calves of 8% to 40% of the cow's weight, which step on at any time during her crossing. Here an untagged calf stepped on within 2 s either side of a 400 to 650 kg cow, with gaits drawn as in the tests, 2,000 times for each row. A newborn adds at most 10%, so `suspect` doesn't catch it, and if it follows her daily the report would show it as gain.

   | Calf | The cow got a `good` or `fair` weight that's over 2% too high |
   |-|-|
   | 25 to 40 kg | 55% |
   | 40 to 60 kg | 21% |
   | 60 to 100 kg | 9% |
   | 100 to 250 kg | 3% |
2. **Part of an animal can be weighed as a whole one.** A cow that baulks hoof by hoof gets 280 kg, `good`, as README.md says. If she stands with her front feet on while an untagged one puts its own on and backs off, the load is 280, 540 and 280 kg. She gets 540 kg, `good`, even with a history at 510 kg.
3. **A flush can hide a second tag that was read ahead of its samples.** In the walk, push a read of tag 8 at 3000 just after the sample at 80, and flush. Then read tag 7 at 3000 as usual. Tag 7 gets 500 kg, `good`, where without the flush it's `several_tags`.
4. **A wrong clock gives wrong answers with no warning.** With a reader that's 8 s fast and two animals 8 s apart, the 500 kg leader got the follower's 300 kg, `good`. One read that's dated day 10 and pushed before any sample leaves an animal that last came on day 0 not overdue on day 9.
5. **Trouble with the samples costs more than its own crossings.** After one sample that's dated far ahead, every sample is refused until a flush, which station.c doesn't do by itself. If the samples stop for over a minute, every read is `too_early`, so cattle that still come to water become overdue.
6. **`restore` trusts the order, and takes repeats.** Restoring 200 daily weights newest first keeps the oldest 128, and the report has no weight or gain. Restoring 280 kg and 510 kg twice reports 395 kg, where once reports no weight.
7. **station.c takes a damaged line for a whole one,** and exits with 0. A log that's cut off in the middle of a read, at `tag 3000 98200012`, gives the weight to tag 98200012. Whatever follows a zero byte in a line is ignored, so `forget 7`, a zero byte and `8` forgets tag 7.
8. **A stray can come straight back after `forget`,** by a read from the same visit that was still on its way. It's then overdue until it's forgotten again.
9. **The platform can need a visit.** A 20 kg clod blocks it, and so does a reading that recovers after 100 s at 20 kg too low. Just after 60 kg of mud is cleared, a 70 kg calf crosses with no outcome.

On the open question in NOTES.md: a crossing with two tags stays `several_tags` when one is forgotten. That departs from the ticket's words, but is the answer that can't give one animal another's weight.

## 2027-01-08, second review, at c26793c
Five more bugs were found. The code hasn't changed, so the first review's two are still open.

### What was tried
The first review compared the library with a model of its rules. This one mostly compares it with what the simulated animals really did. All of it ran on the released library, from C.
- Close queues, mobs that cross nose to tail with muddy feet, and reads that come before the animal steps on.
- 40,000 lone walks of a known weight: smoothed, ringing, noisy, hurried or slow, at 5 to 1,000 samples a second or unevenly timed. No weight was over 3% out. Another 100,000 went hoof by hoof at random. Of the 4,869 that were weighed, 76 were over 2% out.
- Weeks of animals that drink, grow or waste away, followed through to the report.
- 3,022 saves and restarts as README.md describes, among 150,000 crossings. No outcome or animal's figures differed from those of a weigher that kept running. A shorter run was clean under Valgrind.
- Hosts built as C99, as C++, statically, and with sanitizers, and linking into a shared library. None gave a warning or failed.
- The same log twice, and `tag_delay_ms` from 2 s to its maximum.

"The walk" is as in the first review, with tag 7 read at 3000. Settings are standard unless given, and the zero is 0.

### Bugs
**1. With a longer `tag_lead_ms`, animals in a close queue get the weight of the one ahead.** Set it to 1000. Four cows do the walk with their own weights, and the platform is empty for 0.6 s between them. Each is read just once, 800 ms before she steps on. No read is missed, and the clock is right.

| Tag | Read at | Steps on at | Weighs | Her crossing's outcome |
|-|-|-|-|-|
| 1 | 200 | 1000 | 500 kg | `several_tags` |
| 2 | 4800 | 5600 | 460 kg | **tag 3**, 460 kg, `good` |
| 3 | 9400 | 10200 | 480 kg | **tag 4**, 480 kg, `good` |
| 4 | 14000 | 14800 | 440 kg | `no_tag` |

- **Right:** each gets her own weight, or a rejection. README.md's limits and the header say that a read fits from `tag_lead_ms` before a crossing. By that, two tags fit each middle crossing, and SPEC.md then allows no weight. With 1 s between them, all four do get their own weights.
- **Seen:** the wrong weights go into the histories of tags 3 and 4, and are `good` even after five right ones. It doesn't happen if each cow is read again while she's aboard.
- "Whole span" and "No lost weight" require this answer, and the owner has accepted how a read fits. But the only cost that README.md gives for it is when an animal's own tag is missed. So the owner should see any change to those rules.

**2. Mud at 150 g a second blocks the platform for good, if the queue is nose to tail.** Here 300 cattle cross 3 s apart in mobs of 15, with the platform empty for 1 s between mobs. Each leaves 450 g. One more cow comes alone after an hour.
```sh
awk -v m=15 'BEGIN {
  for (t = 0; t < 3610000; t += 20) {
    g = 0
    for (i = 0; i <= 300; i++) {
      p = t - (i < 300 ? 1000 + 3000 * i + 2000 * int(i / m) : 3600000)
      g += 250000 * ((p >= 0 && p < 3000) + (p >= 1000 && p < 4000)) + 450 * (p >= 2000)
      if (p == 2000) print "tag", t, i
    }
    print "load", t, g
  }
}' | out/station
```
- **Right:** 20 rejections and then the last cow's 500 kg, since README.md says that the zero keeps up "even in a close queue that leaves 150 g a second". With `m=10` she is weighed.
- **Seen:** the tenth outcome, at 424 s, is `too long`, and there's never another. The platform is still `blocked` after the hour. Mobs of 25 do the same at 100 g a second. "Frozen zero" does give the limit on the step after a crossing, which the owner has accepted, but nothing says that it has this result.

**3. A lone animal is `crowded` if a small load lingers for 0.3 s at either end of its crossing.** So a sensor that smooths its readings loses the heaviest animals first. This one smooths over about 0.2 s:
```sh
awk -v kg=900 'BEGIN {
  print "tag 3000 7"
  for (t = 0; t <= 15000; t += 20) {
    g += (kg * 500 * ((t >= 1000 && t < 8000) + (t >= 3000 && t < 10000)) - g) / 10
    printf "load %d %d\n", t, g
  }
}' | out/station
```
- **Right:** about 900 kg. He stands still on four feet for 5 s, and `kg=500` gives 499.1 kg. README.md lists two ways for a lone animal to be `crowded`, and this load has neither a dip nor a pause on one hoof or three.
- **Seen:** `crowded`. Of 1,000 animals of 800 to 1,000 kg, with gaits drawn as in the tests, none was `crowded` with smoothing over 0.1 s, 48% with 0.15 s, and all with 0.2 s.
- The walk is `crowded` too if just the one sample at 600, or the one at 5400, reads 20 kg. That's 4% of the weight, where README.md says that a dip has to be over a tenth.

**4. Replaying a log is also slow if its samples come before its reads.** Set `tag_delay_ms` to 4,294,967,295, so that the crossings wait. Push the month of samples from the first review's bug 1, then one read for each crossing, and flush.
- **Right:** about the 0.3 s that it takes in order of time with the standard delay.
- **Seen:** 67 s for the same 30,000 `good` weights, and 1.9 s for a week. Unlike in the first review's bug, no read is pushed until the samples are done.

**5. A calf that steps off slowly is `zero_shifted`, on a zero that's exactly right.** This one is small. Do the walk with 30, 60 and 30 kg, but have the load fall evenly to 0 from 5000 to 5600.
- **Right:** 60 kg, `good`, as it is if the load reaches 0 at 5400. The empty platform reads exactly 0 before and after.
- **Seen:** `zero_shifted`, which sends the owner looking for mud or a faulty sensor.

### For the owner to decide
These may be deliberate, but could hurt a user. Each was seen.
1. **A reader that reaches a little too far gives wrong weights with the standard settings too.** In bug 1's queue with the standard lead of 500 ms, tags 2, 3 and 4 each get the weight of the cow ahead, `good`.
2. **An animal that's wasting away loses its reported weight, with no warning.** A 500 kg cow that's weighed every second day held steady for a month, and then lost 2% a day. From the sixth day each right weight was `suspect`. From the eighth until she was 377 kg on the fourteenth, the report had no weight for her, and a gain of 0.
3. **An animal whose weights alternate is `suspect` for good.** One that crosses at 400 kg on its way to water and 448 kg on its way back had 57 of its 60 weights graded `suspect`, and no weight or gain after a month. With a drink of 40 kg, all are `good`, and it's reported at 420 kg.
4. **One stamp spoils a long, level stand.** A 500 kg cow that stands still on four feet for 30 s is `unsteady` if the load is 630 kg for 0.1 s in the middle. SPEC.md speaks of looking for stretches, and there's a level one of about 15 s on each side.
5. **station.c never says that the platform is `blocked`,** though README.md says to start from it. In bug 2 it prints nothing more until the log ends, and exits with 0.
6. **A read that's `too_late` doesn't count as a sighting.** An animal that was last seen over two days ago stays overdue if its read arrives 5 s late, though it has just crossed.
7. **A log that's replayed after a flush is counted again.** The walk three times over, with a flush after each, gives a reported weight from a single crossing. Without a flush, a repeat adds no weight.
