# Reviews

## 2027-01-08, at f1bb5b3
Two bugs were found. Neither is in `forget`.

### What was tried
All of it ran on the released library, from C.
- 4.5 million calls in 1,500 random sessions, against a separate model of the outcomes, refusals, histories and reports. They mixed every call, with extreme settings, tags and times, gaps, sensor faults and a clock that's set back. No answer differed.
- 2,000 noisy walks of a known weight, at 10 to 100 samples a second. Each was weighed within 1%. Another 10,000 had a second animal (see below).
- 200,000 tags with patterned numbers, histories of 65,535 tied, reversed or shuffled weights, and four weighers on four threads that each enrolled and forgot a million tags. None was slow or leaked.
- Odd and damaged lines in the station's log, and the gaps that README.md and NOTES.md name.

Below, "the walk" has a sample every 20 ms from 0 to 8000. It reads 250 kg from 1000, 500 kg from 2000, 250 kg from 4000 and 0 from 5000. Settings are standard, and the zero is 0.

### Bugs
**1. Replaying a log takes minutes, not seconds, if its reads come before its samples.** This is a month of 500 cattle that cross twice a day and are read ten times in each crossing. It's in the order that you'd get from the reader's file followed by the load cells' file:
```sh
awk -v days=30 'BEGIN {
  for (k = 0; k < days * 1000; k++) for (j = 0; j < 10; j++)
    printf "tag %.0f %d\n", k * 86400 + 1000 + j * 100, k % 500
  for (t = 0; t < days * 86400000; t += 100) {
    p = t % 86400
    printf "load %.0f %d\n", t, 250000 * ((p >= 1000 && p < 4000) + (p >= 2000 && p < 5000))
  }
}' > month.log
time out/station < month.log
```
- **Right:** about 2 s of processor time, which is what the same lines take after `sort -s -n -k2,2`. README.md allows either order, since with no sample yet a read may be any distance ahead.
- **Seen:** 265 s, for the same 30,000 right weights. With `days=7` it's 8.4 s against 0.5 s, and twice the log takes four times as long. Calling the library directly, the month takes 230 s against 0.3 s.

**2. Each grade needs 0.2 s longer on four feet than README.md says.** This one is small. Do the walk with one tag, and shorten its perfectly level 500 kg step.
- **Right:** by the table of grades, `good` from 1 s and `fair` from 0.5 s. README.md and NOTES.md don't say that any of the middle step is left out of the stretch.
- **Seen:** 1000, 1100 and 1180 ms are `fair`, and 500, 600 and 680 ms are rejected as `too_quick`. `good` begins at 1200 ms, and `fair` at 700.

### For the owner to decide
These may be deliberate, but could hurt a user. Each was seen.
1. **A young calf is missed far more often than README.md's "under 4%" suggests.** That figure is for calves of 8% to 40% of the cow's weight, which step on at any time during her crossing. Here an untagged calf stepped on within 2 s either side of a 400 to 650 kg cow, with gaits drawn as in the tests, 2,000 times for each row. A newborn adds at most 10%, so `suspect` doesn't catch it, and if it follows her daily the report would show it as gain.

   | Calf | The cow got a `good` or `fair` weight that's over 2% too high |
   |-|-|
   | 25 to 40 kg | 55% |
   | 40 to 60 kg | 21% |
   | 60 to 100 kg | 9% |
   | 100 to 250 kg | 3% |
2. **Part of an animal can be weighed as a whole one.** A cow that baulks hoof by hoof gets 280 kg, `good`, as README.md says. If she stands with her front feet on while an untagged one puts its own on and backs off, the load is 280, 540 and 280 kg. She gets 540 kg, `good`, even with a history at 510 kg.
3. **A flush can hide a second tag that was read ahead of its samples.** In the walk, push a read of tag 8 at 3000 just after the sample at 80, and flush. Then read tag 7 at 3000 as usual. Tag 7 gets 500 kg, `good`, where without the flush it's `several_tags`.
4. **A wrong clock gives wrong answers with no warning.** With a reader that's 8 s fast and two animals 8 s apart, the 500 kg leader got the follower's 300 kg, `good`. One read that's dated day 10 and pushed before any sample leaves an animal that last came on day 0 not overdue on day 9.
5. **Trouble with the samples costs more than its own crossings.** After one sample that's dated far ahead, every sample is refused until a flush, which station.c doesn't do by itself. If the samples stop for over a minute, every read is `too_early`, so cattle that still come to water become overdue.
6. **`restore` trusts the order, and takes repeats.** Restoring 200 daily weights newest first keeps the oldest 128, and the report has no weight or gain. Restoring 280 kg and 510 kg twice reports 395 kg, where once reports no weight.
7. **station.c takes a damaged line for a whole one,** and exits with 0. A log that's cut off in the middle of a read, at `tag 3000 98200012`, gives the weight to tag 98200012. Whatever follows a zero byte in a line is ignored, so `forget 7`, a zero byte and `8` forgets tag 7.
8. **A stray can come straight back after `forget`,** by a read from the same visit that was still on its way. It's then overdue until it's forgotten again.
9. **The platform can need a visit.** A 20 kg clod blocks it, and so does a reading that recovers after 100 s at 20 kg too low. Just after 60 kg of mud is cleared, a 70 kg calf crosses with no outcome.

On the open question in NOTES.md: a crossing with two tags stays `several_tags` when one is forgotten. That departs from the ticket's words, but is the answer that can't give one animal another's weight.
