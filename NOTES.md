# Notes

## Open questions
- **Do the thresholds suit real cattle?** The spec gives no numbers and no recordings. Those in src/shape.stet come from a simulated walk, on a platform long enough for all four feet.
- **Can anything show that a cow baulked?** One that puts her front feet on a hoof at a time, and backs off the same way, makes the three steps of a light animal. The load can't tell them apart, so the library doesn't guess. A sensor at the exit could.
- **Where is the tag reader?** It's taken to be beside the platform, so a read fits from `tag_lead_ms` before a crossing until its end. If the animal's own tag is missed and a bystander's is read, or that of the animal that has just stepped off, exactly one tag fits, and only the `suspect` grade can show the mistake.
- **Should a flush weigh a crossing that's still waiting for late reads?** It does, so that the last animal before a shutdown isn't lost. A second tag that the host hasn't pushed yet is then missed. The alternative is to reject that crossing.
- **Should an unlikely weight be rejected?** It's graded `suspect` and kept in the history. Rejections can't alter a history, so otherwise one wrong first weight would shut out the right ones. The cost is that after one whole weight, a second baulk is `good`, and her next whole weight is `suspect`.

## Rules that must always hold
1. **One tag.** A weight is assigned only when exactly one tag fits the crossing.
2. **Frozen zero.** The zero is never adjusted while an animal is detected on the platform, or at any other time that a crossing is under way, whoever asks.
3. **One result.** Each crossing yields one result: none is lost, and none is given twice.
4. **Clean history.** A rejected crossing never alters an animal's history.
5. **No borrowed tag.** Between flushes, one read never fits two crossings. Even across a flush, a weight is never named by a read that fits another crossing.
6. **Four feet.** A weight is that of one whole animal, as far as the load can show: not of its front half, nor of it and a calf. The limit is an animal that baulks hoof by hoof. Her front half gets a weight, which has to be `suspect` if most of her recent weights are whole ones.
7. **Only the zero.** Setting the zero loses or alters no outcome, tag read or history.
8. **Harmless refusal.** A refused zero, read or saved weight changes nothing, and never aborts the host.

## Other rules
- A crossing is one unbroken spell of load, however many animals make it. It ends after half a second below `detect_grams`. Even a knock is a crossing, and gets its rejection.
- A reading outside the sensor's range counts as a load. It holds the zero, and gives a `sensor_fault` outcome even if no animal was there.
- A gap of over 200 ms between samples, in a crossing or at either end of it, makes it `interrupted`. So does starting or flushing with an animal aboard, or stepping on within `tag_lead_ms` of the first sample after a flush.
- Unless the host sets it, the zero moves at most 200 g a second, so it takes five minutes to catch up after 60 kg of mud is cleared. Crossings in that time may be `zero_shifted`.
- Once a crossing with sound samples is over, the zero makes up the time that it was frozen, as far as both the last half second and the latest reading bear out.
- A load that dips and rises again is `crowded`, if on both sides it's over half as high again, and higher by over a tenth of the weight. That includes an animal that steps back and tries again.
- An animal has to pause for about 0.3 s on its front feet, and again on its hind feet. A calf under about 45 kg may be too light for that to show, with the standard `detect_grams`. One that pauses as long on one hoof or on three is `crowded`.
- A load that averages less than `detect_grams` gets no weight, and is `incomplete`.
- If several reasons apply, trouble with the samples is reported first, then a load that's too brief or too light to measure, then a shifted zero, then the load's shape, and then the tags.
- Samples may share a time. An older one is refused, and so is a read that's no later than the end of a crossing that already has its outcome. An outcome is never taken back.
- Time only passes with samples, so without them outcomes wait and reads are kept. A flush drops the reads that are left over.
- An animal's recent weights are those of its last five that are within 14 days of the crossing.
