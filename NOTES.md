# Notes

## Rules that must always hold
1. **One tag.** A weight is assigned only when exactly one tag fits the crossing, and no other was read during it or up to `tag_lead_ms` before it. A tag that was read counts here even if that was in an earlier crossing, or it has since been forgotten. Between flushes one read never fits two crossings, and even across a flush, a weight is never named by a read that fits another.
2. **Frozen zero.** The zero is never adjusted while an animal is detected on the platform, or at any other time that a crossing is under way, whoever asks.
3. **Keeps up.** The zero keeps up with 150 g of mud a second, through sound crossings that each leave less than `detect_grams`, with the platform empty for a second between them.
4. **One result.** Each crossing yields one result: none is lost, given twice or taken back.
5. **Clean history.** A rejected crossing never alters an animal's history.
6. **Four feet.** A weight is that of one whole animal, as far as the load can show: not of its front half, nor of it and a calf. The limit is an animal that baulks hoof by hoof. Her front half gets a weight, which has to be `suspect` if most of her recent weights are whole ones.
7. **Whole roll.** Every animal on the roll is in every report exactly once.
8. **One wrong weight** never puts an animal's reported weight outside the range of its other usable ones.
9. **Forgotten.** A forgotten tag is in no report, and has no history, until it's enrolled again. So a read from before it was forgotten never names a weight.
10. **No side effects.** Setting the zero loses or alters no outcome, tag read or history. Neither a report nor setting last seen alters an outcome, a history or the zero, then or later. Forgetting a tag alters no outcome that's ready, and takes away no other animal or any of its weights.
11. **Harmless refusal.** A refused sample, zero, read, saved weight, last-seen time or report changes nothing, and never aborts the host.
12. **Either order.** Whether a log's reads or its samples come first changes no outcome, so long as every read is accepted before its crossing is judged.

## Other rules
- A crossing is one unbroken spell of load, however many animals make it. It ends after half a second below `detect_grams`. Even a knock is a crossing, and gets its rejection.
- A reading outside the sensor's range counts as a load. It holds the zero, and gives a `sensor_fault` outcome even if no animal was there.
- A gap of over 200 ms between samples, in a crossing or at either end of it, makes it `interrupted`. So does starting or flushing with an animal aboard, or stepping on within `tag_lead_ms` of the first sample after a flush.
- Once a crossing with sound samples is over, the zero makes up the time that it was frozen, as far as both the last half second and the latest reading bear out.
- An animal has to pause for about 0.3 s on its front feet, and again on its hind feet. A calf under about 45 kg may be too light for that to show, with the standard `detect_grams`.
- A pause isn't a sign of a second animal if the platform is empty during it, or it's only a smoothed reading that's settling or dying away.
- A load that averages less than `detect_grams` gets no weight, and is `incomplete`.
- If several reasons apply, trouble with the samples is reported first, then a load that's too brief or too light to measure, then a shifted zero, then the load's shape, and then the tags.
- Samples may share a time. An older one is refused, and so is a read that's no later than the end of a crossing that already has its outcome, even if it's in the next one's lead.
- Time only passes with samples, so without them outcomes wait and reads are kept. A flush drops the reads that are left over.
- An animal's recent weights are those of its last five that are within 14 days of the crossing.
- A crossing's weight never moves last seen, so a time that the host sets back stands until the next read or restored weight.
- A weight counts in a report once its outcome is ready, whether or not the host has taken it.
- Forgetting one of a crossing's two tags leaves it `several_tags`, and forgetting both makes it `no_tag`.
- A forgotten tag is enrolled as a new animal by a read, a restored weight or a last-seen time that's accepted afterward, whatever its time.
