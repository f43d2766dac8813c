# Notes

## Rules that must always hold
1. **One tag.** A weight is assigned only when exactly one tag fits the crossing, and no other was read during it or up to `tag_lead_ms` before it. A tag that was read counts here even if that was in an earlier crossing, or it has since been forgotten. Between flushes one read never fits two crossings, and even across a flush, a weight is never named by a read that fits another.
2. **Frozen zero.** The zero is never adjusted while an animal is detected on the platform, or at any other time that a crossing is under way, whoever asks.
3. **Keeps up.** The zero keeps up with 150 g of mud a second, through sound crossings that each leave less than `detect_grams`, with the platform empty for a second between them.
4. **One result.** Each crossing yields one result: none is lost, given twice or taken back.
5. **Clean history.** A rejected crossing never alters an animal's history.
6. **Four feet.** A weight is that of one whole animal, as far as the load can show: not of its front half, nor of it and a calf. The limit is an animal that baulks hoof by hoof. Her front half gets a weight, which has to be `suspect` if most of her recent weights are whole ones.
7. **Whole roll.** Every animal on the roll is in every report exactly once.
8. **One wrong weight** never puts an animal's reported weight outside the range of its other usable ones.
9. **Forgotten.** A forgotten tag is in no report, and has no history, until it's enrolled again. So a read from before it was forgotten never names a weight.
10. **No side effects.** Setting the zero loses or alters no outcome, tag read or history. Neither a report nor setting last seen alters an outcome, a history or the zero, then or later. Forgetting a tag alters no outcome that's ready, and takes away no other animal or any of its weights.
11. **Harmless refusal.** A refused sample, zero, read, saved weight, last-seen time or report changes nothing, and never aborts the host.
12. **Either order.** Whether a log's reads or its samples come first changes no outcome, so long as every read is accepted before its crossing is judged.

## Other rules
### Crossings
- A crossing is one unbroken spell of load, however many animals make it. It ends after half a second below `detect_grams`. Even a knock is a crossing, and gets its rejection.
- A reading outside the sensor's range counts as a load. It holds the zero, and gives a `sensor_fault` outcome even if no animal was there.
- A gap at either end of a crossing makes it `interrupted`, as one inside it does. So does stepping on within `tag_lead_ms` of the first sample after a flush.
- If several reasons apply, trouble with the samples is reported first, then a load that's too brief or too light to measure, then a shifted zero, then the load's shape, and then the tags.
- Samples may share a time. Time only passes with them, so without them outcomes wait and reads are kept.

### The load's shape
- An animal has to pause for about 0.3 s on its front feet, and again on its hind feet. A calf under about 45 kg may be too light for that to show, with the standard `detect_grams`.
- A pause isn't a sign of a second animal if the load drops under 1% of the weight during it, or it's only a smoothed reading that's settling or dying away.
- A dip makes a crossing `crowded` if on both sides the load is over half as high again, and higher by over a tenth of the weight.
- A load that averages less than `detect_grams` is `incomplete`.

### The zero
- Once a crossing with sound samples is over, the zero makes up the time that it was frozen, as far as both the last half second and the latest reading bear out. It then falls by no more than a quarter of `detect_grams`. It makes up nothing for any other crossing, or for a gap in the samples.
- A zero outside the sensor's range is refused.

### Reads
- A read that's `too_late` for one crossing doesn't count in the next one's lead either.
- A read that's `too_early` may be pushed again once the samples catch up. With no sample since the start or the last flush, none is too early.
- Reads may come in any order. So a log can be replayed with all of its reads first, or with its samples first if `tag_delay_ms` is longer than the log and a flush follows the reads. What's waiting takes about 50 MB for 30,000 crossings.
- A flush drops the reads that are left over, even those that were pushed ahead of their samples.
- A crossing is `no_tag` if every read in it or its lead has since been forgotten, or is no later than the end of the crossing before. So forgetting one of two tags leaves it `several_tags`, and forgetting both makes it `no_tag`.

### Histories and the report
- A weight's time is the start of its crossing. A full history drops the weight that was added first, whatever its time.
- An animal's recent weights are those of its last five that are within 14 days of the crossing.
- Every call refuses a negative time. After that, `restore` refuses a weight that isn't positive, and then a grade that doesn't exist. Other damage goes unnoticed.
- A read is a sighting at once, even if it fits a rejected crossing or none. A read or a restored weight only moves last seen later, and a crossing's weight never moves it. A time that the host sets isn't a read, and fits no crossing.
- A forgotten tag is enrolled again whatever the time of the read, restored weight or last seen that's accepted for it. Forgetting a tag that isn't on the roll does nothing.
- A weight is usable in a report if it isn't `suspect` or later than the report. It counts once its outcome is ready, whether or not the host has taken it.
- A gain is the change in median weight between two thirds, over the days between their median times, which have to be at least 14. The thirds go by time, with ties in the history's order, and their size is rounded down.
- A report is in rising order of tag. Each of the herd's means is over the animals that have that figure, overdue or not.
- The median of an even count is the mean of the middle two, rounded down. Gains and means are rounded toward zero.

### The station
- A line is bad if it has no newline or has a zero byte. A carriage return before the newline is allowed.
