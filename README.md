# Walk-over cattle weigher
A library that weighs cattle as they walk over a platform on their way to water. Your C program keeps the hardware and the uplink, and pushes load samples and timed ear tag reads. The library finds the crossings, follows the empty weight as mud builds up, and gives one outcome for each crossing: a tagged weight with a grade, or the reason why it couldn't be used. It also reports on the herd: each animal's weight and gain, and who hasn't come to water.

## Try it
```sh
stet release weigher.stet --lib c -o out
cc -O2 -iquote out hosts/c/station.c out/libweigher.a -pthread -o out/station
awk -f hosts/c/morning.awk | out/station
```
That runs a small caller, [station.c](hosts/c/station.c), on a simulated minute at the trough:
```
#1 at 2.0 s: 982000123456001 weighs 512.1 kg (good)
#2 at 10.0 s: 982000123456002 weighs 347.8 kg (fair)
#3 at 18.0 s: rejected (crowded)
#4 at 26.0 s: rejected (incomplete)
#5 at 34.0 s: rejected (several tags)
#6 at 42.0 s: 982000123456006 weighs 890.2 kg (good)
#7 at 50.0 s: rejected (no tag)
```
Its log's lines are `load MILLISECONDS GRAMS`, `tag MILLISECONDS TAG`, `zero GRAMS`, `flush`, `seen MILLISECONDS TAG`, `forget TAG` and `report MILLISECONDS`. A bad line does nothing, is reported on standard error, and makes the exit status 1. That includes a last line with no newline, and any line with a zero byte. A report looks like this:
```
7: 406.0 kg, +500 g/day, last seen at 1382400.0 s
9: no weight, no gain, last seen at 0.0 s, overdue
herd: 2 head, 1 overdue, 406.0 kg, +500 g/day
```

## Calling it
Start from station.c. The header, out/weigher.h, explains every setting and reason. Loads are in grams, and times are in milliseconds on one clock. Use Unix time if histories are to outlast a restart.

| Call | What it does |
|-|-|
| `weigher_standard_settings()` | Gives settings to adjust. Set `max_animal_grams` just above your heaviest animal, and `tag_lead_ms` to suit your reader (see Limits). |
| `weigher_Weigher_new(&settings, zero)` | Makes a weigher. `zero` is what the empty platform reads. |
| `weigher_Weigher_push_sample(&w, ms, grams)` | Takes a sample, and says whether the platform is `empty`, `occupied` or `blocked`. Push at least 10 a second, in order. |
| `weigher_Weigher_push_tag(&w, ms, tag)` | Takes a read. It may come up to 60 s before its samples, or 2 s after them. One that's further ahead is refused as `too_early`, and counts for nothing unless you push it again once the samples catch up. With no sample since the start or the last flush, there's no such limit. |
| `weigher_Weigher_next_outcome(&w)` | Gives the oldest outcome that you haven't taken. One is ready 2 s after its crossing ends. |
| `weigher_Weigher_flush(&w)` | Settles every crossing now. Call it before you shut down or set the clock back. Push every sample and read that you have first, since it doesn't wait for a second tag. |
| `weigher_Weigher_set_zero(&w, grams)` | Puts a wrong zero right, given what the empty platform reads. It refuses a value outside the sensor's range, and any other while the platform is `occupied` or `blocked`. To free a blocked platform that you know is empty, flush and then set the zero, with no sample in between. |
| `weigher_Weigher_zero(&w)`, `weigher_Weigher_history(&w, tag)` | Give the zero, and an animal's last 128 weights. |
| `weigher_Weigher_restore(&w, ms, &saved)` | Puts a weight that you saved back in a history, from a `weigher_SavedWeight`. It refuses a negative time, then a weight that isn't positive, and then a grade that doesn't exist. Other damage goes unnoticed. The library saves nothing itself. |
| `weigher_Weigher_set_last_seen(&w, ms, tag)` | Replaces the time when an animal was last seen, even with an earlier one, and enrolls it if it's new. Use it after a restart, and for new cattle that may never find the water. It isn't a read, and fits no crossing. It refuses a negative time. |
| `weigher_Weigher_forget(&w, tag)` | Takes an animal off the roll and empties its history, even during a crossing. It does nothing if the tag isn't on the roll. |
| `weigher_Weigher_report(&w, now_ms)` | Reports on the herd, even during a crossing. It refuses a negative time. Free the report with `weigher_drop_Report`. |
| `weigher_drop_Weigher(&w)` | Frees the weigher. |

The 60 s, the 2 s and the 128 are the settings `tag_ahead_ms`, `tag_delay_ms` and `history_size`. Use a weigher from one thread at a time, and not from an interrupt, since it allocates. A week of 100 samples a second with 500 cattle takes about 2 s of processor time and 250 KB of heap. 5,000 full histories take 22 MB, and a report on them takes about 30 ms.

To replay a log, push its lines in order of time, or all of its reads first. Or push all of its samples first, with a `tag_delay_ms` that's longer than the log, and flush after the reads. The reads may be in any order. Each way gives the same outcomes in about the same time, though what's waiting takes memory: about 50 MB for 30,000 crossings.

## Grades
One animal loads the platform in three steps: front feet, all four, hind feet. Its weight is the mean of the middle stretch.

| Grade | The stretch lasts | Its load swings | Its half-second mean drifts | The empty platform is then off the zero |
|-|-|-|-|-|
| `good` | 1 s or more | up to 15% of the weight | up to 3% | by up to 1% |
| `fair` | 0.5 s or more | up to 25% | up to 6% | by up to 3% |

Anything worse is rejected. Either grade becomes `suspect` if the weight is over 10% away from most of the animal's recent ones. A `suspect` weight is still given, and kept in the history, or one wrong first weight would shut out the right ones.

## The report
An animal joins the roll once a read of its tag is accepted, a weight is restored for it or you set its last seen. It stays until you forget it. A read counts at once, even if it fits a rejected crossing or none, and still counts after a flush. A read or a restored weight only ever moves last seen later.

A report has each animal on the roll, in rising order of tag, with its `tag`, its `last_seen` and these:

| Field | What it is | It's none with |
|-|-|-|
| `is_overdue` | Whether last seen is more than `overdue_ms` from now, which is 48 hours as standard. That's in either direction, so that a wrong clock can't hide a missing animal. | |
| `grams` | The median of its usable weights that are at most 7 days old. | Fewer than three weights. |
| `gain` | Grams a day, from its usable weights that are at most 42 days old, in order of time, with ties in the history's order. The oldest third and the newest, rounding that count down, each give a median weight and a median time. It's the change in weight over the days between those times, fractions included. | Fewer than nine weights, or those times under 14 days apart. |

A usable weight is in the history, isn't `suspect`, and is no later than now. For the herd, there's `head_count`, `overdue_count`, `mean_grams` and `mean_gain`. Each mean is over the animals that have that figure, overdue or not, and is none if no animal has it. In C, none is an `is_some` of false. The median of an even count is the mean of the middle two, rounded down. Gains and means are rounded toward zero.

## Taking an animal off the roll
Call `forget` with the tag of an animal that's been sold, or of a stray. It leaves the report and the herd's counts and means, and its history is emptied for good. **If you want that history, save it first.** Copy the entries that `history` gives, since its slice isn't valid once the weigher changes. Remove the animal from what you've saved for a restart too, or restoring that brings it back.

The reads of it that were accepted so far no longer name a weight, whatever their times. A crossing that has no outcome yet, and could be weighed, is `no_tag` if it has only such reads. If another tag fits it too, and that one's read stands, it's still `several_tags`, since the animal aboard may have been the forgotten one. An outcome that's already ready stays as it is, so you may still take one with the forgotten tag.

It isn't a ban. A read, a restored weight or a last-seen time that's accepted afterward enrolls the tag as a new animal, with none of its old weights or its old last seen. That includes a late read from before you forgot it.

## What to save for a restart
Flush and take the outcomes. Then save the zero, each `tag` and `last_seen` in a report, and each of those animals' `history`. An animal with no weights needs saving too, or it drops off the roll and is never overdue.

To start again, make a weigher with your settings and that zero, and `restore` each history in the order that it had. Call `set_last_seen` for each animal **last**. A weight's time is the start of its crossing, which may be later than last seen, so restoring it afterward could move that time.

## What's proved
These hold for any settings, samples and reads, in any order. Only reads that were accepted since the last flush count toward a crossing. A flush drops the rest, even those that were pushed ahead of their samples.
- **One tag.** If an outcome has a weight, its tag was read in the outcome's span, after `tags_after` and up to `end`. No other tag was read during the crossing or up to `tag_lead_ms` before it, not even in an earlier crossing, or one that has since been forgotten.
- **Whole span.** That span begins exactly `tag_lead_ms` before the crossing's first load, and ends with its last. It begins later only to leave out the crossing before, so between flushes no read fits two crossings.
- **No lost weight.** A crossing does get a weight if its samples are sound, its load passes as one animal's, one tag fits it, and no other was read during it or up to `tag_lead_ms` before it. If that tag was forgotten, it has to fit by a read that was accepted afterward.
- **Sound samples.** A crossing's samples are sound if they're all in range, with no gap over 200 ms in the crossing or at either end of it. The crossing also has to last no longer than `max_crossing_ms`, and not be cut short by a flush. It can't begin with the very first sample, nor within `tag_lead_ms` of the first after a flush.
- **No lost read.** A read is refused exactly when its time is negative, no later than the end of a crossing that has its outcome, or over `tag_ahead_ms` after the latest sample. Crossings and samples from before the last flush don't count.
- **Three steps.** A weight is from `detect_grams` to `max_animal_grams`. The recorded load, which is a mean for each 50 ms, stayed within a quarter of the weight for half a second, and at 25% to 76% of it for 0.3 s both before and after. It never fell to a tenth of the weight between two loads of over a fifth.
- **Frozen zero.** A sample that's `detect_grams` or more above the zero, or outside the sensor's range, begins or continues a crossing, and no call can change the zero until that crossing is over or flushed. The sample that shows it's over may move the zero by 200 g for each second that the crossing lasted, but down by no more than a quarter of `detect_grams`, and only if the crossing's samples were sound. Any other sample moves it by at most 40 g. A sample only ever moves it toward the reading, and nothing else but `set_zero` moves it.
- **Keeps up.** When a crossing with sound samples is over, the zero does rise by what it left behind, up to 200 g for each second that it lasted. What it left is the least of the latest reading and the last half second's recorded load.
- **Only the zero.** `set_zero` succeeds exactly when its value is in the sensor's range and no crossing is under way. A flush always leaves no crossing under way. `set_zero` changes nothing but the zero, so a crossing that's over keeps the zero that it was measured from.
- **One result.** Outcomes come out numbered 1, 2, 3 and so on, with none skipped or repeated. A crossing is over at the first sample that finds the platform empty half a second or more after its last load. It has its outcome once it's over and a sample is more than `tag_delay_ms` past its end, and no sooner unless you flush. After a flush, every crossing that began has one.
- **Clean history.** Histories start empty. Each weight, from a crossing or from `restore`, is added once to its own animal's history. A full history drops the weight that was added first, whatever its time. `forget` empties its tag's history. Nothing else changes one, so a rejected crossing never does.
- **Whole roll.** The roll starts empty. An accepted read or a restored weight puts its animal on it, last seen at that time unless it already had a later one, and `set_last_seen` does so at exactly its time. `forget` takes its tag off, and nothing else changes the roll. A report has every animal on the roll exactly once and no other, in rising order of tag, with its last seen and whether it's overdue. The herd's counts and means are those of the animals listed. A report or a last-seen time is refused exactly when its time is negative.
- **One wrong weight.** An animal has a reported weight exactly when it has three or more usable ones that are at most 7 days old. At least half of those are no heavier than the reported weight, and at least half no lighter. So if any one of them is wrong, the reported weight is still within the range of the others.
- **Only the roll.** A report changes nothing, and `set_last_seen` changes only the roll. Neither alters an outcome, a history or the zero later either, but for `set_last_seen` that part is only tested.
- **Forgotten.** A forgotten tag is in no report, and has no history, until it's enrolled again. Even then, a crossing that had no outcome when it was forgotten only gets that tag from a read that was accepted afterward.
- **Only that tag.** Forgetting a tag leaves every other animal's last seen and history as they were, along with the zero and the outcomes that are ready. It never lets another tag name a weight that it couldn't have, nor stops one that could. If the tag isn't on the roll, nothing changes at all.
- **Harmless refusal.** A refused sample, read, zero, saved weight or last-seen time changes nothing.
- **No abort.** Every call comes to an end, and none panics: no index is out of range and no arithmetic overflows, short of 2^56 crossings.

**It isn't proved that a weight is accurate, or that it's one whole animal's.** Recording the load from the samples, deciding which loads pass as one animal's, and grading a weight are only tested.

The proofs are about the Stet source. They don't cover the generated C, your own C, or running out of memory or stack, which aborts the process.

**If you read out/weigher.h,** it seems to disagree in two places:
- It lists the weigher's `every method` claims under "stated in the Stet source, and not proved". They are proved, and the heading is a mistake in how Stet writes headers. `stet prove --list-claims` gives each one's verdict, and [test/header.sh](test/header.sh) shows that a method which breaks one is refused. A header from `stet build`, which proves nothing, puts every claim under that heading.
- It says that some calls "may stop", since they use the heap, call the runtime or keep a guard. The guards stay in the code, but are proved not to fail. Running out of memory does stop a call.

## What's only tested
All of this is tested on simulated cattle. **Nothing has been tried on a real platform.**
- That the zero keeps up with 150 g of mud a second, through sound crossings that each leave less than `detect_grams`, with the platform empty for a second between them.
- That a crossing's load is recorded as all of its readings, less the zero.
- That in a queue whose animals are all read within `tag_lead_ms` of stepping on, or while aboard, none gets another's weight.
- That a flush neither hides a tag that was read before it, nor lends one to a later crossing.
- That a calm animal's load passes, and that its weight is within 2%.
- That a lone animal's load passes on a sensor that smooths over up to 0.2 s, or with a stray sample at either end, and how many calves go unnoticed (see Limits).
- That a last-seen time has no effect on a later outcome, a history or the zero.
- That a log's outcomes are the same whether its reads or its samples come first, and that a month's takes at most three times as long as in order of time.
- That old reads are dropped, and a crossing that's too long stops taking memory.
- That a damaged saved weight can't abort a host on its way in from C.
- Each limit in the table of grades, and when a weight is `suspect`.
- An animal's gain, including when it has none, and where between the middle two weights an even count's median falls. Both are compared with a slow model.
- That a report on 5,000 full histories takes under 100 ms.
- Which reason a refused read or saved weight gets.
- Which reason a rejection gets, including telling one animal from two, or from a front half that steps on and off as one.

## Limits
**The thresholds come from a simulated walk,** on a platform that's long enough for all four feet, and stay until there are real recordings. So some lone animals are `crowded`:
- One that pauses for about 0.3 s on one hoof, or on three.
- One whose load dips and rises again, as when it steps back and tries again. A dip counts if on both sides the load is over half as high again, and higher by over a tenth of the weight.
- One with any other light load on the platform for about 0.3 s just before or after it, since that's what a small calf looks like. A load doesn't count if it drops under 1% of the weight in that time, as it does beside a stray sample, or if it's dying away as a smoothed reading does.
- A few on a sensor that smooths its readings. With smoothing over 0.2 s, that's about 1% of calm animals at 50 samples a second, and up to 9% at 10. Slower smoothing loses more.

**Smoothing costs accuracy too,** so use as little as you can. With smoothing over 0.2 s, an animal that's only briefly on four feet can be weighed up to 4% light, and one under about 150 kg may be `zero_shifted`.

**A second animal can go unnoticed.** Two that step on and off together look like one. In the tests, under 4% of the calves that walk over with a cow go unnoticed in the load. It's worse for small calves that keep close: of those that step on within 2 s of a 400 to 650 kg cow, about 11% of 25 to 250 kg go unnoticed, and 40% of 25 to 60 kg. A calf is missed if it's aboard by itself for under about 0.3 s at each end, and too light to upset her steps. Smoothing hides a few more. An animal that runs past while another is aboard can go unnoticed too, and gets the other's weight if only its own tag is read. Only a second tag, `max_animal_grams` or the `suspect` grade can catch those.

**An animal that baulks hoof by hoof is weighed by her front half.** If a 510 kg cow puts one front hoof on, then the other, and backs off the same way, the load is 140, 280 and 140 kg. That's just what a 280 kg animal makes, so she gets 280 kg, and with no weight in the last 14 days it's `good`. Once she has a history it's `suspect`, unless half of her recent weights are such baulks too. If most are, it's her whole weight that's `suspect`. So don't rely on an animal's first weight alone.

**A load that never leaves is never zeroed away, unless you say so.** A 20 kg clod can't be told from a sleeping calf. The platform is `blocked` until it's cleared, or you flush and set the zero.

**Mud can still block the platform,** whenever it gets `detect_grams` ahead of the zero:
- One crossing leaves that much. A mob that's nose to tail is one crossing, and at 150 g a second it leaves 20 kg in 133 s.
- Crossings whose samples aren't sound leave that much between them, since the zero makes up nothing for those. That includes a mob that lasts longer than `max_crossing_ms`. The zero then needs 5 s of empty platform for each kilogram.
- It keeps coming at over 200 g a second, or builds up while there are no samples.

**The zero follows at 200 g a second, up or down.** It takes five minutes to catch up after 60 kg of mud is cleared. Crossings in that time may be `zero_shifted`, and at first a calf under 80 kg crosses with no outcome. A reading that's 20 kg low for 100 s leaves the platform `blocked` once it recovers. `set_zero` mends both, but takes your word: a zero that's `detect_grams` too low blocks the platform, and one that's too high hides light animals.

**A flush weighs a crossing that's still waiting for late reads,** so that the last animal before a shutdown isn't lost. A second tag that you haven't pushed yet is missed.

**The reader has to be beside the platform.** A read fits from `tag_lead_ms` before a crossing until its end. If the animal's own tag is missed and a bystander's is read, or that of the animal that has just stepped off, exactly one tag fits, and only the `suspect` grade can show the mistake. A read that falls in an earlier crossing doesn't fit the later one, so alone it leaves `no_tag`. But if it's within `tag_lead_ms`, any other tag that fits gets `several_tags`.

**A reader that reaches further ahead than `tag_lead_ms` can't be caught.** In a close queue, each animal can then get the weight of the one ahead, graded `good`. So time your slowest animals from their first read until they step on, and set `tag_lead_ms` a little above the longest. Err on the long side, which only costs weights: an animal is `several_tags` if the one ahead was still being read that long before she stepped on. If that loses too many, shorten the reader's reach and then the setting.

**An error in the reader's clock that's no more than `tag_ahead_ms` isn't caught.** Its reads fit whichever crossing falls at their times, so a weight can get another animal's tag. Nor is a larger error caught in a read that's pushed with no sample since the start or the last flush, or pushed again when its time comes. If you get `too_early` while the samples are up to date, mend the reader's clock and drop the read.

**A stray tag joins the roll too,** such as a neighbor's animal, a misread or a tag in someone's pocket. It's in the head count, and soon overdue, as is an animal that's been sold. Take it off with `forget`. It joins again if it's read again.

**A last-seen time in the future hides the reads that follow it,** until the clock catches up. The animal shows as overdue while that time is more than `overdue_ms` ahead, but not once it's nearer, even if it has stopped coming. Put it right with `set_last_seen`.

**A gain needs a history that spans about three weeks,** for its thirds to be 14 days apart. An animal that's weighed more than about six times a day needs a `history_size` above 128.
