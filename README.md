# Walk-over cattle weigher
This library weighs cattle as they walk over a platform on their way to water. Your C program keeps the hardware and the uplink, and pushes load samples and ear tag reads. The library finds each crossing and gives it one outcome, which is either a tagged weight with a grade or the reason why it couldn't be used. It follows the empty platform's reading, called the zero, as mud builds up. It also reports each animal's weight and gain, and who hasn't come to water.

**It has only been tried on simulated cattle,** so read the [limits](#limits) before you install it.

## Try it
Run these commands in this folder. They build the library and a small caller, [station.c](hosts/c/station.c), and give it a simulated minute at the trough. The first build takes a minute or two, since it checks the proofs.
```sh
stet release weigher.stet --lib c -o out
cc -O2 -iquote out hosts/c/station.c out/libweigher.a -pthread -o out/station
awk -f hosts/c/morning.awk | out/station
```
The station prints a line for each crossing:
```
#1 at 2.0 s: 982000123456001 weighs 512.1 kg (good)
#2 at 10.0 s: 982000123456002 weighs 347.8 kg (fair)
#3 at 18.0 s: rejected (crowded)
#4 at 26.0 s: rejected (incomplete)
#5 at 34.0 s: rejected (several tags)
#6 at 42.0 s: 982000123456006 weighs 890.2 kg (good)
#7 at 50.0 s: rejected (no tag)
```
This log follows three cattle for two weeks, and ends with a report:
```sh
awk -f hosts/c/fortnight.awk | out/station | tail -n 4
```
```
1: 407.0 kg, +500 g/day, last seen at 1209651.0 s
2: 400.0 kg, +0 g/day, last seen at 1209659.0 s
3: 386.0 kg, -1000 g/day, last seen at 1209667.0 s
herd: 3 head, 0 overdue, 397.7 kg, -166 g/day
```
The top of station.c lists the lines that a log can have. The station skips a bad line, reports it on standard error, and exits with 1 at the end.

## Calling it from C
Start from station.c. Make a weigher, push each sample and read as it comes, and take the outcomes as they're ready. Loads are in grams, and times are in milliseconds on one clock. The header, out/weigher.h, explains every setting, reason and refusal.

| Call | What it does |
|-|-|
| `weigher_standard_settings()` | It gives you settings to adjust. Set `max_animal_grams` just above your heaviest animal, and `tag_lead_ms` to [suit your reader](#the-reader-and-the-clock). |
| `weigher_Weigher_new(&settings, zero)` | It makes a weigher, given what the empty platform reads. |
| `weigher_Weigher_push_sample(&w, ms, grams)` | It takes a sample, and says whether the platform is `empty`, `occupied` or `blocked`. Push at least 10 a second, in order. |
| `weigher_Weigher_push_tag(&w, ms, tag)` | It takes a read, up to 60 s before its samples or 2 s after them. |
| `weigher_Weigher_next_outcome(&w)` | It gives the oldest outcome that you haven't taken. One is ready 2 s after its crossing ends. |
| `weigher_Weigher_flush(&w)` | It settles every crossing now, without waiting for a second tag. Push all that you have and call it before you shut down or set the clock back. |
| `weigher_Weigher_zero(&w)`, `weigher_Weigher_set_zero(&w, grams)` | They give and correct the zero. You can't set it during a crossing. |
| `weigher_Weigher_history(&w, tag)` | It gives an animal's last 128 weights, which are valid until the weigher next changes. |
| `weigher_Weigher_restore(&w, ms, &saved)` | It puts a weight that you saved back in its history. |
| `weigher_Weigher_set_last_seen(&w, ms, tag)` | It replaces the time when an animal was last seen. Use it to enroll new cattle that may never find the water. |
| `weigher_Weigher_forget(&w, tag)` | It takes a sold animal or a stray tag off the roll. **Its history is lost,** so copy that first if you want it. |
| `weigher_Weigher_report(&w, now_ms)` | It reports on the herd. Free the report with `weigher_drop_Report`. |
| `weigher_drop_Weigher(&w)` | It frees the weigher. |

The 60 s, the 2 s and the 128 are the settings `tag_ahead_ms`, `tag_delay_ms` and `history_size`. Use a weigher from one thread at a time, and not from an interrupt, since it allocates. A week of 100 samples a second with 500 cattle takes about 2 s of processor time and 250 KB of heap, and 5,000 full histories take 22 MB.

### Grades
One animal loads the platform in three steps: front feet, all four, hind feet. Its weight is the mean of a stretch that leaves out 0.1 s at each end of the middle step.

| Grade | Time on four feet | The stretch swings | Its half-second mean drifts | The empty platform is then off the zero |
|-|-|-|-|-|
| `good` | 1.2 s or more | up to 15% of the weight | up to 3% | by up to 1% |
| `fair` | 0.7 s or more | up to 25% | up to 6% | by up to 3% |

Anything worse is rejected. Either grade becomes `suspect` if the weight is over 10% away from most of the animal's recent ones. A `suspect` weight is still given and kept in the history, but reports leave it out.

### The report
A report lists every animal on the roll, with the herd's counts and means. An animal joins the roll when its tag is read, a weight is restored for it or you set its last seen. It stays until you forget it, and can then join again as a new animal.
- It's overdue if it was last seen more than `overdue_ms` from now, in either direction. That's 48 hours as standard.
- Its weight is the median of the last 7 days, and needs three weights.
- Its gain compares the oldest and newest thirds of its weights in the last 42 days, and needs nine that span about three weeks. Raise `history_size` if an animal is weighed more than about six times a day.

### Restarting
The library saves nothing itself, and histories can only outlast a restart if your clock does, so use Unix time. Before you stop, flush and take the outcomes. Then save the zero, and the tag, last seen and history of every animal in a report, even one with no weights.

To start again, make a weigher with your settings and that zero, `restore` each history oldest first, and call `set_last_seen` for each animal last. `restore` trusts your order and takes repeats, so it can keep the wrong weights or count one twice. A log that's replayed after a flush counts again too.

## What's proved
These rules hold for any settings and calls, in any order. They count only the reads that were accepted since the last flush. Each name heads its claims in the source, where you can find them like this:
```sh
grep -n 'Frozen zero' weigher.stet src/*.stet
```
- **One tag.** A weight's tag was read during its crossing or in the `tag_lead_ms` before it, and no other tag was. Between flushes, no read fits two crossings.
- **No lost read.** A read is only refused if its time is negative, no later than the end of a crossing that has its outcome, or over `tag_ahead_ms` ahead of the samples. Any other is kept for as long as it could matter.
- **No lost weight.** A crossing does get a weight if its samples are sound, its load passes as one animal's and it has one tag. That tag needs a read that's later than the crossing before, and hasn't been forgotten.
- **Three steps.** A weight is from `detect_grams` to `max_animal_grams`. The recorded load stayed within a quarter of it for half a second, with a pause at a lighter load on each side, and didn't empty partway.
- **Sound samples.** A crossing's samples are sound unless one is out of range, they have a gap of over 200 ms, or they last over `max_crossing_ms`. Starting with an animal aboard spoils them too, as does a flush in the crossing or its lead.
- **Frozen zero.** Nothing changes the zero during a crossing. Otherwise only `set_zero` does, or a sample, which moves it a limited step toward its reading.
- **Keeps up.** After a sound crossing, the zero rises by the load that was left behind, up to 200 g for each second that the crossing lasted.
- **One result.** Each crossing gets one outcome, once it's over and the samples are past its tag delay, or at a flush. Outcomes are numbered in order, and none is skipped or repeated.
- **Clean history.** Each weight is added once to its own animal's history, and a rejected crossing alters none.
- **Whole roll.** A report has every animal on the roll exactly once, with its last seen and whether it's overdue. The herd's counts and means agree with that list.
- **One wrong weight** can't put an animal's reported weight outside the range of its others.
- **Forgotten.** A forgotten tag has no history and is in no report until it's enrolled again. Its old reads name no more weights.
- **No side effects.** `set_zero` changes only the zero, `set_last_seen` only the roll, and a report nothing. `forget` leaves the other animals, the zero and any outcome that's ready as they were.
- **Harmless refusal.** A call that's refused changes nothing.
- **No abort.** Every call comes to an end without a panic, short of 2^56 crossings.

The proofs are about the Stet source. They don't cover any C, or running out of memory or stack, which aborts the process.

The header seems to disagree in two places. It lists the `every method` claims as "not proved", which is a mistake in Stet, as [test/header.sh](test/header.sh) shows. It also says that some calls "may stop", though only running out of memory can stop them.

## What's only tested
**It isn't proved that a weight is accurate, or that it's one whole animal's.** The tests check the following on simulated cattle.
- The load is recorded faithfully, and a calm animal is weighed within 2%. A lone animal's load passes with a stray sample beside it, or with up to 0.2 s of smoothing, within the limits below.
- Each weight gets the right grade, and each rejection or refusal the right reason. That includes telling one animal from two, or from a front half.
- No animal in a queue gets another's weight if each is read within its lead or while aboard. A flush doesn't hide a tag that was read before it, or lend one to a later crossing.
- The zero keeps up with 150 g of mud a second, through sound crossings that each leave less than `detect_grams` and are a second apart.
- An animal's gain and its exact median agree with a slow model, and a last-seen time alters no later outcome.
- A log gives the same outcomes whether its reads or its samples come first, and takes at most three times as long as in order of time.
- Old reads and endless crossings don't fill the memory, and a report on 5,000 full histories takes under 100 ms.
- A damaged saved weight can't abort the host.

## Limits
The thresholds come from a simulated walk, on a platform that's long enough for all four feet.

### Wrong weights
- **A second animal can go unnoticed,** if it steps on and off with the first or runs past it. Of the calves that step on within 2 s of a cow, about 11% of 25 to 250 kg are missed, and 40% of 25 to 60 kg. Only a second tag, `max_animal_grams` or the `suspect` grade can catch those.
- **Part of an animal can be weighed.** A cow that puts her front hooves on one by one and backs off looks like a light animal, so don't rely on a first weight alone. Two front halves can also be weighed as one animal.
- **Smoothing in the sensor costs accuracy,** so use as little as you can. With 0.2 s of it, a quick animal can be weighed up to 4% light, and a few more calves go unnoticed. From 1% to 9% of calm animals are then `crowded`, and one under about 150 kg may be `zero_shifted`.

### Lost weights
- A lone animal is `crowded` if it pauses on one hoof or three, or steps back and tries again. So is one with a light load on the platform for about 0.3 s just before or after it, since that looks like a calf.
- One stamp makes a long, level stand `unsteady`, and a calf that steps off slowly can be `zero_shifted`.
- An animal that loses 2% a day, or whose weights alternate by over 10%, can stay `suspect` and have no reported weight.

### Mud and the zero
- **A load that never leaves blocks the platform,** since a 20 kg clod looks like a sleeping calf. So does mud that gets that far ahead of the zero, as it can under a long mob, and a sensor that recovers after reading that much too low for 100 s. Clear the platform, or flush and then set the zero with no sample in between. **station.c never says that the platform is `blocked`, and a real host should.**
- The zero moves at 200 g a second, so it takes five minutes to catch up after 60 kg of mud is cleared. Until then crossings may be `zero_shifted`, and a calf may get no outcome. `set_zero` mends that, but takes your word.

### The reader and the clock
- **The reader has to be beside the platform.** If an animal's own tag is missed and a bystander's is read, the bystander gets its weight.
- **Set `tag_lead_ms` a little above the longest that an animal takes from its first read until it steps on.** If it's too short, each animal in a close queue can get the weight of the one ahead. If it's too long, you only lose weights, as `several_tags`.
- An error in the reader's clock can put another animal's tag on a weight, and isn't caught unless it's over `tag_ahead_ms`. If you get `too_early` while the samples are up to date, mend that clock and drop the read.
- A refused read isn't a sighting, so cattle become overdue if the samples stop. After a sample that's dated far ahead, the rest are refused until a flush.
- A last-seen time in the future hides the reads that follow it, until you correct it with `set_last_seen`.

## Working on it
[weigher.stet](weigher.stet) has the calls. In src/, platform.stet cuts the samples into crossings, shape.stet weighs one, tags.stet finds its tag and judge.stet gives the verdict. A module's own tests are beside it, and those of the whole weigher are in tests/, by topic. The scripts in test/ try the built library from C. [NOTES.md](NOTES.md) has the rules that a change has to keep, and the finer points that this page leaves out.
```sh
stet prove --thorough
stet test --thorough --scripts
```
