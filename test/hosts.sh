#!/bin/sh
# Builds the library for C, and tests it through its C callers. It runs in the package's folder.
set -e

stet build weigher.stet --lib c -o dist/c

compile() {
  cc -O2 -Wall -Wextra -Werror -iquote dist/c "hosts/c/$1.c" dist/c/libweigher.a -pthread -o "dist/$1"
}

compile week
dist/week

compile saved
dist/saved

compile muster
dist/muster

compile replay
dist/replay

compile station
awk -f hosts/c/morning.awk | dist/station > dist/morning.out
diff hosts/c/morning.expected dist/morning.out

# Bad lines are reported and skipped, and a crossing that the log cuts short still has its outcome.
status=0
dist/station > dist/bad.out 2> dist/bad.err <<END || status=$?
load 100 0
load 50 0
load -1 0
load 120 2147483648
load 99999999999999999999 0
tag 120 -7
moo
load 120 400000
tag 60121 7
END
test $status = 1
echo '#1 at 0.1 s: rejected (interrupted)' | diff - dist/bad.out
diff - dist/bad.err <<END
line 2: the sample is out of order
line 3: the time is negative
line 4: the load doesn't fit in 32 bits
line 5: expected two numbers
line 6: the tag is negative
line 7: expected load, tag, zero, flush, seen, report or forget
line 9: the tag read is too far ahead of the samples
END

# The zero can't be set during a crossing, and can be once that's flushed.
status=0
dist/station > dist/zero.out 2> dist/zero.err <<END || status=$?
load 0 25000
zero 25000
flush
zero 25000
load 20 25000
END
test $status = 1
echo '#1 at 0.0 s: rejected (interrupted)' | diff - dist/zero.out
echo 'line 2: a crossing is under way' | diff - dist/zero.err

# A bad zero or flush does nothing, so the two loads are one crossing. Line 2 is 2^32 + 25000.
status=0
dist/station > dist/bad_zero.out 2> dist/bad_zero.err <<END || status=$?
zero 3000001
zero 4294992296
zero 25000 0
zero mud
load 0 25000
flush 0
flushed
load 20 25000
END
test $status = 1
echo '#1 at 0.0 s: rejected (interrupted)' | diff - dist/bad_zero.out
diff - dist/bad_zero.err <<END
line 1: the zero is outside the sensor's range
line 2: the zero is outside the sensor's range
line 3: expected one number
line 4: expected one number
line 6: expected load, tag, zero, flush, seen, report or forget
line 7: expected load, tag, zero, flush, seen, report or forget
END

# A second tag counts, whichever of its 64 bits are set.
for tag in 0 9223372036854775808 18446744073709551615; do
  { echo "tag 3000 $tag"; awk -f hosts/c/morning.awk; } | dist/station > dist/rival.out
  grep -qx '#1 at 2.0 s: rejected (several tags)' dist/rival.out
done

# An outcome is sent when it's ready, so stopping the station doesn't lose it.
: > dist/live.out
{
  awk -f hosts/c/morning.awk
  for _ in $(seq 200); do
    if cmp -s hosts/c/morning.expected dist/live.out; then break; fi
    sleep 0.1
  done
  cp dist/live.out dist/before_end.out
  echo 'load 60000 0'
} | dist/station > dist/live.out
diff hosts/c/morning.expected dist/before_end.out

# An outcome that can't be sent is reported, even if it's the flush that gives it.
for log in 'awk -f hosts/c/morning.awk' 'echo load 0 400000'; do
  status=0
  $log | dist/station >&- 2> dist/closed.err || status=$?
  test $status = 1
  grep -q '^sending an outcome: ' dist/closed.err
done

# A report lists animals that were never weighed, and one at a negative time is refused.
status=0
dist/station > dist/roll.out 2> dist/roll.err <<END || status=$?
seen 0 9
tag 1000 7
report -1
report 172801000
END
test $status = 1
echo 'line 3: the time is negative' | diff - dist/roll.err
diff - dist/roll.out <<END
7: no weight, no gain, last seen at 1.0 s
9: no weight, no gain, last seen at 0.0 s, overdue
herd: 2 head, 1 overdue, no weight, no gain
END

# Three 400 kg cattle cross three times on day 0, and six times on day 14. A gain always has a sign.
awk 'BEGIN {
  split("407000 400000 386000", later)
  for (walk = 0; walk < 27; walk++) {
    tag = walk % 3 + 1
    grams = walk < 9 ? 400000 : later[tag]
    start = walk < 9 ? walk * 8000 : 14 * 86400000 + (walk - 18) * 8000
    for (ms = 0; ms < 8000; ms += 20) {
      halves = (ms >= 1000 && ms < 4000) + (ms >= 2000 && ms < 5000)
      printf "load %d %d\n", start + ms, grams * halves / 2
      if (ms == 3000) printf "tag %d %d\n", start + ms, tag
    }
  }
  print "report 1209700000"
}' | dist/station > dist/gain.out
grep -v '(good)$' dist/gain.out > dist/gain_report.out
diff - dist/gain_report.out <<END
1: 407.0 kg, +500 g/day, last seen at 1209651.0 s
2: 400.0 kg, +0 g/day, last seen at 1209659.0 s
3: 386.0 kg, -1000 g/day, last seen at 1209667.0 s
herd: 3 head, 0 overdue, 397.7 kg, -166 g/day
END

# A bad seen or report does nothing.
status=0
dist/station > dist/bad_seen.out 2> dist/bad_seen.err <<END || status=$?
seen -1 7
seen 0 -7
seen 0
seen 0 18446744073709551616
report 0 0
report 0
seen 0 18446744073709551615
report 0
END
test $status = 1
diff - dist/bad_seen.out <<END
herd: 0 head, 0 overdue, no weight, no gain
18446744073709551615: no weight, no gain, last seen at 0.0 s
herd: 1 head, 0 overdue, no weight, no gain
END
diff - dist/bad_seen.err <<END
line 1: the time is negative
line 2: the tag is negative
line 3: expected two numbers
line 4: expected two numbers
line 5: expected one number
END

# A report that can't be sent is reported.
status=0
echo 'report 0' | dist/station >&- 2> dist/closed.err || status=$?
test $status = 1
grep -q '^sending a report: ' dist/closed.err

# A forgotten tag is in no report, and a bad forget does nothing.
status=0
dist/station > dist/forget.out 2> dist/forget.err <<END || status=$?
seen 0 9
tag 1000 18446744073709551615
forget 18446744073709551615
forget -9
forget 9 9
report 1000
END
test $status = 1
diff - dist/forget.out <<END
9: no weight, no gain, last seen at 0.0 s
herd: 1 head, 0 overdue, no weight, no gain
END
diff - dist/forget.err <<END
line 4: the tag is negative
line 5: expected one number
END

# Nor is a missing tag taken for 0, or one that's too long for the largest.
status=0
printf '%s\n' 'seen 0 0' 'seen 0 18446744073709551615' 'forget ' 'forget 18446744073709551616' \
  'report 0' | dist/station > dist/bad_forget.out 2> dist/bad_forget.err || status=$?
test $status = 1
grep -q '^herd: 2 head' dist/bad_forget.out
diff - dist/bad_forget.err <<END
line 3: expected one number
line 4: expected one number
END

# A log that's cut off in the middle of a read gives no weight to what's left of the tag.
cut_log() {
  awk 'BEGIN {
    for (ms = 0; ms <= 6000; ms += 20) {
      printf "load %d %d\n", ms, 250000 * ((ms >= 1000 && ms < 4000) + (ms >= 2000 && ms < 5000))
    }
    printf "tag 3000 98200012"
  }'
}

status=0
cut_log | dist/station > dist/cut.out 2> dist/cut.err || status=$?
echo '#1 at 1.0 s: rejected (no tag)' | diff - dist/cut.out
echo 'line 302: the line has no newline' | diff - dist/cut.err
test $status = 1

{ cut_log; echo; } | dist/station > dist/whole.out
echo '#1 at 1.0 s: 98200012 weighs 500.0 kg (good)' | diff - dist/whole.out

# A zero byte doesn't turn one tag into another.
status=0
printf 'seen 0 7\nseen 0 78\nforget 7\0008\nreport 0\n' |
  dist/station > dist/zero_byte.out 2> dist/zero_byte.err || status=$?
test $status = 1
echo 'line 3: the line has a zero byte' | diff - dist/zero_byte.err
diff - dist/zero_byte.out <<END
7: no weight, no gain, last seen at 0.0 s
78: no weight, no gain, last seen at 0.0 s
herd: 2 head, 0 overdue, no weight, no gain
END

# Wherever a line of any kind is cut off or has a zero byte, it's reported, and the station prints
# just what it would without that line.
before='seen 0 12\nload 0 0\n'
after='load 20 25000\nload 40 25000\nreport 40\n'

check_damaged() {
  printf "$before$2" | dist/station > dist/without.out
  status=0
  printf "$before$1$2" | dist/station > dist/damaged.out 2> dist/damaged.err || status=$?
  if [ $status != 1 ] || [ "$(cut -d: -f1 dist/damaged.err)" != 'line 3' ] ||
    ! cmp -s dist/without.out dist/damaged.out; then
    printf 'this damaged line was not skipped and reported: %s\n' "$1"
    exit 1
  fi
}

for line in 'load 10 400000' 'tag 10 34' 'zero 25000' 'flush' 'seen 10 34' 'forget 123' \
  'report 10'; do
  head=$line
  while :; do
    check_damaged "$head\\000${line#"$head"}\\n" "$after"
    if [ -z "$head" ]; then break; fi
    check_damaged "$head" ''
    head=${head%?}
  done
done
