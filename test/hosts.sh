#!/bin/sh
# Builds the library for C, and tests it through its C callers. It runs in the package's folder.
set -e

stet build weigher.stet --lib c -o dist/c

compile() {
  cc -O2 -Wall -Wextra -Werror -iquote dist/c "hosts/c/$1.c" dist/c/libweigher.a -pthread -o "dist/$1"
}

for name in week saved muster replay; do
  compile $name
  dist/$name
done

compile station

# Runs the station on the log on standard input, and fails unless it exits with the status $1. Its
# standard error goes to dist/err.
station() {
  status=0
  dist/station 2> dist/err || status=$?
  if [ $status != "$1" ]; then
    echo "the station exited with $status, and not $1" >&2
    cat dist/err >&2
    return 1
  fi
}

awk -f hosts/c/morning.awk | station 0 > dist/out
diff hosts/c/morning.expected dist/out

# Bad lines are reported and skipped, and a crossing that the log cuts short still has its outcome.
station 1 > dist/out <<END
load 100 0
load 50 0
load -1 0
load 120 2147483648
load 99999999999999999999 0
tag 120 -7
moo
load 120 400000
tag 60121 7
END
echo '#1 at 0.1 s: rejected (interrupted)' | diff - dist/out
diff - dist/err <<END
line 2: the sample is out of order
line 3: the time is negative
line 4: the load doesn't fit in 32 bits
line 5: expected two numbers
line 6: the tag is negative
line 7: expected load, tag, zero, flush, seen, report or forget
line 9: the tag read is too far ahead of the samples
END

# A line may end with a carriage return, but can't be empty or have too few numbers or too many.
printf 'seen 0 7\r\n\ntag 5\nload 5 0 0\nreport 0\r\n' | station 1 > dist/out
diff - dist/out <<END
7: no weight, no gain, last seen at 0.0 s
herd: 1 head, 0 overdue, no weight, no gain
END
diff - dist/err <<END
line 2: expected load, tag, zero, flush, seen, report or forget
line 3: expected two numbers
line 4: expected two numbers
END

# The zero can't be set during a crossing, and can be once that's flushed.
station 1 > dist/out <<END
load 0 25000
zero 25000
flush
zero 25000
load 20 25000
END
echo '#1 at 0.0 s: rejected (interrupted)' | diff - dist/out
echo 'line 2: a crossing is under way' | diff - dist/err

# A bad zero or flush does nothing, so the two loads are one crossing. Line 2 is 2^32 + 25000.
station 1 > dist/out <<END
zero 3000001
zero 4294992296
zero 25000 0
zero mud
load 0 25000
flush 0
flushed
load 20 25000
END
echo '#1 at 0.0 s: rejected (interrupted)' | diff - dist/out
diff - dist/err <<END
line 1: the zero is outside the sensor's range
line 2: the zero is outside the sensor's range
line 3: expected one number
line 4: expected one number
line 6: expected load, tag, zero, flush, seen, report or forget
line 7: expected load, tag, zero, flush, seen, report or forget
END

# A second tag counts, whichever of its 64 bits are set.
for tag in 0 9223372036854775808 18446744073709551615; do
  { echo "tag 3000 $tag"; awk -f hosts/c/morning.awk; } | station 0 > dist/out
  grep -qx '#1 at 2.0 s: rejected (several tags)' dist/out
done

# An outcome is sent when it's ready, so stopping the station doesn't lose it.
: > dist/out
{
  awk -f hosts/c/morning.awk
  for _ in $(seq 200); do
    if cmp -s hosts/c/morning.expected dist/out; then break; fi
    sleep 0.1
  done
  cp dist/out dist/before_end
  echo 'load 60000 0'
} | station 0 > dist/out
diff hosts/c/morning.expected dist/before_end

# An outcome that can't be sent is reported, even if it's the flush that gives it.
for log in 'awk -f hosts/c/morning.awk' 'echo load 0 400000'; do
  $log | station 1 >&-
  grep -q '^sending an outcome: ' dist/err
done

# A report lists animals that were never weighed, and one at a negative time is refused.
station 1 > dist/out <<END
seen 0 9
tag 1000 7
report -1
report 172801000
END
echo 'line 3: the time is negative' | diff - dist/err
diff - dist/out <<END
7: no weight, no gain, last seen at 1.0 s
9: no weight, no gain, last seen at 0.0 s, overdue
herd: 2 head, 1 overdue, no weight, no gain
END

# A report has each animal's weight and gain. A gain always has a sign.
awk -f hosts/c/fortnight.awk | station 0 > dist/out
grep -v '(good)$' dist/out > dist/report
diff - dist/report <<END
1: 407.0 kg, +500 g/day, last seen at 1209651.0 s
2: 400.0 kg, +0 g/day, last seen at 1209659.0 s
3: 386.0 kg, -1000 g/day, last seen at 1209667.0 s
herd: 3 head, 0 overdue, 397.7 kg, -166 g/day
END

# A bad seen or report does nothing.
station 1 > dist/out <<END
seen -1 7
seen 0 -7
seen 0
seen 0 18446744073709551616
report 0 0
report 0
seen 0 18446744073709551615
report 0
END
diff - dist/out <<END
herd: 0 head, 0 overdue, no weight, no gain
18446744073709551615: no weight, no gain, last seen at 0.0 s
herd: 1 head, 0 overdue, no weight, no gain
END
diff - dist/err <<END
line 1: the time is negative
line 2: the tag is negative
line 3: expected two numbers
line 4: expected two numbers
line 5: expected one number
END

# A report that can't be sent is reported.
echo 'report 0' | station 1 >&-
grep -q '^sending a report: ' dist/err

# A forgotten tag is in no report, and a bad forget does nothing.
station 1 > dist/out <<END
seen 0 9
tag 1000 18446744073709551615
forget 18446744073709551615
forget -9
forget 9 9
report 1000
END
diff - dist/out <<END
9: no weight, no gain, last seen at 0.0 s
herd: 1 head, 0 overdue, no weight, no gain
END
diff - dist/err <<END
line 4: the tag is negative
line 5: expected one number
END

# Nor is a missing tag taken for 0, or one that's too long for the largest.
printf '%s\n' 'seen 0 0' 'seen 0 18446744073709551615' 'forget ' 'forget 18446744073709551616' \
  'report 0' | station 1 > dist/out
grep -q '^herd: 2 head' dist/out
diff - dist/err <<END
line 3: expected one number
line 4: expected one number
END

# A log that's cut off in the middle of a read gives no weight to what's left of the tag.
cut_log() {
  awk 'BEGIN {
    for (ms = 0; ms <= 6000; ms += 20) {
      printf "load %d %d\n", ms, 250000 * ((ms >= 1000 && ms < 4000) + (ms >= 2000 && ms < 5000))
    }
    printf "tag 3000 98200012"
  }'
}

cut_log | station 1 > dist/out
echo '#1 at 1.0 s: rejected (no tag)' | diff - dist/out
echo 'line 302: the line has no newline' | diff - dist/err

{ cut_log; echo; } | station 0 > dist/out
echo '#1 at 1.0 s: 98200012 weighs 500.0 kg (good)' | diff - dist/out

# A zero byte doesn't turn one tag into another.
printf 'seen 0 7\nseen 0 78\nforget 7\0008\nreport 0\n' | station 1 > dist/out
echo 'line 3: the line has a zero byte' | diff - dist/err
diff - dist/out <<END
7: no weight, no gain, last seen at 0.0 s
78: no weight, no gain, last seen at 0.0 s
herd: 2 head, 0 overdue, no weight, no gain
END

# Wherever a line of any kind is cut off or has a zero byte, it's reported, and the station prints
# just what it would without that line.
before='seen 0 12\nload 0 0\n'
after='load 20 25000\nload 40 25000\nreport 40\n'

# $1 is the damaged line, and $2 is the rest of the log.
is_skipped() {
  printf "$before$2" | station 0 > dist/undamaged &&
    printf "$before$1$2" | station 1 > dist/out &&
    [ "$(cut -d: -f1 dist/err)" = 'line 3' ] &&
    cmp -s dist/undamaged dist/out
}

check_damaged() {
  if ! is_skipped "$1" "$2"; then
    printf 'this damaged line was not skipped and reported: %s\n' "$1"
    exit 1
  fi
}

for line in 'load 10 400000' 'tag 10 34' 'zero 25000' 'flush' 'seen 10 34' 'forget 123' \
  'report 10'; do
  head=$line
  while :; do
    check_damaged "$head\\000${line#"$head"}\\n" "$after"
    if [ -z "$head" ]; then break; fi
    check_damaged "$head" ''
    head=${head%?}
  done
done
