#!/bin/sh
# Builds the library for C, and tests it through its C callers. It runs in the package's folder.
set -e

stet build weigher.stet --lib c -o dist/c

compile() {
  cc -O2 -Wall -Wextra -Werror -iquote dist/c "hosts/c/$1.c" dist/c/libweigher.a -pthread -o "dist/$1"
}

compile week
dist/week

compile saved
dist/saved

compile muster
dist/muster

compile station
awk -f hosts/c/morning.awk | dist/station > dist/morning.out
diff hosts/c/morning.expected dist/morning.out

# Bad lines are reported and skipped, and a crossing that the log cuts short still has its outcome.
status=0
dist/station > dist/bad.out 2> dist/bad.err <<END || status=$?
load 100 0
load 50 0
load -1 0
load 120 2147483648
load 99999999999999999999 0
tag 120 -7
moo
load 120 400000
tag 60121 7
END
test $status = 1
echo '#1 at 0.1 s: rejected (interrupted)' | diff - dist/bad.out
diff - dist/bad.err <<END
line 2: the sample is out of order
line 3: the time is negative
line 4: the load doesn't fit in 32 bits
line 5: expected two numbers
line 6: the tag is negative
line 7: expected load, tag, zero or flush
line 9: the tag read is too far ahead of the samples
END

# The zero can't be set during a crossing, and can be once that's flushed.
status=0
dist/station > dist/zero.out 2> dist/zero.err <<END || status=$?
load 0 25000
zero 25000
flush
zero 25000
load 20 25000
END
test $status = 1
echo '#1 at 0.0 s: rejected (interrupted)' | diff - dist/zero.out
echo 'line 2: a crossing is under way' | diff - dist/zero.err

# A bad zero or flush does nothing, so the two loads are one crossing. Line 2 is 2^32 + 25000.
status=0
dist/station > dist/bad_zero.out 2> dist/bad_zero.err <<END || status=$?
zero 3000001
zero 4294992296
zero 25000 0
zero mud
load 0 25000
flush 0
flushed
load 20 25000
END
test $status = 1
echo '#1 at 0.0 s: rejected (interrupted)' | diff - dist/bad_zero.out
diff - dist/bad_zero.err <<END
line 1: the zero is outside the sensor's range
line 2: the zero is outside the sensor's range
line 3: expected one number
line 4: expected one number
line 6: expected load, tag, zero or flush
line 7: expected load, tag, zero or flush
END

# A second tag counts, whichever of its 64 bits are set.
for tag in 0 9223372036854775808 18446744073709551615; do
  { echo "tag 3000 $tag"; awk -f hosts/c/morning.awk; } | dist/station > dist/rival.out
  grep -qx '#1 at 2.0 s: rejected (several tags)' dist/rival.out
done

# An outcome is sent when it's ready, so stopping the station doesn't lose it.
: > dist/live.out
{
  awk -f hosts/c/morning.awk
  for _ in $(seq 200); do
    if cmp -s hosts/c/morning.expected dist/live.out; then break; fi
    sleep 0.1
  done
  cp dist/live.out dist/before_end.out
  echo 'load 60000 0'
} | dist/station > dist/live.out
diff hosts/c/morning.expected dist/before_end.out

# An outcome that can't be sent is reported, even if it's the flush that gives it.
for log in 'awk -f hosts/c/morning.awk' 'echo load 0 400000'; do
  status=0
  $log | dist/station >&- 2> dist/closed.err || status=$?
  test $status = 1
  grep -q '^sending an outcome: ' dist/closed.err
done
