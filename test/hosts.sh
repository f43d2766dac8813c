#!/bin/sh
# Builds the library for C, and tests it through its C callers. It runs in the package's folder.
set -e

stet build weigher.stet --lib c -o dist/c

compile() {
  cc -O2 -Wall -Wextra -Werror -iquote dist/c "hosts/c/$1.c" dist/c/libweigher.a -pthread -o "dist/$1"
}

compile week
dist/week

compile station
awk -f hosts/c/morning.awk | dist/station > dist/morning.out
diff hosts/c/morning.expected dist/morning.out

# Bad lines are reported and skipped, and a crossing that the log cuts short still has its outcome.
status=0
dist/station > dist/bad.out 2> dist/bad.err <<END || status=$?
load 100 0
load 50 0
load -1 0
load 120 2147483648
load 99999999999999999999 0
tag 120 -7
moo
load 120 400000
END
test $status = 1
echo '#1 at 0.1 s: rejected (interrupted)' | diff - dist/bad.out
diff - dist/bad.err <<END
line 2: the sample is out of order
line 3: the time is negative
line 4: the load doesn't fit in 32 bits
line 5: expected two numbers
line 6: the tag is negative
line 7: expected load or tag
END

# A second tag counts, whichever of its 64 bits are set.
for tag in 0 9223372036854775808 18446744073709551615; do
  { echo "tag 3000 $tag"; awk -f hosts/c/morning.awk; } | dist/station > dist/rival.out
  grep -qx '#1 at 2.0 s: rejected (several tags)' dist/rival.out
done

# An outcome is sent when it's ready, so stopping the station doesn't lose it.
: > dist/live.out
{
  awk -f hosts/c/morning.awk
  for _ in $(seq 200); do
    if cmp -s hosts/c/morning.expected dist/live.out; then break; fi
    sleep 0.1
  done
  cp dist/live.out dist/before_end.out
  echo 'load 60000 0'
} | dist/station > dist/live.out
diff hosts/c/morning.expected dist/before_end.out

# An outcome that can't be sent is reported, even if it's the flush that gives it.
for log in 'awk -f hosts/c/morning.awk' 'echo load 0 400000'; do
  status=0
  $log | dist/station >&- 2> dist/closed.err || status=$?
  test $status = 1
  grep -q '^sending an outcome: ' dist/closed.err
done
