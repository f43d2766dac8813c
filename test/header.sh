#!/bin/sh
# A release's header calls the `every method` claims "not proved", and README.md says that they are.
# This checks README.md's side of that, and that no argument can abort the host. It runs in the
# package's folder.
set -e

work=$(mktemp -d)
trap 'rm -rf "$work"' EXIT
cp -R package.stet weigher.stet weigher.tests src tests "$work"
if [ -d proofs ]; then cp -R proofs "$work"; fi
cd "$work"

stet release weigher.stet --lib c -o out

# An export that tests an argument on the way in aborts on a bad one, and no claim covers that.
if grep 'in its entry point' out/weigher.h; then
  echo "take that argument as plain numbers, and refuse a bad one"
  exit 1
fi

# The header has the correction, and it lists no other kind of claim as not proved.
grep -q 'claims as "not proved". That.s wrong' out/weigher.h
awk '
  /^\/\/ Claims stated in the Stet source, and not proved/ { is_listing = 1; next }
  !/^\/\/ - / { is_listing = 0 }
  is_listing && !/^\/\/ - `every method / { print "not proved: " $0; status = 1 }
  is_listing { count++ }
  END {
    if (!count) { print "the header is right now, so remove the correction"; status = 1 }
    exit status
  }
' out/weigher.h

# This method has no claims of its own, and gives no history to a tag that's off the roll, so only
# the `every method` claims can refuse it.
cat >> weigher.stet <<'END'

export fn Weigher.tamper(edit self, weight: Weight) {
  if not @history(weight.tag).is_empty() { @herd.record(0, weight) }
}
END

if stet release weigher.stet --lib c -o tampered > refusal 2>&1; then
  echo "a method that changes a history was released"
  exit 1
fi

grep -q 'claim is false' refusal || { cat refusal; exit 1; }
grep -q "This method's type says .claim every method" refusal || { cat refusal; exit 1; }
