#!/bin/sh
# Runs README.md's recorder, damages its file in several ways, and recovers it.
set -e
stet build demo/recorder/main.stet --dev -o tmp/recorder
stet build demo/recovery/main.stet --dev -o tmp/recovery
rm -rf tmp/recovering
mkdir tmp/recovering
cd tmp/recovering
../recorder
mv run.history whole

start_again() { rm -f run.history*; cp whole run.history; }
tear() { head -c "$(($(wc -c < run.history) - $1))" run.history > torn; cp torn run.history; }
recover() { ../recovery > printed; diff - printed; }

# The end is torn off, as by a crash.
start_again
tear 100
tail -c 7963 torn > first_end
recover <<'END'
At step 999000, the count was 999000.
Set 7963 bytes aside in run.history.aside-1.
END
recover <<'END'
At step 999001, the count was 0.
END
test ! -e run.history.aside-2
tear 10
recover <<'END'
At step 999001, the count was 0.
Set 58 bytes aside in run.history.aside-2.
END
cmp first_end run.history.aside-1
tail -c 58 torn | cmp - run.history.aside-2

# The lowest bit of byte 20,000 is flipped.
start_again
byte=$(od -An -tu1 -j20000 -N1 whole)
printf "\\$(printf %o $((byte ^ 1)))" | dd of=run.history bs=1 seek=20000 conv=notrunc 2> /dev/null
cp run.history flipped

# With files limited to a megabyte at most, the rest can't be set aside.
if (trap '' XFSZ; ulimit -f 1000; ../recovery > printed 2>&1); then exit 1; fi
cmp flipped run.history

recover <<'END'
At step 2000, the count was 2000.
Set 7983324 bytes aside in run.history.aside-1.
END
head -c 13870 run.history | cat - run.history.aside-1 | cmp - flipped

# Not even the first part is whole.
start_again
head -c 100 whole > run.history
status=0
../recovery 2> printed || status=$?
test "$status" = 1
grep -q "a saved history has no good part at byte 0$" printed
head -c 100 whole | cmp - run.history
test "$(echo run.history*)" = run.history

# A new run doesn't write over the last one.
start_again
../recorder > printed
echo "Moved the last run to run.history.old-1." | diff - printed
cmp whole run.history.old-1
cmp whole run.history
