#!/bin/sh
# Runs README.md's recorder, tears the end off its file as a crash might, and recovers it twice.
set -e
stet build demo/recorder/main.stet --dev -o tmp/recorder
stet build demo/recovery/main.stet --dev -o tmp/recovery
cd tmp
./recorder
head -c "$(($(wc -c < run.history) - 100))" run.history > torn.history
mv torn.history run.history
./recovery > recovery.txt
./recovery >> recovery.txt
diff - recovery.txt <<'END'
At step 999000, the count was 999000.
At step 999001, the count was 0.
END
