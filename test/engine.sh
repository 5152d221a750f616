#!/bin/sh
# Runs the engine's benchmark at its full size. These checksums of its answers came from the
# package's first version, which had another index.
set -e
stet build bench/engine/main.stet -o tmp/engine
tmp/engine > tmp/engine.txt
diff - tmp/engine.txt <<'END'
ac61ecc2b8481725 word reads
f33f28fce20aa26e previous writers
0309ff8377621551 next writers
3ce0f635de48b26b page contents
7e0b1caf58a609d5 page origins
921fb6d24b66e6d7 page writes in a window
be2053d9664604a4 periods of a page's word
3b0c22dba33bcaaa periods of the lock
e17eee7c72f39807 periods of the counter
abbf37678c26068e previous and next writes to the pool
6576795861b7a5bd pool contents
END
