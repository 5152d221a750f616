#!/bin/sh
# Limits the memory of searches for periods, each in a process of its own.
set -e
stet build bench/memory/main.stet -o tmp/memory
for search in $(seq 0 47) page word; do
  echo "$search"
  tmp/memory "$search"
done
