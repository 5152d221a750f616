# Speed
These are times for ordinary runs. [README.md](../README.md#limits) lists what can take far more time or memory.

bench/engine/main.stet records and searches a storage engine's run of 3 million row updates over a 16 MB pool. On four cores it takes 2.6 s and 1.3 GB, of which 0.3 GB is one answer. Most of a small query's time is spent waiting for memory.

| | Time |
|-|-:|
| Making and recording 45 million stores | 0.7 s |
| Reading a word | 0.5 µs |
| Finding a word's previous or next write | 0.4 µs |
| Reading a 4 KB page | 3.6 µs |
| A page's origins | 5.8 µs |
| A page's writes in a hundredth of the run | 0.7 µs |
| The periods of a page's word | 5.7 µs |
| The one period of a counter that got 3 million stores | 1.5 ms |
| A lock's 3 million periods | 15 ms |
| The previous or next write to anywhere in the pool | 0.5 ms |
| Reading the whole pool | 5 ms |

slow/saving_time.stet saves that run in 3 s and loads it in 2 s, on a machine that takes 1 s to record it. The save has 0.89 GB, and the history 1.02 GB. A part takes 60 bytes more than its stores do, and about a microsecond if it has just one. Saving is slower if stores are spread evenly over many regions: 20 million over 256 MB take 7 s.

test/initial_costs.stet gives 50,000 pages of 4 KB, with a store to each, in 0.3 s.

bench/main.stet times a run of small stores, and holds 300 million of them in 5.4 GB, with its answers. bench/unusual/main.stet times tiny and odd runs.

Finding periods goes through every chunk that touched the word between the two moments, so it's slower if the rest of the word's region is busy. A long value takes one such search for each of its regions.
