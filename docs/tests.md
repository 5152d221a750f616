# What the tests cover
[README.md](../README.md#whats-proved-and-whats-only-tested) says what's proved and what's only tested. This page says where each of those tests is.

- Contents, origins, writers and periods are compared with a plain machine that copies its memory after every store (tests/model.tests), and on longer runs with a plain replay (test/generated_runs.stet). Both include windows whose ends are two names for one moment, and runs that are given initial contents as they go. The replay covers searches for periods of up to 16 stages, and of values with locks in up to 40 regions.
- Contents and writers are checked on a run of five million stores (test/large_run.stet), and checksums of the engine's answers are compared with those from an earlier design (test/engine.sh).
- Each kind of query is timed on buffers of up to 2 MB, with busy words in several places, and may take at most 100 times as long as recording the run did (test/query_costs.stet).
- A search for periods has to keep within its memory on runs of 100 million stores, and on drawn runs with values of up to 400 MB, whose answers are tiny or huge (test/search_memory.sh).
- Small, large and half-filled chunks that never touched some bytes are damaged, and each kind of search for those bytes has to give the same answer (index/region.tests).
- A recorder gives initial contents, takes parts, saves, restarts, and recovers from cuts and changed bytes, and is compared with the plain machine after each (tests/model.tests). Longer runs are reloaded as they go, and compared with the replay.
- Parts that are missing, repeated, moved or from another run are refused (tests/saving.tests), and so are malformed ones with the right checksum (writehistory.tests). A sample from each version has to load (tests/version_1.tests and tests/version_2.tests).
- Giving 50,000 pages has to take under ten seconds, and after that a word and its part have to be quick and small (test/initial_costs.stet). tests/initial.tests has the other cases of giving initial contents.
- The engine's run is saved and loaded at its full size, and a run a tenth as long in 100 parts (test/saved_engine.stet). The limit of ten seconds for each is in slow/saving_time.stet, which has to be run by hand. A part's time and size are limited after three million stores (test/part_costs.stet).
- The recorder and the recovery program are run on torn and changed files (test/recovery.sh). Recovery has to keep every byte, whatever the damage is and wherever the disk fails or the power is cut (demo/recovery/main.tests). A new file has to have the whole run, whatever came before it (demo/new_file/main.tests), and README.md has to show those very programs (test/readme.stet).
- README.md's first program has to print what it shows, in a new project, and its test has to pass there (test/readme_examples.sh).
- A new project that adds the package and loads a history has to pass its thorough proofs and be released (test/release.sh). slow/releases.sh does that for each call alone, for all of them, for the demo's programs and for one whose claims rely on the package's. Run it by hand after changing a proof, since a user's release searches for each proof again.
