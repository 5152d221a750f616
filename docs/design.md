# How it works
Memory is divided into regions of 4 KB. Each keeps its stores in order, in chunks of 256, or of 4,096 once it's busy. A chunk keeps only how its stores differ from each other, in columns of a fixed width, so 32 of them can be searched at once (index/chunk.stet). The bytes of longer stores are kept apart, and only once if they're soon stored again.

A chunk's summary has a bit for each byte that it touched, and each group of 16 summaries has its own, and so on up. A query guesses where its moment is from the step, searches outward from there, and then uses the summaries to jump to the chunks that touched its bytes. A region's last few hundred stores have no summary yet, and are searched directly. Searches of wide ranges, and for a busy word's periods, use several cores.

A value that's in several regions is searched for once in each. That finds its changes, which are the writes at which the region's share began or ceased to match, as a mask for each 32 stores. Those are unpacked a few at a time and merged, so only the whole value's periods are ever listed (tracks.stet).

Saving merges the regions' stores back into the order in which they happened (index/merge.stet), and loading records them again, so a loaded history has the same index. Once a part has been taken or loaded, a history notes which regions are written, and its next part only searches those, from where the last one ended.

Initial contents are kept apart from the stores, in aligned lines of 256 bytes, and a query reads them for the bytes that nothing had written yet. So giving more doesn't touch the index. The next part has each line that changed, whole, and its fingerprint has that line's new hash in place of the old one.

## The proofs
The claims on the package's calls rest on claims about each layer of index/, such as that packed columns, spilled stores and shortened payloads read back, that a summary has all of its chunk's bytes, and that a search skips no chunk that matters. The lemmas are in proofs/ and index/proofs/. Fields and parameters that are `ProofOnly` or a `Trail` aren't compiled.
