# The format of saves and parts
A saved history is one or more parts, joined in order. A save is a first part that has the whole history.

There are two versions, which later ones will load too. A part is version 2 if it's a later part that changes the initial contents, and otherwise version 1. It has these fields, whose numbers are little-endian.

| Bytes | Field |
|-:|-|
| 4 | `WHP`, and then the version, 1 or 2 |
| 8 | The body's size |
| 8 | That size with every bit flipped |
| 16 | The fingerprint that the part follows, which the one before it has to have reached. A first part has zeros. |
| 16 | The fingerprint that it reaches |
| any | The body |
| 8 | The CRC-64 (xz's) of all the fields above |

The body's numbers are unsigned LEB128. A first part's begins with the fill as one byte, and the number of initial segments. In version 2, a later part's begins with a number of segments too, which replace the initial contents where they are. Each segment has its address, its size and its blocks. The rest of any body is a list of items, oldest first.

- **A store** has its step less the last item's, its size, its writer less the last store's, its address less the last store's, and its blocks. All three begin at 0 in each part. The writer's and the address's differences wrap at 64 bits, and are in zigzag form (0, -1, 1, -2 and so on).
- **Stores of no bytes** have their step less the last item's, a 0, and their count. A history keeps no more of them than the counts and orders show, so any that came after the last store with bytes in their step, except in the part's last step, are listed just before that last step.
- **A block** stands for the next 4,096 bytes, or the rest. It gives the first n of them, and the others are zeros. It's either the number 2n and then those bytes, or else 2n + 1 and then how far before this block's start they can be found in the body.

A fingerprint is two 64-bit sums, which wrap. The first adds up hashes of the fill, of each aligned 256 bytes of initial memory that aren't all the fill (address and bytes), and of each store that has bytes (step, order, writer, address and bytes). The second is of the stores that have none. A hash starts at 0, and for each number, becomes SplitMix64's next output from the state `hash ^ number`. Bytes count as their size, and then their 8-byte words, padded with zeros. Loading compares fingerprints, and doesn't work them out again.
