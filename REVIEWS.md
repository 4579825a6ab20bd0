# Reviews
The owner has answered all the questions below. Keeping keys sorted is the caller's job, and a bird in its own list still comes after lower ids in its cell. README.md says how the others now stand.

## 2027-01-06, at 005b733
**No bug was found.**

### What was tried
Apart from the demo, it was all run from a separate program that added the package.
- About 29,000 flocks of 18 shapes, with up to 1.2 million birds: lattices, lines, sheets, shells, crowded cells, stragglers, and the world's corners and middle. They wanted 0 to 130 flockmates, with and without a range, a test and `include_self`. Every list from `map_nearest` and `map_nearest_in_sight` matched the single search, and no test was asked about a bird and itself. A sample of those lists, and of box and round searches, matched checking every bird.
- Each shape was timed with 200,000 birds, at four widths. No call took half a second.
- README.md's example, built and released, and cases from each of the ticket's seven. On a million birds, `include_self` added at most about an eighth to a call.
- Wanting 2^56, ranges of 0 and 2^56, and the ranges on either side of the world's diagonal.
- A program with optional, variant and 32 KB results, searches inside `f` and `sees`, eight calls at once on one index, and a panic in `f`. It built, was released and gave the right answers.
- The demo with 0 to ten million birds, each end of `--sight` and `--blind`, bad options, and up to 100,000 frames of a few birds or 2,000 of 50,000.

### For the owner to decide
README.md names each of these, so none counts as a bug, but each could hurt a user.
1. **With no range, a test that accepts few birds is very slow.** Scatter 50,000 birds in a cube 100,000 cells wide, and let each want seven but see only the leaders. One `map_nearest_in_sight` took 0.4 s with 500 leaders, 16 s with seven and 33 s with five, on four cores. With range 5,000 it took 35 ms, but most birds then find no leader. Is that acceptable, or should README.md suggest a second index of just the leaders?
2. **`positions_in_box` silently misses keys that aren't sorted.** Given `[7, 0]` and the box that's just the cell (1,1,1), it finds nothing, though key 7 is that cell. Given 50,000 keys in their birds' order, it found 22 of the 3,167 in a box. NOTES.md once asked about this, and the question was closed.
3. **With `include_self`, a bird that shares its cell may not be first in its list.** Two birds in one cell both get the ids `[0, 1]`. A caller who skips the first entry to leave the bird out will drop bird 1's flockmate and keep bird 1. It follows from the rule for ties. Should the bird always come first instead?

The other gap that README.md names did no harm: `nearest` took under a millisecond from the far corner of the world to a packed million.

### What README.md calls proved
Three things were said too broadly, and are corrected. The code was right in each case that was tried.
- That a test is never asked about `except` or an id that's no point's is proved at the one place that calls it. No claim rules out a second call. In a scratch copy, `nearest_in_sight` was made to ask about `except`, and `stet prove proved.stet` still passed.
- That `nearest_in_sight` doesn't allocate is proved only with the test that hides a list of ids. No claim says it of `map_nearest_in_sight`'s searches.
- No claim says that `map_nearest_in_sight` ends, so the claims don't cover the loops that `stet add` reports in every use.

## 2027-01-07, at 7d40750
**No bug was found.** This review looked where the one above didn't.

### What was tried
Apart from the demo, it was all run from separate projects that added the package.
- Other builds. 100 flocks that mix shapes and scales were put through all six searches, and a sample of 14,441 birds matched checking every bird. The checksum of all the lists was the same from a plain build, on one core, and from a release, `--dev`, `--min`, `--no-avx512`, JavaScript and Wasm. Without AVX-512, 363,426 birds from 3,000 more flocks matched too. ARM, Mac and Windows weren't tried, as their runtimes aren't installed.
- Flocks of 2^24, 2^24 + 1 and 40 million birds. Every list from `map_nearest` matched `map_nearest_in_sight`'s, and three birds of each matched checking every bird.
- Twelve awkward shapes of a million birds, wanting 1 to 65. No call took two seconds. With an empty range inside a hollow flock, a thousand times the birds took under five times as long.
- Frames that pass their deadline, or are stopped part way by a limit on CPU time or memory or a panic in `sees`. Each stopped or gave the right answer, and later calls were right.
- A package built on this one, released for Python, and called from eight threads with small stacks and after a fork. A user's own tests and claims, a stored test, and one `map_nearest` inside another.
- Coordinates, keys, steps, ranges and counts that are out of range, a `Point` read from JSON, and forging a `Box` or an index's keys. Each was refused.
- The demo's 50,000 birds for 1,000 to 3,000 frames with limited sight, 180 long flights of a few birds, and the same flock on one, two and four cores.

### For the owner to decide
None of these gives a wrong answer, but each could surprise someone who has read README.md.
1. **With no range, a test that accepts half the flock can be very slow too.** README.md only warns of one that refuses nearly everyone. Let each bird want seven of the other species, with 25,000 of each. Mixed in a cube 100,000 cells wide, `map_nearest_in_sight` took 22 ms. With one species moved 150,000 cells along x it took 6 s, and 29 s with twice the birds. Should the warning speak of the birds that are refused before enough are found?
2. **`nearest` slows down much sooner over a flat flock than README.md says.** It gives half a millisecond, from 20,000 times the flock's width, and that held for a cube. For a sheet of 1,000 by 1,000 adjacent cells, a search from above took 0.001 ms at a height of 100, 0.9 ms at 100,000 and 5 ms at 2,000,000. That's 100 and 2,000 widths, and at those rates 50,000 searches would take 45 s and over four minutes. From the middle of a ring of a million it took 3 ms. Should README.md say so?
3. **A program that says `must only panic explicitly` can't be released with the example's `found[..count]`.** After `nearest` or `nearest_in_sight`, `stet release` says "Can't prove `count <= 7`". `found.first_items(count)` works. This may be Stet's doing and not the package's, since a user's own claim that the count is at most seven is proved. Should the example use `first_items`?
