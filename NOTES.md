# Notes

## Rules that must always hold
1. Decoding a key gives me back the coordinates that made it, and no two cells share a key.
2. A step gives the key that I'd get by decoding, moving and encoding again. At the edge of the world I'm told so, and never land on the far side.
3. A box search or a round search finds every bird in its box or range, once each, and no other. A bird is in range if its squared distance is at most the range squared, exactly, and nothing wraps at the edge of the world.
4. A neighbour search gives exactly the birds that I'd get by checking every bird, whether I ask for one bird or for all at once. The nearest come first, and of two that are equally far away, the one with the lower id. A bird that's out of range, or that my test refuses, is never returned and never takes the place of one that qualifies.
5. If I ask for every bird at once and include the bird itself, each is in its own list exactly once, at a squared distance of 0, whatever my range and test. Taking it out leaves exactly the list that I'd get without including it.
6. My test is never asked about an id that's no bird's, the bird left out, or a bird and itself.
7. A query never allocates. Asking for every bird's flockmates at once, in sight or not, allocates the results and some buffers, but nothing for each bird, and no result is copied.
8. Fifty thousand birds get through several frames in seconds.
9. With a range, a search's cost follows the birds in or near that range and not the whole flock, even if my test refuses them all.
10. A search for seven, from any distance off a sheet of a million that faces along an axis, takes at most half a millisecond, plain or in sight. It may measure every bird from a place that's about as far from them all.
11. My program can be released with `must only panic explicitly` if it slices its buffer up to the count that either single neighbour search returned. My other indexes are mine to prove.

## Other rules
- Another bird in the same cell is a flockmate, at distance 0.
- An `except` that isn't the id of any point leaves nothing out.
- A step with no offset gives the same key.
- The demo's cells are a millimetre wide, and it flies up to ten million birds. The same options always give the same flock.
- In the demo, a starling fears a falcon within 14 metres, whether or not it could see it.
- The demo's blind cone doesn't hide a bird that's at the very place where the watcher is.
- After no frames, the demo says that 0 starlings saw fewer than seven flockmates.
