# Notes

## Open questions about the spec
None.

## Rules that must always hold
1. Decoding a key gives me back the coordinates that made it, and no two cells share a key.
2. A step gives the key that I'd get by decoding, moving and encoding again. At the edge of the world I'm told so, and never land on the far side.
3. A box search finds every bird in the box, once each, and no other.
4. A neighbour search gives the birds that I'd get by checking every bird, nearest first.
5. Of two birds that are equally far away, the one with the lower id always comes first.
6. A query never allocates. Asking for every bird's flockmates at once, in sight or not, allocates the results and some buffers, but nothing for each bird, and no result is copied.
7. Fifty thousand birds get through several frames in seconds.
8. A round search finds every bird in range, once each, and no other. A bird is in range if its squared distance is at most the range squared, exactly, and nothing wraps at the edge of the world.
9. A bird that's out of range, or that my test refuses, is never returned and never takes the place of one that qualifies. I get exactly what checking every bird would give, whether I ask for one bird or for all at once. Only a bird that I've asked to have in its own list is there whatever my range and test.
10. My test is never asked about an id that's no bird's, the bird left out, or a bird and itself.
11. With a range, a search's cost follows the birds in or near that range and not the whole flock, even if my test refuses them all.
12. If I ask for every bird at once and include the bird itself, each is in its own list exactly once, at a squared distance of 0.
13. Taking it out of that list leaves exactly the list that I'd get without including it.
14. A search for seven, from any distance off a sheet of a million that faces along an axis, takes at most half a millisecond, plain or in sight. It may measure every bird from a place that's about as far from them all.
15. My program can be released with `must only panic explicitly` if it slices its buffer up to the count that either single neighbour search returned. My other indexes are mine to prove.

## Other rules
- A bird isn't its own flockmate, but another bird in the same cell is, at distance 0.
- A bird that's included in its own list isn't always first. By rule 5, it comes after any flockmates in its cell that have lower ids.
- An `except` that isn't the id of any point leaves nothing out.
- When fewer points qualify than the buffer holds, the rest of the buffer is left as it was.
- If the flock has fewer flockmates than `map_nearest` is asked for, each bird gets them all.
- A step may go to any of the 26 cells that touch, and one with no offset gives the same key.
- The demo's cells are a millimetre wide, and it flies up to ten million birds. The same options always give the same flock.
- The demo's `--sight` and `--blind` only decide which flockmates a starling watches. It fears a falcon within 14 metres, whether or not it could see it.
- A blind cone doesn't hide a bird that's on its surface, or at the very place where the watcher is.
- After no frames, the demo says that 0 starlings saw fewer than seven flockmates.
