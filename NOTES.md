# Notes

## Open questions about the spec
- Does "adjacent" mean across a face only, or across edges and corners too? A step may go to any of the 26 cells that touch.
- Does a bird count as its own flockmate? It doesn't, but another bird in the same cell does, at distance 0.
- May the first box already be wide enough? For up to 15 flockmates, `nearest` starts with one that's sure to hold them, so it needn't widen. A larger buffer starts from a guess, and so does an outlying bird in `map_nearest`, and those boxes are widened.
- Should a box search refuse keys that aren't sorted? `positions_in_box` doesn't look, and may silently miss some: in `[1, 0, 0]` it doesn't find key 1. Checking would read every key for each search. `Index.in_box` sorts its own keys, so it's safe.

## Rules that must always hold
1. Decoding a key gives me back the coordinates that made it, and no two cells share a key.
2. A step gives the key that I'd get by decoding, moving and encoding again. At the edge of the world I'm told so, and never land on the far side.
3. A box search finds every bird in the box, once each, and no other.
4. A neighbour search gives the birds that I'd get by checking every bird, nearest first.
5. Of two birds that are equally far away, the one with the lower id always comes first.
6. A query never allocates. Asking for every bird's flockmates at once allocates the results and some buffers, but nothing for each bird, and no result is copied.
7. Fifty thousand birds get through several frames in seconds.

## Other rules
- An `except` that isn't the id of any point leaves nothing out.
- When there are fewer points than the buffer holds, the rest of the buffer is left as it was.
- If the flock has fewer flockmates than `map_nearest` is asked for, each bird gets them all.
- A step with no offset gives the same key.
- The demo's cells are a millimetre wide, and it flies up to ten million birds. The same options always give the same flock.
