# morton
Morton keys for simulations in three dimensions. The package interleaves coordinates, steps between cells without decoding, searches by box or by range, and finds nearest neighbours without allocating, among all the birds or just those in sight. A key is 63 bits, so the world is 2,097,152 cells along each axis, and you choose how large a cell is.

Add it to a project with `stet add PATH/TO/THIS/FOLDER starlings/morton`.

```stet
import starlings/morton { Box, Index, Neighbour, Point }

fn main() {
  key = morton.encode(Point { x: 5, y: 9, z: 0 })
  if morton.step(key, dx: 1) is some(east) { Console.print("x is now {morton.decode(east).x}") }
  if morton.step(key, dz: -1) is none { Console.print("that's the ground") }

  // A bird's id is its position in this list. Make a new index for each frame.
  birds = [Point { x: 5, y: 9, z: 1 }, Point { x: 40, y: 2, z: 7 }, Point { x: 6, y: 7, z: 1 }]
  index = Index.new(birds)
  for id in index.in_box(Box.around(birds[1], 10)) { Console.print("bird {id} is in the box") }

  var found = [Neighbour {}; 7]  // The buffer's size says how many you want.
  count = index.nearest(birds[0], edit found, except: 0)
  for mate in found[..count] { Console.print("bird {mate.id} is at √{mate.distance_squared}") }

  // For every bird's flockmates, this is quicker than asking for each, and uses every core.
  closest = index.map_nearest(7, (_id, mates) => mates[0].id)
  Console.print("their closest flockmates are {closest}")

  // A range is round, and is counted in cells. A test says which birds count.
  for near in index.in_range(birds[0], 3) { Console.print("bird {near.id} is within 3 of bird 0") }
  species = ["starling", "starling", "rook"]
  seen = index.nearest_in_sight(birds[0], edit found, except: 0, range: 50, counts: id => {
    species[id] == species[0]
  })

  Console.print("bird 0 watches {found[..seen].map(mate => mate.id)}")

  // Here each bird only sees those to its east, so some lists are short or empty.
  watched = index.map_nearest_in_sight(
    7,
    (_id, mates) => mates.map(mate => mate.id),
    range: 35,
    sees: (watcher, other) => birds[other].x > birds[watcher].x,
  )

  Console.print("looking east, they watch {watched}")

  // Either call can put each bird in its own list, on top of the seven. Then no list is empty.
  middles = index.map_nearest_in_sight(
    7,
    (_id, group) => group.sum(bird => F64(birds[bird.id].x)) / F64(group.size),
    range: 10,
    include_self: true,
  )

  Console.print("their neighbourhoods' mean x are {middles}")
}
```
```text
x is now 6
that's the ground
bird 1 is in the box
bird 2 is at √5
bird 1 is at √1310
their closest flockmates are [2, 2, 0]
bird 2 is within 3 of bird 0
bird 0 is within 3 of bird 0
bird 0 watches [1]
looking east, they watch [[2], [], [1]]
their neighbourhoods' mean x are [5.5, 40, 5.5]
```

| Call | What it does |
|-|-|
| `encode(point)`, `decode(key)` | Turn a cell into its key and back. x has the lowest bit. `Coordinate.of(n)` is none for a number outside the world. |
| `step(key, dx, dy, dz)` | Moves by -1, 0 or 1 along each axis. It's none at the edge of the world. |
| `Box.between(a, b)` | Makes the box with those opposite corners, in either order. Both are inside it. |
| `Box.around(centre, radius)` | Makes a cube, less any part that's outside the world. |
| `box.has(key)`, `box.next_key(key)` | Test a key, and find the first key from there on that's in the box. |
| `positions_in_box(keys, box)` | Yields the positions of the keys that are in the box. You have to keep the keys sorted: that isn't checked. |
| `Index.new(points)` | Sorts a snapshot of the points, on every core if there are thousands. Looping over its `ids` visits them along the curve, which is kind to the cache. |
| `index.in_box(box)` | Yields the ids in the box, by key and then by id. |
| `index.in_range(centre, range)` | Yields each point in range, with its id and squared distance, by key and then by id. |
| `index.nearest(centre, edit found, except)` | Fills `found` with the nearest points, by straight-line distance and then by id, and returns their number. It's tuned for small buffers. Ranking a whole million takes about half a second. |
| `index.map_nearest(wanted, f, include_self)` | Returns `f(id, neighbours)` for every point, in the order of their ids. Each gets what `nearest` would give it, leaving itself out unless you pass `include_self: true`. Results are moved and never copied. It uses every core, and is quickest for up to eight neighbours. |
| `index.nearest_in_sight(centre, edit found, except, range, counts)` | Like `nearest`, among the points that are in `range` and for which `counts(id)` is true. Either may be left out. If too few qualify, the rest of `found` is left alone. |
| `index.map_nearest_in_sight(wanted, f, range, sees, include_self)` | Like `map_nearest`, but each point gets what `nearest_in_sight` would give it. The test is `sees(watcher, other)`, which needn't be mutual. It uses every core. |

Queries only read an index, so many cores can share one. After either single neighbour search, a program that says `must only panic explicitly` can prove `found[..count]`, whether `found` is an array or a list.

With `include_self: true`, each list also has its own point, at a squared distance of 0, whatever the range and test. It doesn't use up a place, so wanting seven gives up to eight. Ties go to the lower id as always, so **a point that shares its cell may not be first in its list.** Tell it by its id.

A range is a whole number of cells, from 0 to 2^56. A point is in range if its squared distance is at most the range squared, exactly, and nothing wraps at the edge of the world. Your test may read your own data. It may be asked in any order and more than once, but never about an id that's no point's, the one that's left out, or a point and itself.

**Your test must be asked about every bird in range that's nearer than the last one found, and about all in range if too few qualify,** whatever share of the flock it accepts. With a range, a search's cost still follows the points in or near that range, even if your test refuses them all. With no range, it may try everyone. That's about a tenth of a second for one search of a million birds, and for every bird at once it's every pair. If two species of 25,000 fly apart and each bird wants seven of the other, the test must first refuse much of its own, and a frame takes about 7 s. So give a range if you can, and if the birds that you want may be rare or far away, give them an index of their own.

## Searching among one kind of bird
An index of just one kind needs no test, so it doesn't matter how many others are in the way. For those two species, or for following five leaders, all 50,000 lists then take a tenth of a second or less.

```stet
import starlings/morton { Index, Neighbour, Point }

// Returns each bird's seven nearest of one kind, under their ids in the whole flock.
fn nearest_of_kind(birds: [Point], is_of_kind: fn(Size) -> Bool) -> List<List<Neighbour>> {
  // The kind's index has ids of its own. They're in the flock's order, so ties go the same way.
  var flock_ids = List<Size>(), kind_ids = List<Size?>.filled(birds.size, none)
  for id in 0..birds.size {
    if is_of_kind(id) {
      kind_ids[id] = flock_ids.size
      flock_ids.push(id)
    }
  }

  index = Index.new(flock_ids.map(id => birds[id]))
  List.filled_by(birds.size, id => {
    // `except` takes the watcher's id in the kind's index, which is none if it's of another kind.
    var found = [Neighbour {}; 7]
    count = index.nearest(birds[id], edit found, except: kind_ids[id])
    found[..count].map(mate => Neighbour { ..mate, id: flock_ids[mate.id] })
  })
}

fn main() {
  species = ["starling", "rook", "starling", "rook"]
  birds = [1, 2, 8, 9].map(x => Point { x: u32(x), y: 0, z: 0 })
  for id, rooks in nearest_of_kind(birds, id => species[id] == "rook") {
    Console.print("{species[id]} {id} watches rooks {rooks.map(rook => rook.id)}")
  }
}
```
```text
starling 0 watches rooks [1, 3]
rook 1 watches rooks [3]
starling 2 watches rooks [3, 1]
rook 3 watches rooks [1]
```

## The murmuration
```sh
stet build demo/main.stet -o tmp/murmuration && tmp/murmuration
```
This flies 50,000 starlings for 60 frames and draws them in text. Each steers by the seven nearest flockmates that it can see, and a round search finds those near the falcon, which is the V. The last line says how many saw fewer than seven in the last frame. Try `--frames 200`, `--birds 5000`, `--seed 2` or `--sight 3 --blind 90`. `--sight` is how many metres a starling can see, from 0 to 4,000, with no limit by default. `--blind` is the full width of a cone straight behind it, from 0 to 180 degrees, which hides the birds that are strictly inside. `Flock.advance` and `Flock.watch` in demo/flock.stet are the parts to copy.

## Speed
These are milliseconds for each frame of a flock that folds into sheets and clumps, on four cores of a shared Xeon with AVX-512. Its speed varied by a factor of two from hour to hour.

| | 50,000 birds | A million |
|-|-|-|
| `Index.new` | 0.9 | 19 |
| Every bird's seven flockmates, by `map_nearest` | 3.1 | 79 |
| The same, by `nearest` for each id in a parallel loop | 7.4 | 410 |
| The seven nearest to 100 places, on one core | 0.1 | 0.2 |
| 1,000 box searches, on one core | 0.7 | 2 |

An index takes about 33 bytes for each point. While it runs, `map_nearest` needs room for its results twice over, and up to 16 bytes more for each. That whole program peaks at about 14 MB and 97 MB. A frame of the demo takes 8 ms on four cores, and 27 ms on one. `map_nearest_in_sight` searches for one point at a time, so with no range or test it takes about 3.5 times as long as `map_nearest`, and 7 times with a test that refuses two birds in three. `include_self` adds up to about a tenth to either call. To time those frames, then clouds, sheets, lines, clumps and a flock that's all in one cell, then large buffers, then ranges and tests, and then searches from far off:
```sh
stet build bench/frames.stet -o tmp/frames && tmp/frames  # Try --birds 1000000 --frames 5.
stet build bench/shapes.stet -o tmp/shapes && tmp/shapes
stet build bench/buffers.stet -o tmp/buffers && tmp/buffers
stet build bench/sight.stet -o tmp/sight && tmp/sight
stet build bench/include_self.stet -o tmp/include_self && tmp/include_self
stet build bench/far.stet -o tmp/far && tmp/far
```

An index cuts the curve into runs of up to 16 points, and keeps a tree of their bounds (tree.stet). A box search uses it to make its jumps (in_box.stet), and a round search to pass over what's out of range (in_range.stet). A neighbour search sizes its first box from the points beside it on the curve, and widens it if that doesn't hold enough (nearest.stet). A search in sight widens in the same way, as far as its range (in_sight.stet). Either keeps a buffer of more than 64 as a heap (heaps.stet). `map_nearest` searches for eight points at once, one in each vector lane (squads.stet). Floats pick the candidates, but the distances that decide are exact. From far off, where floats can't tell the bounds apart, those are measured exactly too.

Distance alone doesn't slow a search. One for seven takes under 10 microseconds from any height off a sheet of a million that faces along an axis, plain or in sight. **At worst, a search measures every bird, which takes 5 to 10 ms for a million.** That happens at a place that's about as far from them all, such as the middle of a ring. Bounds are boxes, so it also happens far off a sheet that's slanted to the axes. A test that refuses birds adds its own cost, as above.

## What's proved
**Keys and boxes**
- A key has each bit of each coordinate in its place. Decoding undoes encoding, and encoding undoes decoding.
- A step lands on the cell that adding the offsets gives, and is none exactly when that's outside the world.
- A box has the corners that were asked for, and `has` agrees with comparing coordinates.
- `next_key` gives the first key of the box from there on, and is none only if there isn't one.

**Searches**
- `positions_in_box` yields only keys that are in its box, each once and in order. If the keys are sorted, it misses none.
- An index has every point once, under its own id, by key and then by id.
- `in_box` yields the id of every point in the box and no other, each once, by key and then by id.
- `in_range` yields every point in range and no other, each once and at its true distance, by key and then by id.
- `nearest` gives what measuring every point would: as many as there's room for, at their true distances, nearest first, with ties to the lower id and without `except`. It leaves the rest of the buffer alone.
- `nearest_in_sight` gives what measuring and testing every point would, in the same order. A point that's out of range, refused or left out is never returned, and one that qualifies is only passed over if the buffer is full of nearer ones. It leaves the rest of the buffer alone.
- At the one place where `nearest_in_sight` calls its test, it never asks about `except` or an id that's no point's. That it calls the test nowhere else isn't proved.
- `map_nearest` and `map_nearest_in_sight` return one result for each point. **What's in them is only tested.**
- `include_self` adds a point to its own list after the search. Given a list without the point, that step puts it in exactly once, at distance 0, and leaves the others as they were. If they were nearest first, so is the new list. That both calls give this step the right list, and pass its answer on, is only tested.

proved.stet states the five single searches' claims in terms of your own keys and points. The lemmas are in proofs/.

**Panics, ending and memory**
- No index, sum or conversion in the package can fail, and its three calls of `panic` can't be reached. That leaves out your own `f` and tests, and running out of memory or stack. The sort and the wider neighbour searches recurse, at most 9 and about 30 calls deep, but those depths aren't proved.
- `Index.new`, `nearest` with its widening, each step of a box search or a round search, and each of `map_nearest`'s searches always end. How soon isn't proved.
- The calls on keys and boxes, the box and round searches, `nearest` and each of `map_nearest`'s searches never allocate.
- `nearest_in_sight` always ends and never allocates, with a test that hides a list of ids. Neither is proved for other tests, or for `map_nearest_in_sight`'s searches.

**Limits of the proofs**

A call that takes an `f` or a test is proved for the ones that the demo, the benchmarks and proved.stet give it, and not for yours. The test in proved.stet hides any list of ids, so it can give the same answers as any test of yours.

The proofs take the claims of Stet's own libraries as given, including its sorts and parallel loops. That an F32 holds every coordinate exactly is settled by trying each one as the package is built.

`stet add` still reports three calls of `panic`, one guard and seven loops. The claims above cover the calls and the loops, within the limits given there. It doesn't name the guard, but the only kind that's left unproved is the check of the stack. Adding the package proves its guards, which takes a minute or two, and your program's first build and first release prove some of them again. All three are cached.

## What's checked at run time
- `nearest` tests that its first box was wide enough, and widens it if not, so the proof doesn't depend on that box. That it's seldom widened is only tested.
- About 90 bounds and overflow checks stay in the code, though they're proved never to fail.

## What's only tested
- `map_nearest` gives each point its nearest, and puts each result at its point's id. Its search for eight points at once relies on sums of floats being exact, which the prover can't follow. Two tested claims compare it with `nearest` and with measuring every point. Other tests try its rounding margins, distances too long for those sums, and each way out of a full scratch list.
- `map_nearest_in_sight` gives each point what `nearest_in_sight` would, at its point's id, and never asks about a point and itself. Its buffer grows as lists fill it, and a search is then made again.
- With `include_self`, each point is in its own list once and in order, and the rest is the list that it gets without. Tests compare the two on generated flocks with shared cells, plain and in sight.
- With a range, a search's cost follows the points in or near it. bench/sight.stet tries that on a million.
- A search for seven from any distance off a sheet of a million that faces along an axis takes at most half a millisecond. bench/far.stet tries that from 300 drawn places, plain, in sight and by round search.
- `map_nearest` and `map_nearest_in_sight` allocate nothing for each bird but its result, with or without `include_self`. Tests count the bytes, for small results and, with `map_nearest`, for a large one. The compiler refuses any copy of a result.
- The examples above print what's shown, and `nearest_of_kind` gives what a test for that kind would. test/readme.sh runs them from this file.
- Fifty thousand birds get through several frames in seconds, and the demo works. `nearest` ranks a million in seconds, whether they're scattered, packed or all in one cell.

All the searches are also compared with checking every point, on generated inputs, on crowded cells, at the world's edges and middle, and for a sample of queries among 50,000 points. Whole frames of 50,000 and a million birds are compared by checksum with what the package's first, simpler version gave. slow/as_a_user.sh adds the package to a new program, and releases and runs that. slow/careful_user.sh does the same with one that has to prove each slice of its buffers. The gate doesn't run them, so run them by hand, above all after changing a function that's generic or `pub inline`, takes a test or is called by one that does, after changing how a search works out its count, or after `stet prove --prune`.
