# morton
This package finds every bird's nearest flockmates in a simulated flock, without comparing every pair. It also finds the points in a box or a range, and works with the Morton keys that make all this quick. Points are cells in a world that's 2,097,152 cells along each of three axes, and you choose how large a cell is.

Add it to a project with `stet add PATH/TO/THIS/FOLDER starlings/morton`. That takes a minute or two, since it proves the package's guards. Your first build and first release prove some of them again, and all three are cached.

## Every bird's seven nearest flockmates
```stet
import starlings/morton { Index, Point }

fn main() {
  // A bird's id is its position in this list. These ten fly in a line.
  birds = List.filled_by(10, id => Point { x: u32(100 * id), y: 500, z: 200 })

  index = Index.new(birds)
  flockmates = index.map_nearest(7, (_id, mates) => mates.map(mate => mate.id))
  Console.print("bird 4 watches {flockmates[4]}")
}
```
```text
bird 4 watches [3, 5, 2, 6, 1, 7, 0]
```

An index is a snapshot, so make a new one for each frame. `map_nearest` gives your function each bird's id and flockmates, and returns the results in the order of their ids. It uses every core, and is quickest for up to eight flockmates.

Each flockmate has an `id` and a `distance_squared`. The nearest comes first, and a tie goes to the lower id. A bird isn't its own flockmate, and if there are fewer others than you ask for, it gets them all.

## Limiting what a bird sees
`map_nearest_in_sight` also takes a range and a test, and either may be left out. The test needn't be mutual.

```stet
import starlings/morton { Index, Point }

fn main() {
  birds = [Point { x: 5, y: 9, z: 1 }, Point { x: 40, y: 2, z: 7 }, Point { x: 6, y: 7, z: 1 }]
  index = Index.new(birds)

  // Each bird only sees those to its east, so some lists are short or empty.
  watched = index.map_nearest_in_sight(
    7,
    (_id, mates) => mates.map(mate => mate.id),
    range: 35,
    sees: (watcher, other) => birds[other].x > birds[watcher].x,
  )

  Console.print("looking east, they watch {watched}")

  // A bird can be in its own list, and then no list is empty.
  middles = index.map_nearest_in_sight(
    7,
    (_id, group) => group.sum(bird => F64(birds[bird.id].x)) / F64(group.size),
    range: 10,
    include_self: true,
  )

  Console.print("their neighbourhoods' mean x are {middles}")
}
```
```text
looking east, they watch [[2], [], [1]]
their neighbourhoods' mean x are [5.5, 40, 5.5]
```

A range is a whole number of cells, from 0 to 2^56. A point is in range if its squared distance is at most the range squared, exactly. Nothing wraps at the edge of the world.

With `include_self: true`, which `map_nearest` takes too, each list has its own point at distance 0, whatever the range and test. It doesn't use up a place, so wanting seven gives up to eight. Ties still go to the lower id, so **a point that shares its cell may not be first in its list.** Tell it by its id.

Your test may read your own data, and may be asked in any order and more than once. It's never asked about an id that's no point's, a point that you left out, or a point and itself.

**Your test must be asked about every bird in range that's nearer than the last one found, and about all in range if too few qualify,** whatever share of the flock it accepts. With a range, the cost follows the points in or near it, even if your test refuses them all. With no range, a search may try everyone, and for every bird at once that's every pair. So give a range if you can.

## Searching among one kind of bird
If the birds that you want may be rare or far away, give them an index of their own, which needs no test. Suppose that two species of 25,000 fly apart, and each bird wants seven of the other. A frame takes about 7 s with a test, and a tenth of a second or less this way.

```stet
import starlings/morton { Index, Neighbour, Point }

// Returns each bird's seven nearest of one kind, under their ids in the whole flock.
fn nearest_of_kind(birds: [Point], is_of_kind: fn(Size) -> Bool) -> List<List<Neighbour>> {
  // The kind's index has ids of its own. They're in the flock's order, so ties go the same way.
  var flock_ids = List<Size>(), kind_ids = List<Size?>.filled(birds.size, none)
  for id in 0..birds.size {
    if is_of_kind(id) {
      kind_ids[id] = flock_ids.size
      flock_ids.push(id)
    }
  }

  index = Index.new(flock_ids.map(id => birds[id]))
  List.filled_by(birds.size, id => {
    // `except` takes the watcher's id in the kind's index, which is none if it's of another kind.
    var found = [Neighbour {}; 7]
    count = index.nearest(birds[id], edit found, except: kind_ids[id])
    found[..count].map(mate => Neighbour { ..mate, id: flock_ids[mate.id] })
  })
}

fn main() {
  species = ["starling", "rook", "starling", "rook"]
  birds = [1, 2, 8, 9].map(x => Point { x: u32(x), y: 0, z: 0 })
  for id, rooks in nearest_of_kind(birds, id => species[id] == "rook") {
    Console.print("{species[id]} {id} watches rooks {rooks.map(rook => rook.id)}")
  }
}
```
```text
starling 0 watches rooks [1, 3]
rook 1 watches rooks [3]
starling 2 watches rooks [3, 1]
rook 3 watches rooks [1]
```

## Single searches and keys
```stet
import starlings/morton { Box, Index, Neighbour, Point }

fn main() {
  birds = [Point { x: 5, y: 9, z: 1 }, Point { x: 40, y: 2, z: 7 }, Point { x: 6, y: 7, z: 1 }]
  index = Index.new(birds)

  var found = [Neighbour {}; 7]  // The buffer's size says how many you want.
  count = index.nearest(birds[0], edit found, except: 0)
  for mate in found[..count] { Console.print("bird {mate.id} is at √{mate.distance_squared}") }
  seen = index.nearest_in_sight(birds[0], edit found, except: 0, range: 50, counts: id => id != 2)
  Console.print("bird 0 watches {found[..seen].map(mate => mate.id)}")

  for near in index.in_range(birds[0], 3) { Console.print("bird {near.id} is within 3 of bird 0") }
  for id in index.in_box(Box.around(birds[1], 10)) { Console.print("bird {id} is in the box") }

  key = morton.encode(Point { x: 5, y: 9, z: 0 })
  if morton.step(key, dx: 1) is some(east) { Console.print("x is now {morton.decode(east).x}") }
  if morton.step(key, dz: -1) is none { Console.print("that's the ground") }
}
```
```text
bird 2 is at √5
bird 1 is at √1310
bird 0 watches [1]
bird 2 is within 3 of bird 0
bird 0 is within 3 of bird 0
bird 1 is in the box
x is now 6
that's the ground
```

| Call | What it does |
|-|-|
| `index.nearest(centre, edit found, except)` | Fills `found` with the nearest points apart from the id `except`, and returns their number. If there are too few, the rest of `found` is left alone. |
| `index.nearest_in_sight(centre, edit found, except, range, counts)` | Does the same among the points in `range` for which `counts(id)` is true. |
| `index.in_range(centre, range)` | Yields each point in range with its squared distance, by key and then by id. |
| `index.in_box(box)` | Yields the ids in the box, by key and then by id. |
| `Box.between(a, b)` | Makes the box with those opposite corners, in either order. Both are inside it. |
| `Box.around(centre, radius)` | Makes a cube, less any part that's outside the world. |
| `encode(point)`, `decode(key)` | Turn a cell into its 63-bit key and back. x has the lowest bit. |
| `Coordinate.of(n)` | Returns none for a number outside the world. |
| `step(key, dx, dy, dz)` | Moves by -1, 0 or 1 along each axis, and returns none at the edge of the world. |
| `box.has(key)`, `box.next_key(key)` | Test a key, and find the first key from there on that's in the box. |
| `positions_in_box(keys, box)` | Yields the positions of the keys that are in the box. **You have to keep the keys sorted:** that isn't checked. |

Queries only read an index, so many cores can share one. Looping over `index.ids` visits the points by key, which is kind to the cache. After either single neighbour search, a program that says `must only panic explicitly` can prove `found[..count]`, for an array or a list.

## The murmuration
```sh
stet build demo/main.stet -o tmp/murmuration && tmp/murmuration
```
This flies 50,000 starlings for 60 frames and draws them in text, with a V for the falcon. Each steers by the seven nearest flockmates that it can see, and the last line says how many saw fewer in the last frame. `Flock.advance` and `Flock.watch` in demo/flock.stet are the parts to copy.

Try `--frames 200`, `--birds 5000`, `--seed 2` or `--sight 3 --blind 90`. `--sight` is how many metres a starling can see, from 0 to 4,000, with no limit by default. `--blind` is the full width of a cone straight behind it, from 0 to 180 degrees, which hides the birds that are strictly inside.

## Speed and memory
These are milliseconds for each frame, on four cores of a shared Xeon whose speed varied by a factor of two.

| | 50,000 birds | A million |
|-|-|-|
| `Index.new` | 0.9 | 19 |
| Every bird's seven flockmates, by `map_nearest` | 3.1 | 79 |
| The same, by `nearest` for each id in a parallel loop | 7.4 | 410 |
| The seven nearest to 100 places, on one core | 0.1 | 0.2 |
| 1,000 box searches, on one core | 0.7 | 2 |

- `map_nearest_in_sight` takes about 3.5 times as long as `map_nearest`, and 7 times with a test that refuses two birds in three. `include_self` adds up to about a tenth to either.
- `nearest` is tuned for small buffers. Ranking a whole million takes about half a second.
- With no range, one search whose test refuses a million birds takes about a tenth of a second.
- An index takes about 33 bytes for each point. While it runs, `map_nearest` needs room for its results twice over, and up to 16 bytes more for each.

Distance alone doesn't slow a search. One for seven takes under 10 microseconds from any height off a sheet of a million that faces along an axis, plain or in sight.

**At worst, a search measures every bird, which takes 5 to 10 ms for a million.** That happens at a place that's about as far from them all, such as the middle of a ring. Bounds are boxes, so it also happens far off a sheet that's slanted to the axes. A test that refuses birds adds its own cost, as above.

## What's proved
The single searches are proved exact, and proved.stet states their claims in terms of your own keys and points. `map_nearest` and `map_nearest_in_sight` are proved to return one result for each point, but **what's in those results is only tested.**

**Keys and boxes**
- A key has each bit of each coordinate in its place. Decoding and encoding undo each other.
- A step lands on the cell that adding the offsets gives, and is none exactly when that's outside the world.
- A box has the corners that were asked for, and `has` agrees with comparing coordinates. `next_key` gives the box's first key from there on, and is none only if there isn't one.

**Searches**
- An index has every point once, under its own id, by key and then by id.
- `in_box` and `in_range` yield every point in the box or range and no other, each once and in that order. `in_range` gives their true distances.
- `positions_in_box` yields only keys that are in its box, each once and in order. If the keys are sorted, it misses none.
- `nearest` gives what measuring every point would: as many as there's room for, at their true distances, nearest first, with ties to the lower id and without `except`. `nearest_in_sight` does the same among the points that are in range and pass the test. Both leave the rest of the buffer alone.
- At the one place where `nearest_in_sight` calls its test, it never asks about `except` or an id that's no point's. That it calls the test nowhere else isn't proved.
- Given a list without the point, the step that `include_self` adds puts it in exactly once, at distance 0. It leaves the others as they were, and a list that was nearest first stays so.

**Panics, ending and memory**
- No index, sum or conversion in the package can fail, and its three calls of `panic` can't be reached. That leaves out your own functions and tests, and running out of memory or stack. The sort and the wider neighbour searches recurse, at most 9 and about 30 calls deep, but those depths aren't proved.
- `Index.new`, `nearest`, each step of a box or round search, and each of `map_nearest`'s searches always end. How soon isn't proved.
- The calls on keys and boxes, the box and round searches, `nearest` and each of `map_nearest`'s searches never allocate.
- `nearest_in_sight` always ends and never allocates, with a test that hides a list of ids. Neither is proved for other tests, or for `map_nearest_in_sight`'s searches.

**Limits of the proofs**
- A call that takes a function or a test is proved for the ones that the demo, the benchmarks and proved.stet give it, and not for yours. The test in proved.stet hides any list of ids, so it can give the same answers as any test of yours.
- The claims of Stet's own libraries are taken as given, including its sorts and parallel loops. That an F32 holds every coordinate exactly is settled by trying each one as the package is built.
- `stet add` still reports three calls of `panic`, one guard and seven loops. The claims above cover the calls and the loops, within their limits. It doesn't name the guard, but the only kind that's left unproved is the check of the stack.
- `nearest` checks on every call that its first guess at a radius was wide enough, and widens it if not. About 90 bounds and overflow checks also stay in the code, though they're proved never to fail.

## What's only tested
- `map_nearest` gives each point its nearest, and puts each result at its point's id. It relies on sums of floats being exact, which the prover can't follow.
- `map_nearest_in_sight` gives each point what `nearest_in_sight` would, at its point's id, and never asks about a point and itself.
- With `include_self`, both calls give the proved step the right list, and pass its answer on.
- Both calls allocate nothing for each bird but its result, with or without `include_self`. The compiler refuses any copy of a result.
- Fifty thousand birds get through several frames in seconds, `nearest` ranks a million in seconds, and its first guess is seldom widened.
- With a range, a search's cost follows the points in or near it.
- A search for seven from any distance off a sheet of a million that faces along an axis takes at most half a millisecond.
- The demo works, the examples above print what's shown, and `nearest_of_kind` gives what a test for that kind would.
- A program that adds the package can be released, including one that says `must only panic explicitly`. That test is run by hand.

All the searches are also compared with checking every point, on generated flocks, on crowded cells, at the world's edges and middle, and for a sample of queries among 50,000 points. Whole frames of up to a million are compared by checksum with what a simpler version gave.

To change the package, start with [MAINTAINING.md](MAINTAINING.md).
