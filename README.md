# morton
Morton keys for simulations in three dimensions. The package interleaves coordinates, steps between cells without decoding, searches sorted keys by box, and finds nearest neighbours without allocating. A key is 63 bits, so the world is 2,097,152 cells along each axis, and you choose how large a cell is.

Add it to a project with `stet add PATH/TO/THIS/FOLDER starlings/morton`.

```stet
import starlings/morton { Box, Index, Neighbour, Point }

fn main() {
  key = morton.encode(Point { x: 5, y: 9, z: 0 })
  if morton.step(key, dx: 1) is some(east) { Console.print("x is now {morton.decode(east).x}") }
  if morton.step(key, dz: -1) is none { Console.print("that's the ground") }

  // A bird's id is its position in this list. Make a new index for each frame.
  birds = [Point { x: 5, y: 9, z: 1 }, Point { x: 40, y: 2, z: 7 }, Point { x: 6, y: 7, z: 1 }]
  index = Index.new(birds)
  for id in index.in_box(Box.around(birds[1], 10)) { Console.print("bird {id} is in the box") }

  var found = [Neighbour {}; 7]  // The buffer's size says how many you want.
  count = index.nearest(birds[0], edit found, except: 0)
  for mate in found[..count] { Console.print("bird {mate.id} is at √{mate.distance_squared}") }
}
```
```text
x is now 6
that's the ground
bird 1 is in the box
bird 2 is at √5
bird 1 is at √1310
```

| Call | What it does |
|-|-|
| `encode(point)`, `decode(key)` | Turn a cell into its key and back. x has the lowest bit. `Coordinate.of(n)` is none for a number outside the world. |
| `step(key, dx, dy, dz)` | Moves by -1, 0 or 1 along each axis. It's none at the edge of the world. |
| `Box.between(a, b)` | Makes the box with those opposite corners, in either order. Both are inside it. |
| `Box.around(centre, radius)` | Makes a cube, less any part that's outside the world. |
| `box.has(key)`, `box.next_key(key)` | Test a key, and find the first key from there on that's in the box. |
| `positions_in_box(keys, box)` | Yields the positions of the keys that are in the box. You have to keep the keys sorted: that isn't checked. |
| `Index.new(points)` | Sorts a snapshot of the points. Looping over its `ids` visits them along the curve, which is kind to the cache. |
| `index.in_box(box)` | Yields the ids in the box, by key and then by id. |
| `index.nearest(centre, edit found, except)` | Fills `found` with the nearest points, by straight-line distance and then by id, and returns their number. It's tuned for small buffers, and its time can grow with the square of the buffer's size. |

Queries only read an index, so many cores can share one.

## The murmuration
```sh
stet build demo/main.stet -o tmp/murmuration && tmp/murmuration
```
This flies 50,000 starlings for 60 frames and draws them in text. Each steers by its seven nearest flockmates, and a box search finds those near the falcon, which is the V. Try `--frames 200`, `--birds 5000` or `--seed 2`. `Flock.advance` in demo/flock.stet is the part to copy.

## Speed
On a Xeon with AVX-512, a frame of the demo takes 24 ms on four cores, and 60 ms on one. Among 50,000 points on one core, indexing takes about 2 ms, finding seven neighbours 0.5 to 1 µs, and searching a box of a dozen points 0.2 to 0.4 µs. To time clouds, sheets, lines, clumps and a flock that's all in one cell:
```sh
stet build bench/main.stet -o tmp/bench && tmp/bench
```

## What's proved
- A key has each bit of each coordinate in its place. Decoding undoes encoding, and encoding undoes decoding.
- A step lands on the cell that adding the offsets gives, and is none exactly when that's outside the world.
- A box has the corners that were asked for, and `has` agrees with comparing coordinates.
- `positions_in_box` yields only keys that are in its box.
- None of those calls can panic, and nor can `next_key`.
- Nothing in the table allocates, apart from `Index.new`.

## What's only tested
- `next_key` skips no key of the box, and lands inside it. It's compared with walking the curve for every box of a small world, and with a slow search in the full one.
- A box search finds every match, once each and in order, and an index gives the right ids for them.
- `nearest` gives exactly what measuring every point does, ties included, and always ends.

Both searches are compared with checking every point, on generated inputs, on crowded cells, at the world's edges and middle, and for a sample of queries among 50,000 points. An Index's methods keep some bounds and overflow checks at run time.
