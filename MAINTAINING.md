# Maintaining the package
README.md says what the package does and what's proved, and NOTES.md has the rules that must always hold.

## How it works
An index sorts its points along the curve, cuts them into runs of up to 16, and keeps a tree of the runs' bounds. Floats pick the candidates, but the distances that decide are exact. From far off, where floats can't tell the bounds apart, those are measured exactly too.

| Subject | Files |
|-|-|
| Keys, boxes, and searching a list of keys | morton.stet, boxes.stet, box_search.stet |
| Making an index | index.stet, sorting.stet, places.stet, tree.stet |
| The box search and the round search | in_box.stet, in_range.stet |
| What the round and neighbour searches share | neighbours.stet has their public specs, and balls.stet measures against a ball. |
| The single neighbour searches | nearest.stet and in_sight.stet are the calls, and search.stet is their state. `nearest` first tries quick_nearest.stet. |
| The steps of a neighbour search | widening.stet grows the ball, scanning.stet walks the tree in the order that turns.stet gives, and buffer.stet keeps the best. |
| Every point at once | all_nearest.stet and include_self.stet. `map_nearest` searches for eight points at a time, by squads.stet, squad_balls.stet and scores.stet. `map_nearest_in_sight` searches for one at a time. |
| Vector helpers | ranks.stet, numbers.stet |
| The guarantees, and the lemmas | proved.stet, proofs/ |

## Words
- A **place** is a cell's coordinates as floats, and a **position** is an index into a list.
- A **ball** is the points within some distance of a centre. It's what a neighbour search widens, where SPEC.md speaks of a box. A **box** always has sides along the axes.
- A **limit** is an exact squared distance, and a **reach** is a rough one. A **range** and a **radius** aren't squared.

## Checks
The gate is .ci/run. The tests share the flocks, slow models and wrappers in helpers/. The models and the spec functions stay apart from the code that they check, even where they look alike.

| Script | What it runs |
|-|-|
| test/demo.sh | The built demo |
| test/frames.sh | Whole frames, against checksums from the package's first version |
| test/searches.sh | The other benchmarks, which check their own answers |
| test/readme.sh | README.md's examples, as they're shown |
| slow/as_a_user.sh | Two programs that add the package, one of which has to prove each slice of its buffers |

**The gate doesn't run slow/as_a_user.sh, so run it by hand.** A user's release proves some of the package's guards again, and can be refused where ours isn't. That's most likely after these changes:
- to a function that's generic or `pub inline`, takes a test, or is called by one that does
- to how a search works out its count
- by `stet prove --prune`

## Benchmarks
Build and run each like this:
```sh
stet build bench/frames.stet -o tmp/frames && tmp/frames  # Try --birds 1000000 --frames 5.
```

| In bench/ | What it times |
|-|-|
| frames.stet | Frames of a flock that folds into sheets and clumps |
| shapes.stet | Clouds, sheets, lines, clumps and a flock that's all in one cell |
| buffers.stet | `nearest` with large buffers |
| sight.stet | Ranges and tests |
| include_self.stet | Lists that include their own bird |
| far.stet | Searches from far off a sheet, and the worst cases |

README.md's table came from frames.stet, on a machine with AVX-512. That program peaks at about 14 MB for 50,000 birds, and 97 MB for a million. A frame of the demo takes 8 ms on four cores, and 27 ms on one.
