#!/bin/sh
# Adds the package to a new project, and releases and runs two programs there. A user's build or release
# proves some of the package's guards again, and can be refused where ours isn't.
# Run it from the package's folder. It takes a few minutes.
set -e

package=$(pwd)
work=$(mktemp -d)
trap 'rm -rf "$work"' EXIT
cd "$work"
stet new app tool empty > /dev/null
cd app
rm -f src/main.tests
stet add "$package" starlings/morton

# Releases and runs src/main.stet, which has to print what's on standard input.
release_prints() {
  cat > expected
  stet release
  out/main > printed
  diff expected printed
}

# The first program makes every kind of call.
cat > src/main.stet <<'END'
import starlings/morton { Box, Index, Neighbour, Point }

unique type Ring { bird: Size }
data Log { name: Text, mates: List<Neighbour> }

fn main() {
  birds = List.filled_by(100, id => Point { x: u32(id), y: 9, z: 1 })
  index = Index.new(birds)
  box = Box.around(birds[1], 1)
  for id in index.in_box(box) { Console.print("in {id}") }
  for at in morton.positions_in_box(index.keys, box) { Console.print("at {at}") }
  Console.print("{index.in_box(box).list()} {morton.positions_in_box(index.keys, box).count()}")
  if box.next_key(0) is some(key) and morton.step(key, dx: 1) is some(east) {
    Console.print("east {morton.decode(east).x} {box.has(east)}")
  }

  var found = [Neighbour {}; 2]
  count = index.nearest(birds[50], edit found, except: 50)
  Console.print("{found[..count].map(mate => mate.id)}")
  Console.print(index.map_nearest(2, (id, mates) => "{id} {mates.map(mate => mate.id)}")[50])
  Console.print("{index.map_nearest(7, (id, mates) => (birds[id].x, mates.size))[50]}")

  // The generic code is proved again for each kind of result.
  Console.print("{index.map_nearest(0, (_, _) => ()).size}")
  Console.print("{index.map_nearest(1, (_, mates) => mates.first()?.id)[50] else 0}")
  Console.print("{index.map_nearest(1, (id, _) => Ring { bird: id })[50].bird}")
  Console.print(index.map_nearest(9, (id, mates) => Log { name: "{id}", mates: mates.list() })[50].name)
  Console.print("{index.map_nearest(1, (id, _) => Frozen.of([F64(id); 4])).size}")

  for near in index.in_range(birds[50], 1) { Console.print("near {near.id}") }
  Console.print("{index.in_range(birds[0], 1 << 56).count()} {index.in_range(birds[0], 2).list().size}")

  // It's also built again for each test, which may index, allocate or loop.
  names = List.filled_by(100, id => "Bird {id}")
  Console.print("{index.nearest_in_sight(birds[50], edit found, except: 50)}")
  Console.print("{index.nearest_in_sight(birds[0], edit found, except: 0, range: 1)}")
  _ = index.nearest_in_sight(birds[50], edit found, counts: id => names[id].lower_ascii().ends_with("d 7"))
  Console.print("{found[0].id}")
  Console.print("{index.map_nearest_in_sight(7, (_, mates) => mates.size, range: 2)[50]}")
  logs = index.map_nearest_in_sight(
    2,
    (id, mates) => Log { name: names[id], mates: mates.list() },
    range: 30,
    sees: (watcher, other) => birds[other].x > birds[watcher].x and hailstones(other) > 100,
  )

  Console.print("{logs[50].mates.map(mate => mate.id)}")
  Console.print("{index.map_nearest_in_sight(1, (id, _) => Ring { bird: id }, sees: (_, _) => false)[50].bird}")

  // A bird may be in its own list.
  Console.print("{index.map_nearest(2, (_, group) => group.map(bird => bird.id), include_self: true)[50]}")
  Console.print("{index.map_nearest(0, (_, group) => Ring { bird: group[0].id }, include_self: true)[50].bird}")
  middles = index.map_nearest_in_sight(
    7,
    (_, group) => group.sum(bird => Int(birds[bird.id].x)) / group.size,
    range: 2,
    sees: (watcher, other) => birds[other].x > birds[watcher].x,
    include_self: true,
  )

  Console.print("{middles[50]} {middles[99]}")
}

fn hailstones(start: Int) -> Int {
  var n = start, steps = 0
  while n > 1 {
    n = if n % 2 == 0 { n / 2 } else { 3 * n + 1 }
    steps += 1
  }

  steps
}
END

stet build -o app
stet prove
release_prints <<'END'
in 0
in 1
in 2
at 0
at 1
at 2
[0, 1, 2] 3
east 1 true
[49, 51]
50 [49, 51]
(50, 7)
100
49
50
50
100
near 49
near 50
near 51
100 3
2
1
7
4
[54, 55]
50
[50, 49, 51]
50
51 99
END

# The second has to prove every slice. Only a program that has added the package shows this, since in
# the package's own folder any of its claims can help.
cat > src/main.stet <<'END'
must only panic explicitly

import starlings/morton { Index, Neighbour, Point }

fn main() {
  birds = [Point { x: 5, y: 9, z: 1 }, Point { x: 40, y: 2, z: 7 }, Point { x: 6, y: 7, z: 1 }]
  index = Index.new(birds)
  var found = [Neighbour {}; 7]
  count = index.nearest(birds[0], edit found, except: 0)
  show(found[..count])
  seen = index.nearest_in_sight(birds[0], edit found, except: 0, range: 50, counts: id => id != 2)
  show(found[..seen])

  // The prover can't know these, so what it proves holds for any flock, buffer and search.
  size = Env.args().size
  flock = List.filled_by(size + 3, id => Point { x: u32(id % 1000), y: 0, z: 0 })
  var list = List.filled(size + 2, Neighbour {})
  with_list(Index.new(flock), edit list, size)
  with_slice(Index.new(flock), edit found[2..4], Size.of(size - 1), Size.of(size))
}

fn with_list(index: Index, edit found: List<Neighbour>, hidden: Size) {
  centre = Point { x: 0, y: 0, z: 0 }
  count = index.nearest(centre, edit found)
  show(found[..count])
  seen = index.nearest_in_sight(centre, edit found)
  show(found[..seen])
  tested = index.nearest_in_sight(centre, edit found, counts: id => id != hidden)
  show(found[..tested])
}

fn with_slice(index: Index, edit found: [Neighbour], except: Size?, range: Size?) {
  centre = Point { x: 2, y: 0, z: 0 }
  count = index.nearest(centre, edit found, except)
  show(found[..count])
  seen = index.nearest_in_sight(centre, edit found, except, range)
  show(found[..seen])
  for at in 0..seen { Console.print("{found[at].id}") }
}

fn show(mates: [Neighbour]) {
  Console.print(mates.map(mate => "{mate.id}:{mate.distance_squared}").join(", "))
}
END

release_prints <<'END'
2:5, 1:1310
1:1310
0:0, 1:1
0:0, 1:1
1:1, 2:4
2:0, 1:1
2:0
2
END
