#!/bin/sh
# Releases a user's program that has to prove every slice. Only a program that has added the package
# shows this, since in the package's own folder any of its claims can help.
# Run it from the package's folder. It takes a few minutes.
set -e

package=$(pwd)
work=$(mktemp -d)
trap 'rm -rf "$work"' EXIT
cd "$work"
stet new app tool empty > /dev/null
cd app
stet add "$package" starlings/morton

cat > src/main.stet <<'END'
must only panic explicitly

import starlings/morton { Index, Neighbour, Point }

fn main() {
  birds = [Point { x: 5, y: 9, z: 1 }, Point { x: 40, y: 2, z: 7 }, Point { x: 6, y: 7, z: 1 }]
  index = Index.new(birds)
  var found = [Neighbour {}; 7]
  count = index.nearest(birds[0], edit found, except: 0)
  show(found[..count])
  seen = index.nearest_in_sight(birds[0], edit found, except: 0, range: 50, counts: id => id != 2)
  show(found[..seen])

  // The prover can't know these, so what it proves holds for any flock, buffer and search.
  size = Env.args().size
  flock = List.filled_by(size + 3, id => Point { x: u32(id % 1000), y: 0, z: 0 })
  var list = List.filled(size + 2, Neighbour {})
  with_list(Index.new(flock), edit list, size)
  with_slice(Index.new(flock), edit found[2..4], Size.of(size - 1), Size.of(size))
}

fn with_list(index: Index, edit found: List<Neighbour>, hidden: Size) {
  centre = Point { x: 0, y: 0, z: 0 }
  count = index.nearest(centre, edit found)
  show(found[..count])
  seen = index.nearest_in_sight(centre, edit found)
  show(found[..seen])
  tested = index.nearest_in_sight(centre, edit found, counts: id => id != hidden)
  show(found[..tested])
}

fn with_slice(index: Index, edit found: [Neighbour], except: Size?, range: Size?) {
  centre = Point { x: 2, y: 0, z: 0 }
  count = index.nearest(centre, edit found, except)
  show(found[..count])
  seen = index.nearest_in_sight(centre, edit found, except, range)
  show(found[..seen])
  for at in 0..seen { Console.print("{found[at].id}") }
}

fn show(mates: [Neighbour]) {
  Console.print(mates.map(mate => "{mate.id}:{mate.distance_squared}").join(", "))
}
END

stet release
out/main > printed
cat > expected <<'END'
2:5, 1:1310
1:1310
0:0, 1:1
0:0, 1:1
1:1, 2:4
2:0, 1:1
2:0
2
END
diff expected printed
