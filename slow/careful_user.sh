#!/bin/sh
# Releases a user's program that has to prove every slice. Only a program that has added the package
# shows this, since in the package's own folder any of its claims can help.
# Run it from the package's folder. It takes a few minutes.
set -e

package=$(pwd)
work=$(mktemp -d)
trap 'rm -rf "$work"' EXIT
cd "$work"
stet new app tool empty > /dev/null
cd app
stet add "$package" starlings/morton

cat > src/main.stet <<'END'
must only panic explicitly

import starlings/morton { Index, Neighbour, Point }

fn main() {
  birds = [Point { x: 5, y: 9, z: 1 }, Point { x: 40, y: 2, z: 7 }, Point { x: 6, y: 7, z: 1 }]
  index = Index.new(birds)
  var found = [Neighbour {}; 7]
  count = index.nearest(birds[0], edit found, except: 0)
  show(found[..count])
  seen = index.nearest_in_sight(birds[0], edit found, except: 0, range: 50, counts: id => id != 2)
  show(found[..seen])
}

fn show(mates: [Neighbour]) {
  Console.print(mates.map(mate => "{mate.id}:{mate.distance_squared}").join(", "))
}
END

stet release
out/main > printed
cat > expected <<'END'
2:5, 1:1310
1:1310
END
diff expected printed
