#!/bin/sh
# Runs README.md's examples as they're shown, and then its code for one kind of bird on other flocks.
set -e

mkdir -p tmp
work=$(mktemp -d tmp/readme.XXXXXX)
trap 'rm -rf "$work"' EXIT

# Prints README.md's nth block in this language.
block() {
  awk -v fence="\`\`\`$1" -v n="$2" '/^```/ { inside = $0 == fence && ++seen == n; next } inside' README.md |
    sed 's,^import starlings/morton,import morton,'
}

# Builds and runs a program, and compares what it prints.
check() {
  stet build "$work/$1.stet" -o "$work/$1"
  "$work/$1" > "$work/$1.printed"
  diff "$work/$1.expected" "$work/$1.printed"
}

for n in $(seq "$(grep -c '^```stet$' README.md)"); do
  block stet "$n" > "$work/example$n.stet"
  block text "$n" > "$work/example$n.expected"
  check "example$n"
done

of_kind=$(grep -l '^fn nearest_of_kind' "$work"/example*.stet)
{ echo 'import random'; sed '/^fn main/,$d' "$of_kind"; } > "$work/kinds.stet"
cat >> "$work/kinds.stet" <<'END'
fn main() {
  birds = List.filled_by(50_000, id => {
    n = id % 25_000
    x = 4000 * (n % 25) + 150_000 * (id / 25_000)
    Point { x: u32(x), y: u32(4000 * (n / 25 % 25)), z: u32(2500 * (n / 625)) }
  })

  // These take about a tenth of a second. With one index and a test, they'd take half a minute.
  of_second = timed(birds, id => id >= 25_000)
  of_first = timed(birds, id => id < 25_000)
  leaders = timed(birds, id => id % 10_000 == 0)
  for mates in [of_second[0], of_first[25_000], leaders[0], leaders[1]] {
    Console.print(mates.map(mate => "{mate.id}:{mate.distance_squared}").join(", "))
  }

  for seed in 0..500 { compare_with_a_test(seed) }
}

// Stops the program unless one of three tries is quick, since the machine may be busy.
fn timed(birds: [Point], is_of_kind: fn(Size) -> Bool) -> List<List<Neighbour>> {
  for _ in 0..3 {
    start = Clock.monotonic()
    lists = nearest_of_kind(birds, is_of_kind)
    if Clock.monotonic() - start < 500ms { return lists }
  }

  panic("that took more than half a second")
}

// Draws a flock that may be crowded with ties, and a kind that may be none or all of it.
fn compare_with_a_test(seed: Size) {
  var rng = random.new(seed)
  (size, width, share) = (rng.below(200), [2, 9, 1 << 21][rng.below(3)], rng.below(11))
  birds = List.filled_by(size, _ => {
    Point { x: u32(rng.below(width)), y: u32(rng.below(width)), z: u32(rng.below(width)) }
  })

  is_of_kind = List.filled_by(size, _ => rng.below(10) < share)
  index = Index.new(birds)
  expected = index.map_nearest_in_sight(7, (_, mates) => mates.list(), sees: (_, id) => is_of_kind[id])
  if nearest_of_kind(birds, id => is_of_kind[id]) != expected { panic("an index of one kind differs") }
}
END
cat > "$work/kinds.expected" <<'END'
25000:22500000000, 25625:22506250000, 25025:22516000000, 25650:22522250000, 26250:22525000000, 26275:22541000000, 26875:22556250000
24:2916000000, 649:2922250000, 49:2932000000, 674:2938250000, 1274:2941000000, 1299:2957000000, 1899:2972250000
10000:1600000000, 20000:6400000000, 30000:22900000000, 40000:26100000000
0:16000000, 10000:1616000000, 20000:6416000000, 30000:21716000000, 40000:24916000000
END
check kinds
