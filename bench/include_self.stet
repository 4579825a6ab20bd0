// Times lists that include their own bird on up to a million points, and checks what's in them.
import morton { Index, Neighbour, Point }
import ./million { check, point_count, total_seen }

fn main() {
  on_a_lattice()
  in_a_crowd()
  in_a_cloud()
  along_a_line()
}

fn on_a_lattice() {
  Console.print("A lattice, with ten cells between its birds")
  index = Index.new(million.lattice())
  check("itself and seven each, by map_nearest", 8_000_000, () => {
    index.map_nearest(7, (_, found) => found.size, include_self: true).sum()
  })

  check("itself and seven each, in range 10", 6_940_000, () => {
    total_seen(index, 7, 10, include_self: true)
  })

  check("the same, of which the corner's bird gets four", 4, () => {
    index.map_nearest_in_sight(7, (_, found) => found.size, range: 10, include_self: true)[0]
  })
}

fn in_a_crowd() {
  Console.print("A flock that's all in one cell")
  index = Index.new(million.crowd())
  check("itself and seven each, where all but seven birds come last", point_count - 7, () => {
    index.map_nearest(7, (id, found) => Int(found[7].id == id), include_self: true).sum()
  })
}

// Each call is timed both ways, to show what including the bird adds.
fn in_a_cloud() {
  Console.print("A cloud with strays")
  index = Index.new(million.cloud())
  for (title, include_self, size) in [
    ("seven each", false, 7),
    ("itself and seven each", true, 8),
  ] {
    check("{title}, by map_nearest", size * point_count, () => {
      index.map_nearest(7, (_, found) => found.size, include_self).sum()
    })

    check("the same, in sight", size * point_count, () => {
      total_seen(index, 7, none, include_self: include_self)
    })
  }
}

fn along_a_line() {
  Console.print("A line of 50,000")
  index = Index.new(List.filled_by(50_000, n => Point { x: u32(n), y: 0, z: 0 }))
  for (end, wanted) in [(0, 8), (49_999, 64)] {
    expected =
      List.filled_by(wanted + 1, n => Neighbour { id: (end - n).abs(), distance_squared: n * n })
    check("itself and {wanted} each, by map_nearest", 1, () => {
      index.map_nearest(wanted, (_, found) => Int(found == expected[..]), include_self: true)[end]
    })

    check("the same, in sight", 1, () => {
      index.map_nearest_in_sight(
        wanted,
        (_, found) => Int(found == expected[..]),
        include_self: true,
      )[end]
    })
  }
}
