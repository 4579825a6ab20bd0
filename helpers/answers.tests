// Makes the package's calls, and returns their answers in forms that are easy to compare.

import sim
import ../morton { Index, Neighbour, PairTest, Point, every_pair }

// Writes each as id:squared distance.
pub fn written(found: [Neighbour]) -> Text {
  found.map(each => "{each.id}:{each.distance_squared}").join(", ")
}

pub fn nearest_list(
  index: Index,
  centre: Point,
  wanted: Size,
  except: Size? = none,
) -> List<Neighbour> {
  var found = List.filled(wanted, Neighbour {})
  count = index.nearest(centre, edit found, except)
  found.truncate(count)
  found
}

// Returns the lists of `map_nearest_in_sight`. It fails if one isn't at its point's id, or the test
// is asked about an id that's no point's, or a point and itself.
pub fn lists_in_sight(
  index: Index,
  wanted: Size,
  range: Size?,
  sees: PairTest = every_pair,
  include_self: Bool = false,
) -> List<List<Neighbour>> {
  all = index.map_nearest_in_sight(
    wanted,
    (id, found) => (id, found.list()),
    range,
    (watcher, other) => {
      if watcher == other or max(watcher, other) >= index.ids.size {
        panic("the test was asked about {watcher} and {other}")
      }

      sees(watcher, other)
    },
    include_self,
  )

  for id, (owner, _) in all { expect owner == id }
  all.map(((_, found)) => found)
}

// `map` gets one byte for each point. Given all the points, it has to take no more memory than for
// the first few, apart from the extra results.
pub fn expect_only_results_take_memory(points: [Point], few: Size, map: fn(Index) -> List<u8>) {
  // A result takes two bytes in its slot, eight for its position, and one in the returned list.
  expect bytes_to_map(points, map) - bytes_to_map(points[..few], map) == 11 * (points.size - few)
}

fn bytes_to_map(points: [Point], map: fn(Index) -> List<u8>) -> Int {
  index = Index.new(points)
  sim.bytes_allocated(() => { _ = map(index) })
}
