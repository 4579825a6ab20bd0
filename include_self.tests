import random
import ./helpers/answers { lists_in_sight, written }
import ./helpers/flocks { Patch, at, corner_birds, is_friend, mixed_flock, range_or_none }

const six_birds = [
  at(10, 10, 10),
  at(13, 14, 10),
  at(10, 10, 15),
  at(14, 14, 14),
  at(9, 10, 10),
  at(15, 11, 10),
]

// Asks both ways, and fails if they differ.
fn lists_with_self(points: [Point], wanted: Size) -> List<Text> {
  index = Index.new(points)
  all = index.map_nearest(wanted, (_, found) => written(found), include_self: true)
  expect index.map_nearest_in_sight(wanted, (_, found) => written(found), include_self: true) == all
  all
}

test "a bird is in its own list, and doesn't use up a place" {
  expect lists_with_self(six_birds, 2) == [
    "0:0, 4:1, 1:25",
    "1:0, 5:13, 3:17",
    "2:0, 0:25, 4:26",
    "3:0, 1:17, 5:26",
    "4:0, 0:1, 2:26",
    "5:0, 1:13, 0:26",
  ]
}

test "a bird is only in its own list if that's asked for" {
  index = Index.new(six_birds)
  expect index.map_nearest(2, (_, found) => written(found))[0] == "4:1, 1:25"
  expect index.map_nearest(2, (_, found) => written(found), include_self: false)[0] == "4:1, 1:25"
  expect index.map_nearest_in_sight(2, (_, found) => written(found))[0] == "4:1, 1:25"
  expect index.map_nearest_in_sight(2, (_, found) => written(found), include_self: false)[0]
    == "4:1, 1:25"
}

test "a bird gets itself, whether it wants no others or more than there are" {
  expect lists_with_self(six_birds, 0) == ["0:0", "1:0", "2:0", "3:0", "4:0", "5:0"]
  expect lists_with_self(six_birds, each(100, 1 << 56))[3] == "3:0, 1:17, 5:26, 2:33, 0:48, 4:57"
}

test "a lone bird gets itself, and an empty flock gets no lists" {
  expect lists_with_self(six_birds[..1], 7) == ["0:0"]
  expect lists_with_self([], 7).is_empty()
}

test "a bird comes after the lower ids in its cell, even if they fill every place" {
  expect lists_with_self(List.filled(4, at(5, 5, 5)), 2)
    == ["0:0, 1:0, 2:0", "0:0, 1:0, 2:0", "0:0, 1:0, 2:0", "0:0, 1:0, 3:0"]
}

// Compares each bird's list with the one that leaves it out.
fn expect_only_self_added(included: [List<Neighbour>], left_out: [List<Neighbour>]) {
  expect included.size == left_out.size
  for id, found in included {
    expect found.filter(each => each.id == id) == [Neighbour { id, distance_squared: 0 }]
    expect found.filter(each => each.id != id) == left_out[id]
    expect found.map(each => (each.distance_squared, each.id)).is_sorted()
  }
}

test "including a bird adds it once, in order, and changes nothing else" (
  seed: u32,
  size: u8,
  wanted: u8,
) {
  var rng = random.new(seed)
  index = Index.new(mixed_flock(size, edit rng))
  expect_only_self_added(
    index.map_nearest(wanted % 12, (_, found) => found.list(), include_self: true),
    index.map_nearest(wanted % 12, (_, found) => found.list()),
  )
}

test "a bird is in its own list, though its test would refuse it" {
  all = lists_in_sight(
    Index.new(six_birds),
    2,
    5,
    (watcher, other) => six_birds[other].x > six_birds[watcher].x,
    include_self: true,
  )

  expect all.map(found => written(found))
    == ["0:0, 1:25", "1:0, 5:13, 3:17", "2:0", "3:0", "4:0, 0:1", "5:0"]
}

test "a bird that sees no others still gets itself" {
  index = Index.new(six_birds)
  alone: List<Text> = ["0:0", "1:0", "2:0", "3:0", "4:0", "5:0"]
  expect lists_in_sight(index, 7, 4, include_self: true).map(found => found.size)
    == [2, 2, 1, 1, 2, 2]
  expect lists_in_sight(index, 7, 0, include_self: true).map(found => written(found)) == alone
  expect lists_in_sight(index, 7, each(none, some(4)), (_, _) => false, include_self: true)
      .map(found => written(found))
    == alone
}

test "including a bird in sight adds it once, in order, and changes nothing else" (
  seed: u32,
  size: u8,
  wanted: u8,
) {
  var rng = random.new(seed)
  points = mixed_flock(1 + size / 3, edit rng)
  range = range_or_none(points, points[0], edit rng)
  index = Index.new(points)
  expect_only_self_added(
    lists_in_sight(index, wanted % 12, range, is_friend, include_self: true),
    lists_in_sight(index, wanted % 12, range, is_friend),
  )
}

test "a bird in sight is added to a list whose buffer has had to grow" {
  var rng = random.new(2)
  (index, wanted) = (Index.new(Patch.crowded_origin.scatter(140, edit rng)), each(64, 65, 1 << 56))
  expect_only_self_added(
    lists_in_sight(index, wanted, none, include_self: true),
    lists_in_sight(index, wanted, none),
  )
}

test "a bird's own list is exact right across the world" {
  index = Index.new(corner_birds)
  expect lists_with_self(corner_birds, 2)[1] == "1:0, 2:8796084633602, 0:13194126950403"
  expect written(lists_in_sight(index, 2, 2_965_820, include_self: true)[1])
    == "1:0, 2:8796084633602"
  expect written(lists_in_sight(index, 2, 2_965_819, include_self: true)[1]) == "1:0"
}
