import random
import ./helpers/flocks { Patch, at, mixed_flock }

fn expect_sorted(points: [Point], bucket_size: Size) {
  expected = List.filled_by(points.size, id => (encode(points[id]), id)).sorted()
  (keys, ids) = sort_points(points, bucket_size)
  expect keys == expected.map(((key, _)) => key)
  expect ids == expected.map(((_, id)) => Size(id))
}

test "points are sorted by key and then by id, in any number of buckets" (
  seed: u32,
  size: u8,
  bucket_size: u8,
) {
  var rng = random.new(seed)
  expect_sorted(mixed_flock(2 * Int(size), edit rng), 1 + Int(bucket_size))
}

test "a bucket is collected from several batches" {
  var rng = random.new(6)
  expect_sorted(mixed_flock(2 * least_batch_size + 5, edit rng), each(1, usual_bucket_size))
}

test "keys that differ only in their lowest bits are sorted when the world's corners are there too" {
  top: Coordinate = max_coordinate
  var rng = random.new(7)
  points = Patch.crowded_origin.scatter(50, edit rng) + [at(top, top, top), at(top - 1, top, top)]
  expect_sorted(points, usual_bucket_size)
}
