import random
import ./helpers/flocks { Patch, at }

// Checks each child of a node against its points, and returns the position after the last of them.
fn Index.expect_exact_bounds(self, number: Size, start: Size, points: [Point]) -> Size {
  node = @tree.nodes[number]
  var end = start
  for k in 0..node.last_keys.count(key => key < 1 << 63) {
    from = end
    expect @tree.start_of(number, k) == from
    end = if number < @tree.bottom_count {
      from + @tree.span_of(number * lanes + k).1
    } else {
      expect @tree.nodes[node.first_child + k].parent == number
      @expect_exact_bounds(node.first_child + k, from, points)
    }

    var low = points[@ids[from]], high = points[@ids[from]]
    for p in @ids[from..end].map(id => points[id]) {
      low = at(min(low.x, p.x), min(low.y, p.y), min(low.z, p.z))
      high = at(max(high.x, p.x), max(high.y, p.y), max(high.z, p.z))
    }

    expect node.low.at(k) == Place.of(low) and node.high.at(k) == Place.of(high)
    expect node.last_keys[k] == @keys[end - 1]
  }

  end
}

test "the tree covers every point, and has the exact bounds and last key of each child" {
  var rng = random.new(1)
  points = each(Patch.all).scatter(each(1, 16, 17, 33, 257, 900), edit rng)
  index = Index.new(points)
  expect index.expect_exact_bounds(index.tree.root(), 0, points) == points.size
}

test "a key leads to the run that has its first point" {
  var rng = random.new(2)
  index = Index.new(each(Patch.all).scatter(each(1, 16, 257), edit rng))
  for key in index.keys {
    (start, size) = index.tree.span_of(index.tree.run_with(key))
    expect start <= index.keys.count(other => other < key) < start + size
  }
}

test "keys are cut where the curve jumps farthest, unless that leaves too few" {
  jump = each(1..=20)
  keys = List<Key>.filled_by(21, i => if i < jump { 7 } else { 1 << 40 })
  expect cuts(keys)[1] == if 4 <= jump <= 16 { jump } else { 16 }
}
