import random

test "a node has the exact bounds and the last key of each child" {
  var rng = random.new(1)
  points = each(patches).scatter(each(1, 16, 17, 256, 257, 600), edit rng)
  index = Index.new(points)
  for level in 0..=index.tree.top_level() {
    for child, ids in index.ids.chunks(lanes.pow(level + 1)).list() {
      (node, k) = (index.tree.node(level, child / lanes), child % lanes)
      var low = points[ids[0]], high = points[ids[0]]
      for p in ids.map(id => points[id]) {
        low = at(min(low.x, p.x), min(low.y, p.y), min(low.z, p.z))
        high = at(max(high.x, p.x), max(high.y, p.y), max(high.z, p.z))
      }

      expect node.low.at(k) == Place.of(low) and node.high.at(k) == Place.of(high)
      expect node.last_keys[k] == encode(points[ids[ids.size - 1]])
    }
  }
}

test "a key leads to the block that has its first point" {
  var rng = random.new(2)
  index = Index.new(each(patches).scatter(each(1, 16, 257), edit rng))
  for key in index.keys {
    expect index.tree.block_of(key) == index.keys.count(other => other < key) / lanes
  }
}
