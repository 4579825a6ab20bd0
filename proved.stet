// What a whole search gives. Each function here only loops over one, as a caller would.

import ./morton { Box, Index, Key, Point }

pub fn all_positions_in_box(keys: [Key], box: Box) -> List<Size> {
  // Only keys in the box are found, each once, and in order.
  claim every at in result { at < keys.size and box.has(keys[at]) }
  claim every j in 0..result.size {
    every i in 0..j { result[i] < result[j] }
  }

  // If the keys are sorted, none is missed.
  claim if morton.is_ascending(keys) {
    every at, key in keys {
      if box.has(key) { result.has(at) }
    }
  }

  var found = List<Size>()
  for next in morton.positions_in_box(keys, box) {
    invariant _rest.searches(keys, box)
    invariant every at in found { at < keys.size and box.has(keys[at]) }
    invariant every at in 0..keys.size {
      if _rest.owes(at) {
        every earlier in found { earlier < at }
      }
    }

    invariant if morton.is_ascending(keys) {
      every at, key in keys {
        if box.has(key) { found.has(at) or _rest.owes(at) }
      }
    }

    found.push(next)
  }

  found
}

pub fn all_ids_in_box(points: [Point], box: Box) -> List<Size> {
  // Every point in the box is found, and no other.
  claim every id in result { id < points.size and box.covers(points[id]) }
  claim every id, point in points {
    if box.covers(point) { result.has(id) }
  }

  // Each comes once, by key and then by id.
  claim every j in 0..result.size {
    every i in 0..j { comes_before(points, result[i], result[j]) }
  }

  claim terminates

  index = Index.new(points)
  prove every at, id in index.ids { box.has(index.keys[at]) == box.covers(points[id]) } by {
    morton.decoding_undoes_encoding(points[id])
  }

  var found = List<Size>()
  for next in index.in_box(box) {
    invariant _rest.searches(index, box)
    invariant every id in found { id < points.size and box.covers(points[id]) }
    invariant every j in 0..found.size {
      every i in 0..j { comes_before(points, found[i], found[j]) }
    }

    invariant every at, id in index.ids {
      if _rest.owes(at) {
        box.has(index.keys[at]) and every earlier in found { comes_before(points, earlier, id) }
      } else {
        if box.has(index.keys[at]) { found.has(id) }
      }
    }

    decreases range_list(0, points.size).count(at => _rest.owes(at))

    found.push(next)
  }

  found
}

spec fn comes_before(points: [Point], a: Size, b: Size) -> Bool {
  if a >= points.size or b >= points.size { return false }
  (first, second) = (morton.encode(points[a]), morton.encode(points[b]))
  first < second or (first == second and a < b)
}
