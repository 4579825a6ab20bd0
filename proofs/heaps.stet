// What it is for a large buffer to be a heap.

part of morton

spec fn parent_of(at: Int, size: Int) -> Int { (at + size + 1) / 2 }

// Whether none of the first `end` has a parent among them that's nearer than it is.
spec fn is_heap_before(heap: [Neighbour], end: Int) -> Bool {
  end <= heap.size and every at in 0..end {
    parent_of(at, heap.size) >= end or not is_nearer(heap[parent_of(at, heap.size)], heap[at])
  }
}

// Whether it's a heap as far as `top`, except that the one at `stray` may be too near for its
// place.
spec fn is_sinking(heap: [Neighbour], stray: Int, top: Int) -> Bool {
  0 <= stray <= top < heap.size and every at in 0..top {
    parent = parent_of(at, heap.size)
    judge = if parent == stray { parent_of(stray, heap.size) } else { parent }
    judge > top or not is_nearer(heap[judge], heap[at])
  }
}

proof fn root_is_farthest(heap: [Neighbour]) {
  require is_heap_before(heap, heap.size)

  claim every at in 0..heap.size { not is_nearer(heap[heap.size - 1], heap[at]) }
}

spec fn are_different(neighbours: [Neighbour]) -> Bool {
  every j in 0..neighbours.size {
    every i in 0..j { neighbours[i] != neighbours[j] }
  }
}

spec fn are_the_same(a: [Neighbour], b: [Neighbour]) -> Bool {
  a.size == b.size and every at in 0..a.size { b.has(a[at]) and a.has(b[at]) }
}
