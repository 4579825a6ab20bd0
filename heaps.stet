// Keeps the best so far in a large buffer, where moving each to its place in order would take time
// that grows with the square of the buffer's size.
//
// The buffer is a heap whose root is its last item. So the farthest is last, as it is in a buffer
// that's in order, and the heap can be filled from the front.

part of morton

// Up to this size, keeping a buffer in order is quicker.
const most_kept_in_order = 64

// Drops the neighbour at `top`, and puts the candidate in its place among those before it.
fn put_in_heap(candidate: Neighbour, edit heap: [Neighbour], top: Size) {
  proved require top < heap.size, is_heap_before(heap, top)
  proved require are_different(heap[..top]), not heap[..top].has(candidate)

  claim is_heap_before(heap, top + 1) and are_different(heap[..=top])
  claim every at in 0..=top { heap[at] == candidate or (old heap)[..top].has(heap[at]) }
  claim heap[..=top].has(candidate) and every at in 0..top { heap[..=top].has((old heap)[at]) }
  claim every at in top + 1..heap.size { heap[at] == (old heap)[at] }
  claim never panics
  claim terminates

  heap[top] = candidate
  sink(edit heap, top)
}

// Moves the neighbour at `top` down, until those below it are all nearer.
fn sink(edit heap: [Neighbour], top: Size) {
  proved require top < heap.size, is_heap_before(heap, top)

  claim is_heap_before(heap, top + 1)
  claim is_permutation(heap[..=top], (old heap)[..=top])
  claim every at in top + 1..heap.size { heap[at] == (old heap)[at] }
  claim never panics
  claim terminates

  var at = top
  while 2 * at >= heap.size {
    // Only the one at `at` may be out of place, and each step doubles its distance from the end.
    invariant 0 <= at <= top and is_sinking(heap, at, top)
    decreases at

    var child = 2 * at - heap.size
    if child > 0 and is_before(heap[child], heap[child - 1]) { child -= 1 }
    if not is_before(heap[at], heap[child]) { break }
    heap.swap(at, child)
    at = child
  }
}

// Puts these in order, nearest first, however they're arranged. The front of a heap that isn't full
// is no heap by itself.
fn sort_neighbours(edit neighbours: [Neighbour]) {
  proved require are_different(neighbours)

  claim are_nearest_first(neighbours) and are_the_same(neighbours, old neighbours)
  claim never panics
  claim terminates

  for top in 0..neighbours.size {
    // The heap grows from the front, as it does in a search.
    invariant is_heap_before(neighbours, top) and is_permutation(neighbours, old neighbours)

    sink(edit neighbours, top)
  }

  sort_heap(edit neighbours)
}

// Puts a full heap in order, nearest first.
fn sort_heap(edit heap: [Neighbour]) {
  proved require is_heap_before(heap, heap.size), are_different(heap)

  claim are_nearest_first(heap) and are_the_same(heap, old heap)
  claim never panics
  claim terminates

  for from in 1..heap.size {
    invariant is_permutation(heap, old heap)

    // The farthest have been moved to the front, in turn, and the rest are still a heap.
    invariant is_heap_before(heap[from - 1..], heap.size - from + 1)
    invariant every i in 0..from - 1 {
      every j in i..heap.size { not is_nearer(heap[i], heap[j]) }
    }

    proof root_is_farthest(heap[from - 1..])
    heap.swap(from - 1, heap.size - 1)
    sink(edit heap[from..], heap.size - from - 1)
  }

  heap.reverse()
}
