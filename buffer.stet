// Keeps the best neighbours so far in a search's buffer, and puts them in order when it ends.
//
// A small buffer is always in order. In a large one, that would take time that grows with the
// square of its size, so it's a heap whose root is its last item. Either way the farthest is last,
// and the buffer is filled from the front.

part of morton

// Up to this size, keeping a buffer in order is quicker.
const most_kept_in_order = 64

// Keeps the point at this position, if it's among the best so far.
simd fn Index.offer(
  self,
  candidate: Neighbour,
  position: ProofOnly<Int>,
  edit search: Search,
  edit best: [Neighbour],
) {
  proved require 0 <= position < @ids.size, candidate == @seen(search.ball.point, position)
  proved require @is_sound(search, best), not search.keeps(best, candidate)
  proved require candidate.id != search.skipped
  proved require candidate.distance_squared < search.ball.limit or search.count == best.size

  claim @has_scanned(
    search,
    best,
    Progress { search: old search, best: old best },
    position,
    position + 1,
  )
  claim search.refused == old search.refused
  claim every i in 0..search.count {
    best[i] == candidate or (old search).keeps(old best, best[i])
  }

  claim never panics
  claim terminates

  search.insert(candidate, edit best)
}

inline fn Search.insert(edit self, candidate: Neighbour, edit best: [Neighbour]) {
  proved require @is_ranking(best), not @keeps(best, candidate)
  proved require candidate.id != @skipped, 0 <= candidate.distance_squared
  proved require candidate.distance_squared < @ball.limit or @count == best.size

  spec was = Progress { search: old self, best: old best }

  claim @is_ranking(best) and @is_later_than(was.search, best) and @is_past(best, candidate)
  claim every i in 0..@count { best[i] == candidate or was.keeps(best[i]) }
  claim @refused == old @refused and every i in @count..best.size { best[i] == (old best)[i] }
  claim every other: Neighbour {
    if was.search.is_past(was.best, other) { @is_past(best, other) }
  }

  claim never panics
  claim terminates

  if @count < best.size {
    @count += 1
  } else if not is_before(candidate, best[@count - 1]) {
    return
  }

  if best.size <= most_kept_in_order {
    put_in_order(candidate, edit best[..@count])
  } else {
    proof if was.search.count == best.size { root_is_farthest(best) }
    put_in_heap(candidate, edit best, @count - 1)
    proof if @count == best.size { root_is_farthest(best) }
  }

  if @count == best.size { @ball.limit = best[@count - 1].distance_squared + 1 }
}

// Puts the best in order, whether or not they fill the buffer, and returns how many there are.
fn Search.finish(self, edit best: [Neighbour]) -> Size {
  proved require is_arranged(best, @count)

  claim result == @count and result <= best.size
  claim are_nearest_first(best[..@count]) and are_the_same(best[..@count], (old best)[..@count])
  claim best[@count..] == (old best)[@count..]
  claim never panics
  claim terminates

  room = best.size
  edit kept = best[..@count]
  if room > most_kept_in_order {
    if kept.size == room { sort_heap(edit kept) } else { sort_neighbours(edit kept) }
  }

  kept.size
}

inline fn is_before(a: Neighbour, b: Neighbour) -> Bool {
  a.distance_squared < b.distance_squared
    or (a.distance_squared == b.distance_squared and a.id < b.id)
}

// Drops the last of these neighbours, and puts the candidate in its place among the others. That
// may move them all, so it's only for a small buffer.
inline fn put_in_order(candidate: Neighbour, edit best: [Neighbour]) {
  proved require 0 < best.size <= most_kept_in_order

  var at = best.size - 1
  while at > 0 and is_before(candidate, best[at - 1]) {
    invariant 0 <= at < best.size and every i in 0..at { best[i] == (old best)[i] }
    invariant every i in at + 1..best.size {
      best[i] == (old best)[i - 1] and is_before(candidate, best[i])
    }

    best[at] = best[at - 1]
    at -= 1
  }

  best[at] = candidate
}

// Drops the neighbour at `top`, and puts the candidate in its place among those before it.
fn put_in_heap(candidate: Neighbour, edit heap: [Neighbour], top: Size) {
  proved require top < heap.size, is_heap_before(heap, top)
  proved require are_different(heap[..top]), not heap[..top].has(candidate)

  claim is_heap_before(heap, top + 1) and are_different(heap[..=top])
  claim every at in 0..=top { heap[at] == candidate or (old heap)[..top].has(heap[at]) }
  claim heap[..=top].has(candidate) and every at in 0..top { heap[..=top].has((old heap)[at]) }
  claim every at in top + 1..heap.size { heap[at] == (old heap)[at] }
  claim never panics
  claim terminates

  heap[top] = candidate
  sink(edit heap, top)
}

// Moves the neighbour at `top` down, until those below it are all nearer.
fn sink(edit heap: [Neighbour], top: Size) {
  proved require top < heap.size, is_heap_before(heap, top)

  claim is_heap_before(heap, top + 1)
  claim is_permutation(heap[..=top], (old heap)[..=top])
  claim every at in top + 1..heap.size { heap[at] == (old heap)[at] }
  claim never panics
  claim terminates

  var at = top
  while 2 * at >= heap.size {
    // Only the one at `at` may be out of place, and each step doubles its distance from the end.
    invariant 0 <= at <= top and is_sinking(heap, at, top)
    decreases at

    var child = 2 * at - heap.size
    if child > 0 and is_before(heap[child], heap[child - 1]) { child -= 1 }
    if not is_before(heap[at], heap[child]) { break }
    heap.swap(at, child)
    at = child
  }
}

// Puts these in order, nearest first, however they're arranged. The front of a heap that isn't full
// is no heap by itself.
fn sort_neighbours(edit neighbours: [Neighbour]) {
  proved require are_different(neighbours)

  claim are_nearest_first(neighbours) and are_the_same(neighbours, old neighbours)
  claim never panics
  claim terminates

  for top in 0..neighbours.size {
    // The heap grows from the front, as it does in a search.
    invariant is_heap_before(neighbours, top) and is_permutation(neighbours, old neighbours)

    sink(edit neighbours, top)
  }

  sort_heap(edit neighbours)
}

// Puts a full heap in order, nearest first.
fn sort_heap(edit heap: [Neighbour]) {
  proved require is_heap_before(heap, heap.size), are_different(heap)

  claim are_nearest_first(heap) and are_the_same(heap, old heap)
  claim never panics
  claim terminates

  for from in 1..heap.size {
    invariant is_permutation(heap, old heap)

    // The farthest have been moved to the front, in turn, and the rest are still a heap.
    invariant is_heap_before(heap[from - 1..], heap.size - from + 1)
    invariant every i in 0..from - 1 {
      every j in i..heap.size { not is_nearer(heap[i], heap[j]) }
    }

    proof root_is_farthest(heap[from - 1..])
    heap.swap(from - 1, heap.size - 1)
    sink(edit heap[from..], heap.size - from - 1)
  }

  heap.reverse()
}
