test "a heap is filled from the front with the farthest last, and is then put in order" (
  distances: List<u8>,
) {
  var heap =
    List.filled_by(distances.size, id => { Neighbour { id, distance_squared: distances[id] % 8 } })

  expected = heap.sorted_by(each => (each.distance_squared, each.id))
  for top in 0..heap.size { sink(edit heap, top) }
  expect heap.last() == expected.last()
  sort_heap(edit heap)
  expect heap == expected
}
