test "a row is sorted, and two sorted rows give their lowest sixteen" (a: Ranks, b: Ranks) {
  expect in_order(a).list() == a.sorted()
  expect lowest_of_both(in_order(a), in_order(b)).list()
    == (a.list() + b.list()).sorted()[..lanes].list()
}

test "a rank's rivals take in every point that's as near, however they were rounded" (
  a: Point,
  b: Point,
) {
  // These offsets are all equally long, but their squares are added in different orders.
  (x, y, z) = (F32(a.x) - F32(b.x), F32(a.y) - F32(b.y), F32(a.z) - F32(b.z))
  lowest = ranks_of([min(squared(x, y, z), squared(z, x, y)); lanes])[0]
  highest_rank = ranks_of([max(squared(x, y, z), squared(z, x, y)); lanes], tag_count - lanes)[15]
  expect highest_rank <= last_rival(lowest)
}

test "a distance that's rounded up into the next step of the ranks is still a rival" {
  edge = F32(1e12).bits() | tag_mask
  nearer = ranks_of([F32.from_bits(edge); lanes])[0]
  expect ranks_of([F32.from_bits(edge + 6); lanes], tag_count - lanes)[15] <= last_rival(nearer)
}
