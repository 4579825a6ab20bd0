// Sorts rough squared distances inside one vector, with no branch to mispredict.

part of morton

import masks

// A rank is a rough squared distance's bits, which sort as the distance does, with the lowest few
// replaced by a tag that says whose distance it is.
type Ranks = [u32; lanes]

const tag_count = 512
const tag_mask: u32 = tag_count - 1
const distance_mask: u32 = ((1 << 31) - 1) & ~tag_mask
const last_rank = u32.max_value()

// Gives lane k the tag `first_tag + k`.
inline fn ranks_of(squares: Row, first_tag: Size = 0) -> Ranks {
  require first_tag <= tag_count - lanes

  claim every k in 0..lanes { result[k] == rank_of(squares[k], first_tag + k) }

  var ranks = [u32(0); lanes]
  for k in 0..lanes {
    ranks[k] = (squares[k].bits() & distance_mask) | (u32(first_tag) + u32(k))
  }

  ranks
}

inline fn tag_of(rank: u32) -> Size { Int(rank & tag_mask) }

// The squared distance that a rank was made from is at least this.
inline fn distance_squared_below(rank: u32) -> F32 { F32.from_bits(rank & ~tag_mask) }

// A point whose rank is higher than this is sure to be farther off than the one that has `rank`.
// One more step leaves room for the rounding of both distances.
inline fn last_rival(rank: u32) -> u32 { (rank | tag_mask) + tag_count }

// Sets bit k if lane k is at most the limit.
inline fn ranks_within(ranks: Ranks, limit: u32) -> u16 {
  claim every k in 0..lanes { has_bit(result, k) == (ranks[k] <= limit) }

  masks.bitmask_x16(k => ranks[k] <= limit)
}

// Counts the ranks of a sorted row that are at most the limit.
inline fn count_within(ranks: Ranks, limit: u32) -> Size {
  proved require is_in_order(ranks)

  claim result <= lanes and every k in 0..lanes { (k < result) == (ranks[k] <= limit) }

  ranks_within(ranks, limit).count_ones()
}

// This is a bitonic sort. Each line merges sorted groups into ones that are twice as long.
inline fn in_order(ranks: Ranks) -> Ranks {
  claim is_reordering(result, ranks)
  claim is_in_order(result)

  twos = exchange(ranks, 1, 1)
  fours = exchange(exchange(twos, 3, 2), 1, 1)
  eights = finish_fours(exchange(fours, 7, 4))
  finish_eights(exchange(eights, 15, 8))
}

// Returns the lowest sixteen of two sorted rows, in order.
inline fn lowest_of_both(a: Ranks, b: Ranks) -> Ranks {
  proved require is_in_order(a), is_in_order(b)

  claim is_in_order(result)
    and every k in 0..lanes { has_rank(a, result[k]) or has_rank(b, result[k]) }
  claim every k in 0..lanes { has_rank(result, a[k]) or a[k] >= result[lanes - 1] }
  claim every k in 0..lanes { has_rank(result, b[k]) or b[k] >= result[lanes - 1] }
  claim if are_distinct(a) and are_distinct(b) and are_apart(a, b) { are_distinct(result) }

  var lower = [u32(0); lanes]
  for k in 0..lanes { lower[k] = min(a[k], b[k ^ 15]) }
  prove every k in 0..lanes { lower[k] == min(a[k], b[15 - k]) }

  prove every k in 0..lanes { lower[15 - k] == min(a[15 - k], b[k]) }
  finish_sixteen(lower)
}

// Sorts a row whose ranks rise and then fall.
inline fn finish_sixteen(ranks: Ranks) -> Ranks {
  proved require rises_then_falls(ranks)

  claim is_reordering(result, ranks)
  claim is_in_order(result)

  sorted = finish_eights(exchange(ranks, 8, 8))
  prove every j in 0..lanes {
    every i in 0..j { sorted[i] <= sorted[j] }
  } by {
    halving_sorts(ranks, sorted[j])
  }

  sorted
}

// These sort each group of four or eight lanes, if its ranks rise and then fall.
inline fn finish_fours(ranks: Ranks) -> Ranks { exchange(exchange(ranks, 2, 2), 1, 1) }
inline fn finish_eights(ranks: Ranks) -> Ranks { finish_fours(exchange(ranks, 4, 4)) }

// Pairs each lane k with lane `k ^ flip`. The one whose `side` bit is set gets the higher rank.
inline fn exchange(ranks: Ranks, flip: masks.Lane16, side: masks.Lane16) -> Ranks {
  proved require is_pairing(flip, side)

  claim is_reordering(result, ranks)
  claim every k in 0..lanes {
    result[k]
      == if k & side == 0 { min(ranks[k], ranks[k ^ flip]) } else { max(ranks[k], ranks[k ^ flip]) }
  }

  var low = [u32(0); lanes], high = [u32(0); lanes], chosen = [u32(0); lanes]
  for k in 0..lanes { low[k] = min(ranks[k], ranks[k ^ flip]) }
  for k in 0..lanes { high[k] = max(ranks[k], ranks[k ^ flip]) }
  for k in 0..lanes {
    chosen[k] = if k & side == 0 { low[k] } else { high[k] }
  }

  prove every k in 0..lanes { chosen[k] == ranks[swapped_with(ranks, flip, side, k)] }

  prove every k in 0..lanes {
    swapped_with(ranks, flip, side, swapped_with(ranks, flip, side, k)) == k
  } by {
    partners(k, flip, side)
  }

  chosen
}
