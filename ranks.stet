// Sorts rough distances inside one vector, with no branch to mispredict.

part of morton

import masks

// A rank is a rough distance's bits, which sort as the distance does, with the lowest few replaced
// by a tag that says whose distance it is.
type Ranks = [u32; lanes]

const tag_count = 512
const tag_bits: u32 = tag_count - 1
const last_rank = u32.max_value()

// Gives lane k the tag `first_tag + k`.
inline fn ranks_of(distances: Row, first_tag: Size = 0) -> Ranks {
  require first_tag <= tag_count - lanes

  var ranks = [u32(0); lanes]
  for k in 0..lanes {
    ranks[k] = (distances[k].bits() & ~tag_bits) | (u32(first_tag) + u32(k))
  }

  ranks
}

inline fn tag_of(rank: u32) -> Size { Int(rank & tag_bits) }

// The distance that a rank was made from is at least this.
inline fn distance_below(rank: u32) -> F32 { F32.from_bits(rank & ~tag_bits) }

// A point whose rank is higher than this is sure to be farther off than the one that has `rank`.
// One more step leaves room for the rounding of both distances.
inline fn last_rival(rank: u32) -> u32 { (rank | tag_bits) + tag_count }

// Sets bit k if lane k is at most the limit.
inline fn ranks_within(ranks: Ranks, limit: u32) -> u64 {
  masks.bitmask_x16(k => ranks[k] <= limit)
}

// This is a bitonic sort. Each line merges sorted groups into ones that are twice as long.
inline fn in_order(ranks: Ranks) -> Ranks {
  twos = exchange(ranks, 1, 1)
  fours = exchange(exchange(twos, 3, 2), 1, 1)
  eights = finish_fours(exchange(fours, 7, 4))
  finish_eights(exchange(eights, 15, 8))
}

// Returns the lowest sixteen of two sorted rows, in order.
inline fn lowest_of_both(a: Ranks, b: Ranks) -> Ranks {
  var lower = [u32(0); lanes]
  for k in 0..lanes { lower[k] = min(a[k], b[k ^ 15]) }
  finish_eights(exchange(lower, 8, 8))
}

// These sort each group of four or eight lanes, if its ranks rise and then fall.
inline fn finish_fours(ranks: Ranks) -> Ranks { exchange(exchange(ranks, 2, 2), 1, 1) }
inline fn finish_eights(ranks: Ranks) -> Ranks { finish_fours(exchange(ranks, 4, 4)) }

// Pairs each lane k with lane `k ^ flip`. The one whose `side` bit is set gets the higher rank.
inline fn exchange(ranks: Ranks, flip: masks.Lane16, side: masks.Lane16) -> Ranks {
  var low = [u32(0); lanes], high = [u32(0); lanes], chosen = [u32(0); lanes]
  for k in 0..lanes { low[k] = min(ranks[k], ranks[k ^ flip]) }
  for k in 0..lanes { high[k] = max(ranks[k], ranks[k ^ flip]) }
  for k in 0..lanes {
    chosen[k] = if k & side == 0 { low[k] } else { high[k] }
  }

  chosen
}
