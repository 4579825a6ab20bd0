// What a rank says about its distance, and what sorting a row of them keeps.

part of morton

import masks

spec fn rank_of(distance: F32, tag: Int) -> u32 {
  opaque

  (distance.bits() & distance_mask) | u32.wrap(tag)
}

// No rank of a distance within the world is above the first, and that of one to `nowhere` is
// between the others.
const most_near_rank: u32 = 0x5600_0000
const least_far_rank: u32 = 0x5d00_0000
const most_far_rank: u32 = 0x6000_0000

proof fn rank_stands_for(distance: F32, tag: Int) {
  require 0.0 <= distance <= most_to_nowhere, 0 <= tag < tag_count

  spec rank = rank_of(distance, tag)

  claim tag_of(rank) == tag and rank <= most_far_rank
  claim distance_squared_below(rank) <= distance
  claim if distance <= most_rough { rank < most_near_rank }
  claim if distance >= least_to_nowhere { rank >= least_far_rank }
}

proof fn higher_rank_is_no_nearer(a: u32, b: u32) {
  require a <= b <= most_far_rank

  claim distance_squared_below(a) <= distance_squared_below(b)
  claim if b >= least_far_rank { distance_squared_below(b) >= 1e17 }
}

// A rank that isn't a rival stands for a distance that's past the last rival.
proof fn past_last_rival(rank: u32, other: u32) {
  require other <= most_far_rank, rank < most_near_rank + 2 * tag_count

  claim rank < last_rival(rank) < rank + 2 * tag_count
  claim F32.from_bits(last_rival(rank)).bits() == last_rival(rank)
  claim 0.0 <= F32.from_bits(last_rival(rank)) <= 1e15
  claim if other > last_rival(rank) {
    distance_squared_below(other) > F32.from_bits(last_rival(rank))
  }
}

spec fn has_rank(ranks: Ranks, rank: u32) -> Bool {
  any k in 0..lanes { ranks[k] == rank }
}

spec fn is_in_order(ranks: Ranks) -> Bool {
  every j in 0..lanes {
    every i in 0..j { ranks[i] <= ranks[j] }
  }
}

spec fn rises_then_falls(ranks: Ranks) -> Bool {
  every j in 0..lanes {
    every i in 0..j {
      every k in j..lanes { ranks[j] >= min(ranks[i], ranks[k]) }
    }
  }
}

// These two let `last_rank` repeat, since it only marks an empty lane.
spec fn are_distinct(ranks: Ranks) -> Bool {
  every j in 0..lanes {
    every i in 0..j { ranks[i] != ranks[j] or ranks[i] == last_rank }
  }
}

spec fn are_apart(a: Ranks, b: Ranks) -> Bool {
  every j in 0..lanes {
    every i in 0..lanes { a[i] != b[j] or a[i] == last_rank }
  }
}

spec fn is_reordering(after: Ranks, before: Ranks) -> Bool {
  (every k in 0..lanes { has_rank(before, after[k]) })
    and (every k in 0..lanes { has_rank(after, before[k]) })
    and (are_distinct(after) or not are_distinct(before))
}

spec fn is_pairing(flip: masks.Lane16, side: masks.Lane16) -> Bool {
  (side == 1 or side == 2 or side == 4 or side == 8) and flip & side != 0
}

// The lane whose rank `exchange` leaves in lane k.
spec fn swapped_with(ranks: Ranks, flip: masks.Lane16, side: masks.Lane16, k: masks.Lane16) -> Int {
  claim 0 <= result < lanes

  stays = if k & side == 0 { ranks[k] <= ranks[k ^ flip] } else { ranks[k] >= ranks[k ^ flip] }
  if stays { k } else { k ^ flip }
}

proof fn partners(k: masks.Lane16, flip: masks.Lane16, side: masks.Lane16) {
  require is_pairing(flip, side)

  claim (k ^ flip) ^ flip == k and (k & side == 0) != ((k ^ flip) & side == 0) by bits
}

// A network sorts if it does so for zeros and ones. Here the ones are the ranks within a limit.
proof fn halving_sorts(ranks: Ranks, limit: u32) {
  require rises_then_falls(ranks)

  spec sorted = finish_eights(exchange(ranks, 8, 8))

  claim every j in 0..lanes {
    every i in 0..j { sorted[i] <= limit or sorted[j] > limit }
  }

  eights = exchange(ranks, 8, 8)
  fours = exchange(eights, 4, 4)
  twos = exchange(fours, 2, 2)
  exchange_moves_bits(ranks, 8, limit)
  exchange_moves_bits(eights, 4, limit)
  exchange_moves_bits(fours, 2, limit)
  exchange_moves_bits(twos, 1, limit)
  halving_sorts_bits(
    ranks_within(ranks, limit),
    ranks_within(eights, limit),
    ranks_within(fours, limit),
    ranks_within(twos, limit),
    ranks_within(sorted, limit),
  )
}

spec fn is_exchange_of(after: u16, before: u16, side: masks.Lane16) -> Bool {
  every k in 0..16 {
    (own, other) = (has_bit(before, k), has_bit(before, k ^ side))
    has_bit(after, k) == if k & side == 0 { own or other } else { own and other }
  }
}

proof fn exchange_moves_bits(ranks: Ranks, side: masks.Lane16, limit: u32) {
  require is_pairing(side, side)

  claim is_exchange_of(
    ranks_within(exchange(ranks, side, side), limit),
    ranks_within(ranks, limit),
    side,
  )
}

proof fn halving_sorts_bits(bits: u16, eights: u16, fours: u16, twos: u16, sorted: u16) {
  require every j in 0..16 {
    every i in 0..16 {
      every k in 0..16 {
        not (i < j < k and has_bit(bits, j)) or has_bit(bits, i) or has_bit(bits, k)
      }
    }
  }

  require is_exchange_of(eights, bits, 8), is_exchange_of(fours, eights, 4)
  require is_exchange_of(twos, fours, 2), is_exchange_of(sorted, twos, 1)

  claim every j in 0..16 {
    every i in 0..16 { i >= j or has_bit(sorted, i) or not has_bit(sorted, j) }
  } by bits
}
