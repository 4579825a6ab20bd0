// Finds the neighbours of eight consecutive points at once, with one of them in each lane.
//
// They're close together, so they share one walk of the tree and one list of candidates. Every
// candidate is then measured exactly against all eight.

part of morton

import masks

const squad_size = 8
const whole_squad: u64 = (1 << squad_size) - 1

// The first candidates are the squad itself and this many points on each side of it.
const flank = 16
const window_size = flank + squad_size + flank

// A squad whose balls reach more than this is left to search one point at a time.
const most_squad_nodes = 112
const most_squad_runs = 112
const most_candidates = 464

// Space that one core's squads use in turn.
type Scratch {
  nodes: Numbers<most_squad_nodes> = Numbers {},
  runs: Numbers<most_squad_runs> = Numbers {},
  positions: Numbers<most_candidates> = Numbers {},
  candidates: Candidates = Candidates {},
  sieve: Sieve = Sieve {},
}

// Searches the first ball of each point from `start` on, and writes its neighbours to its share of
// `found`. Returns a bit for each point whose ball has to be widened, and whose share is no use.
simd fn Index.search_squad(
  self,
  start: Size,
  wanted: Size,
  edit found: [Neighbour],
  edit scratch: Scratch,
) -> u64 {
  require 1 <= wanted <= most_scores, found.size == squad_size * wanted
  require flank <= start, start + squad_size + flank <= @ids.size

  claim result <= whole_squad
  claim never allocates
  claim never panics
  claim terminates

  scoring = Scoring.for_ids(@ids.size)
  edit candidates = scratch.candidates
  for at in 0..window_size by 8 { candidates.put_eight(at, self, start - flank + at, scoring) }

  squad = Squad.of(@places, start)
  var best = squad.scores(candidates, flank)
  for j in 0..squad_size {
    for k in 0..squad_size {
      best[j][k] = if j == k { no_score } else { best[j][k] }
    }
  }

  sort_rows(edit best)
  for j in 0..2 * flank / 8 {
    keep_best(edit best, squad.scores(candidates, if j < flank / 8 { 8 * j } else { 8 * j + 8 }))
  }

  limits = first_limits(scoring.distances_squared(row_of(best, wanted - 1)), scoring)
  if not @list_candidates(start, SquadBalls.of(@places, start, limits), edit scratch) {
    return whole_squad
  }

  count = scratch.positions.count
  for at, position in scratch.positions.items[..count] {
    scratch.candidates.put(at, self, position, scoring)
  }

  scratch.candidates.end_at(count)
  for at in 0..count by 8 { keep_best(edit best, squad.scores(scratch.candidates, at)) }

  scoring.write(best, wanted, edit found)
  farthest = scoring.distances_squared(row_of(best, wanted - 1))
  var missed: u64 = 0
  for k in 0..squad_size {
    missed |= if farthest[k] > limits[k] { u64(1) << k } else { 0 }
  }

  missed
}

// Chooses each point's first ball, as a squared radius. What the window holds is always enough. But
// where that's far more than is usual for the squad, the curve has jumped or the point is a stray,
// and its ball would bring in candidates that the others don't need.
inline fn first_limits(enough: Scores, scoring: Scoring) -> Scores {
  claim every limit in result { 0.0 <= limit <= 5e15 }

  var fours = [0.0; 8], twos = [0.0; 8], limits = [0.0; 8]
  for k in 0..8 { fours[k] = lesser(enough[k], enough[k ^ 4]) }
  for k in 0..8 { twos[k] = lesser(fours[k], fours[k ^ 2]) }
  for k in 0..8 {
    usual = greater(twos[k], twos[k ^ 1])
    limits[k] = lesser(greater(lesser(enough[k], 8.0 * usual), 0.0), scoring.farthest_exact())
  }

  limits
}

// Lists the positions outside the window that any of the squad may reach, and returns false if
// there are too many.
inline fn Index.list_candidates(
  self,
  start: Size,
  balls: SquadBalls,
  edit scratch: Scratch,
) -> Bool {
  proved require flank <= start, start + squad_size + flank <= @ids.size

  claim if result {
    every position in scratch.positions.list() { 0 <= position < @ids.size }
  }

  claim never panics
  claim terminates

  edit nodes = scratch.nodes
  edit runs = scratch.runs
  edit positions = scratch.positions
  (runs.count, positions.count) = (0, 0)
  scratch.sieve = Sieve.of(balls)
  first_bottom = @tree.list_nodes(balls, edit nodes) else return false

  (from, to) = (start - flank, start + squad_size + flank)
  for number in nodes.items[first_bottom..nodes.count] {
    invariant runs.count <= most_squad_runs + lanes
      and every run in runs.list() { @tree.is_run(run) }

    if runs.is_overfull() { return false }
    proof node_is_sound(@tree, number)
    node = @tree.nodes[number]
    reached = balls.children_of(node) & ~node.runs_among(from, to)
    prove every k in 0..lanes { not has_bit(reached, k) or @tree.is_run(number * lanes + k) }
    runs.add_bits(number * lanes, reached)
  }

  for run in runs.items[..runs.count] {
    if positions.is_overfull() { return false }
    (first, size) = @tree.span_of(run)
    in_window = bits_below(to - first) & ~bits_below(from - first)
    reached = scratch.sieve.sift(@places, first) & bits_below(size) & ~in_window
    prove every k in 0..lanes { not has_bit(reached, k) or k < size }
    positions.add_bits(first, reached)
  }

  true
}

// Lists the nodes that touch the box around the balls, a level at a time. Returns where the bottom
// ones start in the list, or none if there are too many.
inline fn Tree.list_nodes(self, balls: SquadBalls, edit nodes: Numbers<most_squad_nodes>) -> Size? {
  proved require @keys.size > 0

  claim if result is some(first) {
    first <= nodes.count and every number in nodes.list()[first..] { 0 <= number < @bottom_count }
  }

  claim never panics
  claim terminates

  (nodes.items[0], nodes.count) = (@root(), 1)
  (low, high) = balls.bounds()
  var next = 0
  while next < nodes.count and nodes.items[next] >= @bottom_count {
    invariant @go_down_by_levels(nodes.list()[next..])
    decreases most_squad_nodes + lanes - next

    if nodes.is_overfull() { return none }
    spec waiting = nodes.list()[next..]
    prove waiting[0] == nodes.items[next]
    node = @nodes[nodes.items[next]]
    touching = node.children_touching(low, high)
    nodes.add_bits(node.first_child, touching)
    proof {
      node_is_sound(self, waiting[0])
      prove every k in 0..64 { not has_bit(touching, k) or k < node.width() }
    }

    next += 1
  }

  next
}
