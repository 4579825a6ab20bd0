// Finds the neighbours of eight consecutive points at once, with one of them in each lane.
//
// They're close together, so they share one walk of the tree and one list of candidates. Every
// candidate is then measured exactly against all eight.

part of morton

import masks

const squad_size = 8
const whole_squad: u64 = (1 << squad_size) - 1

// The first candidates are the squad itself and this many points on each side of it.
const flank = 16
const window_size = flank + squad_size + flank

// A squad whose boxes reach more than this is left to search one point at a time.
const most_squad_nodes = 112
const most_squad_runs = 112
const most_candidates = 464

// Space that one core's squads use in turn.
type Scratch {
  nodes: Numbers<most_squad_nodes> = Numbers {},
  runs: Numbers<most_squad_runs> = Numbers {},
  positions: Numbers<most_candidates> = Numbers {},
  candidates: Candidates = Candidates {},
  sieve: Sieve = Sieve {},
}

// Searches the first box of each point from `start` on, and writes its neighbours to its share of
// `found`. Returns a bit for each point whose box has to be widened, and whose share is no use.
simd fn Index.search_squad(
  self,
  start: Size,
  wanted: Size,
  edit found: [Neighbour],
  edit scratch: Scratch,
) -> u64 {
  require 1 <= wanted <= most_scores, found.size == squad_size * wanted
  require flank <= start, start + squad_size + flank <= @ids.size

  claim never allocates

  scoring = Scoring.for_ids(@ids.size)
  edit candidates = scratch.candidates
  for at in 0..window_size by 8 { candidates.put_eight(at, self, start - flank + at, scoring) }

  squad = Squad.of(@places, start)
  var best = squad.scores(candidates, flank)
  for j in 0..squad_size {
    for k in 0..squad_size {
      best[j][k] = if j == k { no_score } else { best[j][k] }
    }
  }

  sort_rows(edit best)
  for j in 0..2 * flank / 8 {
    keep_best(edit best, squad.scores(candidates, if j < flank / 8 { 8 * j } else { 8 * j + 8 }))
  }

  limits = first_limits(scoring.distances(row_of(best, wanted - 1)), scoring)
  if not @list_candidates(start, Reach.of(@places, start, limits), edit scratch) {
    return whole_squad
  }

  count = scratch.positions.count
  for at, position in scratch.positions.items[..count] {
    scratch.candidates.put(at, self, position, scoring)
  }

  scratch.candidates.end_at(count)
  for at in 0..count by 8 { keep_best(edit best, squad.scores(scratch.candidates, at)) }

  scoring.write(best, wanted, edit found)
  farthest = scoring.distances(row_of(best, wanted - 1))
  var missed: u64 = 0
  for k in 0..squad_size {
    missed |= if farthest[k] > limits[k] { u64(1) << k } else { 0 }
  }

  missed
}

// Chooses each point's first box, as a squared radius. What the window holds is always enough. But
// where that's far more than is usual for the squad, the curve has jumped or the point is a stray,
// and its box would bring in candidates that the others don't need.
inline fn first_limits(enough: Scores, scoring: Scoring) -> Scores {
  var fours = [0.0; 8], twos = [0.0; 8], limits = [0.0; 8]
  for k in 0..8 { fours[k] = lesser(enough[k], enough[k ^ 4]) }
  for k in 0..8 { twos[k] = lesser(fours[k], fours[k ^ 2]) }
  for k in 0..8 {
    usual = greater(twos[k], twos[k ^ 1])
    limits[k] = lesser(lesser(enough[k], 8.0 * usual), scoring.farthest_exact())
  }

  limits
}

// Lists the positions outside the window that any of the squad may reach, and returns false if
// there are too many.
inline fn Index.list_candidates(self, start: Size, reach: Reach, edit scratch: Scratch) -> Bool {
  edit nodes = scratch.nodes
  edit runs = scratch.runs
  edit positions = scratch.positions
  (nodes.items[0], nodes.count, runs.count, positions.count) = (@tree.root(), 1, 0, 0)
  scratch.sieve = Sieve.of(reach)

  (low, high) = reach.bounds()
  var next = 0
  while next < nodes.count and nodes.items[next] >= @tree.bottom_count {
    if nodes.is_overfull() { return false }
    node = @tree.nodes[nodes.items[next]]
    nodes.add_bits(node.first_child, node.children_touching(low, high))
    next += 1
  }

  (from, to) = (start - flank, start + squad_size + flank)
  for number in nodes.items[next..nodes.count] {
    if runs.is_overfull() { return false }
    node = @tree.nodes[number]
    runs.add_bits(number * lanes, reach.children_of(node) & ~node.runs_among(from, to))
  }

  for run in runs.items[..runs.count] {
    if positions.is_overfull() { return false }
    (first, size) = @tree.span_of(run)
    in_window = bits_below(to - first) & ~bits_below(from - first)
    positions.add_bits(first, scratch.sieve.sift(@places, first) & bits_below(size) & ~in_window)
  }

  true
}
