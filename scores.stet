// Measures candidates exactly against a squad of eight points, and keeps the best eight for each.

part of morton

// A score is one F64 that sorts as a neighbour does. Its 52 stored bits are the squared distance
// and then the id, and its exponent is chosen so that adding 1 adds 1 to the distance. So adding
// squares to an id's score is exact. A distance that doesn't fit gives a rounded score that's above
// all the exact ones.
type Scoring { id_bit_count: Int } where 0 <= id_bit_count <= 52

const most_scores = 8
const no_score = 1e30

// Lane k is for point k of the squad.
type Scores = [F64; squad_size]
type ScoreRows = [Scores; most_scores]

inline fn Scoring.for_ids(count: Size) -> Scoring {
  Scoring { id_bit_count: u64(count).bit_width() }
}

// Returns the score of a point that's at no distance.
inline fn Scoring.of_id(self, id: Size) -> F64 {
  F64.from_bits((u64(1023 + 52 - @id_bit_count) << 52) | u64(id))
}

// With a million points, this is the square of 65,536 cells.
inline fn Scoring.farthest_exact(self) -> F64 {
  claim 0.0 <= result <= 5e15

  @of_id(0) - 1.0
}

// Returns the squared distances, each plus a fraction that comes from the id.
inline fn Scoring.distances_squared(self, scores: Scores) -> Scores {
  var row = [0.0; squad_size]
  for k in 0..squad_size { row[k] = scores[k] - @of_id(0) }
  row
}

// Writes the first `wanted` neighbours of each lane in turn.
inline fn Scoring.write(self, best: ScoreRows, wanted: Size, edit found: [Neighbour]) {
  require wanted <= most_scores, found.size == squad_size * wanted

  var stored = [[u64(0); squad_size]; most_scores]
  for j in 0..most_scores {
    for k in 0..squad_size { stored[j][k] = best[j][k].bits() & ((1 << 52) - 1) }
  }

  for k in 0..squad_size {
    for j, edit neighbour in found.chunk(k, wanted) {
      id = stored[j][k] & ((u64(1) << @id_bit_count) - 1)
      neighbour = Neighbour { id: Int(id), distance_squared: Int(stored[j][k] >> @id_bit_count) }
    }
  }
}

// These are read from memory, since copying one number to every lane is then free.
type Candidates {
  xs: [F64; candidate_room] = [0.0; candidate_room],
  ys: [F64; candidate_room] = [0.0; candidate_room],
  zs: [F64; candidate_room] = [0.0; candidate_room],
  id_scores: [F64; candidate_room] = [0.0; candidate_room],
}

const candidate_room = most_candidates + 2 * lanes

inline fn Candidates.put(edit self, at: Size, index: Index, position: Size, scoring: Scoring) {
  place = index.places.at(position)
  (@xs[at], @ys[at], @zs[at]) = (F64(place.x), F64(place.y), F64(place.z))
  @id_scores[at] = scoring.of_id(index.ids[position])
}

inline fn Candidates.put_eight(edit self, at: Size, index: Index, start: Size, scoring: Scoring) {
  (places, ids) = (Squad.of(index.places, start), index.ids[start..start + 8])
  var id_scores = [0.0; 8]
  for k in 0..8 { id_scores[k] = scoring.of_id(ids[k]) }
  for k in 0..8 { @xs[at + k] = places.xs[k] }
  for k in 0..8 { @ys[at + k] = places.ys[k] }
  for k in 0..8 { @zs[at + k] = places.zs[k] }
  for k in 0..8 { @id_scores[at + k] = id_scores[k] }
}

// Candidates are scored eight at a time, so this makes sure that those past the end lose.
inline fn Candidates.end_at(edit self, count: Size) {
  edit rest = @id_scores[count..count + 8]
  for k in 0..8 { rest[k] = no_score }
}

type Squad { xs: [F64; squad_size], ys: [F64; squad_size], zs: [F64; squad_size] }

inline fn Squad.of(places: Places, start: Size) -> Squad {
  Squad {
    xs: widened(places.xs, start),
    ys: widened(places.ys, start),
    zs: widened(places.zs, start),
  }
}

inline fn widened(axis: [F32], start: Size) -> [F64; squad_size] {
  window = axis[start..start + squad_size]
  var row = [0.0; squad_size]
  for k in 0..squad_size { row[k] = F64(window[k]) }
  row
}

// Returns a row for each of the eight candidates from `at` on.
inline fn Squad.scores(self, others: Candidates, at: Size) -> ScoreRows {
  require at + 8 <= candidate_room

  var rows = [[0.0; squad_size]; 8]
  for j in 0..8 {
    (x, y, z) = (others.xs[at + j], others.ys[at + j], others.zs[at + j])
    id_score = others.id_scores[at + j]
    for k in 0..squad_size {
      (dx, dy, dz) = (@xs[k] - x, @ys[k] - y, @zs[k] - z)
      rows[j][k] = dx.mul_add(dx, dy.mul_add(dy, dz.mul_add(dz, id_score)))
    }
  }

  rows
}

// This is `rows[number]`, which would keep the rows in memory and not in registers.
inline fn row_of(rows: ScoreRows, number: Size) -> Scores {
  var row = rows[0]
  for j in 1..most_scores {
    if j == number { row = rows[j] }
  }

  row
}

// Merges eight more scores into each lane's best eight, which are in order.
inline fn keep_best(edit best: ScoreRows, take more: ScoreRows) {
  sort_rows(edit more)
  for j in 0..8 {
    for k in 0..8 { best[j][k] = lesser(best[j][k], more[7 - j][k]) }
  }

  // Each lane now rises and then falls, so the last part of a bitonic sort puts it in order.
  order_four(edit best, (0, 4), (1, 5), (2, 6), (3, 7))
  order_four(edit best, (0, 2), (1, 3), (4, 6), (5, 7))
  order_four(edit best, (0, 1), (2, 3), (4, 5), (6, 7))
}

// Sorts each lane, by the shortest network for eight items.
inline fn sort_rows(edit rows: ScoreRows) {
  order_four(edit rows, (0, 2), (1, 3), (4, 6), (5, 7))
  order_four(edit rows, (0, 4), (1, 5), (2, 6), (3, 7))
  order_four(edit rows, (0, 1), (2, 3), (4, 5), (6, 7))
  order_four(edit rows, (2, 4), (3, 5), (1, 4), (3, 6))
  order(edit rows, (1, 2))
  order(edit rows, (3, 4))
  order(edit rows, (5, 6))
}

type RowPair = (Int, Int)

inline fn order_four(edit rows: ScoreRows, a: RowPair, b: RowPair, c: RowPair, d: RowPair) {
  order(edit rows, a)
  order(edit rows, b)
  order(edit rows, c)
  order(edit rows, d)
}

inline fn order(edit rows: ScoreRows, pair: RowPair) {
  (a, b) = pair
  var low = [0.0; 8], high = [0.0; 8]
  for k in 0..8 { low[k] = lesser(rows[a][k], rows[b][k]) }
  for k in 0..8 { high[k] = greater(rows[a][k], rows[b][k]) }
  (rows[a], rows[b]) = (low, high)
}
