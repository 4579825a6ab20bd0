test "the networks sort every lane" {
  // A network that sorts all lists of zeros and ones sorts everything.
  for first in 0..256 by squad_size {
    var rows = [[0.0; squad_size]; most_scores]
    for j in 0..most_scores {
      for k in 0..squad_size { rows[j][k] = F64(((first + k) >> j) & 1) }
    }

    sort_rows(edit rows)
    for k in 0..squad_size {
      expect rows.map(row => row[k]).is_sorted()
      expect rows.sum(row => row[k]) == F64((first + k).count_ones())
    }
  }
}

test "a lane keeps the best eight of the old scores and the new" (
  old_scores: [u8; 8],
  new_scores: [u8; 8],
) {
  var best = [[0.0; squad_size]; most_scores], more = [[0.0; squad_size]; most_scores]
  for j, score in old_scores.sorted() {
    (best[j][3], more[j][3]) = (F64(score), F64(new_scores[j]))
  }

  keep_best(edit best, more)
  all = (old_scores.list() + new_scores.list()).sorted()
  expect best.map(row => row[3]) == all[..8].map(score => F64(score))
}

test "a score is exact as far as it says, and never looks nearer beyond that" {
  count = each(1, 50_000, 1 << 20, (1 << 32) + 1)
  scoring = Scoring.for_ids(count)
  farthest = scoring.farthest_exact()
  var best = [[0.0; squad_size]; most_scores], found = [Neighbour {}; squad_size]
  best[0][0] = scoring.of_id(count - 1) + farthest
  scoring.write(best, 1, edit found)
  expect found[0].id == count - 1 and F64(found[0].distance_squared) == farthest
  expect scoring.of_id(0) + farthest + 1.0 > best[0][0]
}
