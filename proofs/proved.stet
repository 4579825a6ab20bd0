// Why what a search says of an index holds for the points that the index was made from.

part of proved

import ../morton { Index, Neighbour, Point }

proof fn keys_decode_to_points(index: Index, points: [Point]) {
  require index.is_of(points)

  claim every at, id in index.ids { morton.decode(index.keys[at]) == points[id] } by {
    morton.decoding_undoes_encoding(points[id])
  }
}

proof fn every_point_is_a_neighbour(index: Index, points: [Point], centre: Point) {
  require index.is_of(points)

  claim every id, point in points {
    index.has_neighbour(centre, Neighbour {
      id,
      distance_squared: morton.distance_squared(point, centre),
    })
  } by {
    morton.decoding_undoes_encoding(point)
    at = index.ids.find(id) else never
    prove index.seen(centre, at).id == id
  }
}
