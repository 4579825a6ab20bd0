// Makes the package's calls, and returns their answers in forms that are easy to compare.

import ../morton { Index, Neighbour, Point }

// Writes each as id:squared distance.
pub fn written(found: [Neighbour]) -> Text {
  found.map(each => "{each.id}:{each.distance_squared}").join(", ")
}

pub fn nearest_list(
  index: Index,
  centre: Point,
  wanted: Size,
  except: Size? = none,
) -> List<Neighbour> {
  var found = List.filled(wanted, Neighbour {})
  count = index.nearest(centre, edit found, except)
  found.truncate(count)
  found
}
