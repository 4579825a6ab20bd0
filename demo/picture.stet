// Draws the flock in text, as seen from the side. The more birds a character covers, the darker it
// is.
import ./flock { Bird }

const columns = 96
const rows = 26
const shades = " .:-=+*#%@"

// The view is centred on the starlings, and just holds them. The falcon is a V, if it's in view.
pub fn draw(starlings: [Bird], falcon: Bird) -> Text {
  view = View.of(starlings) else return ""
  var counts = List.filled(rows * columns, 0)
  for bird in starlings {
    counts[view.place(bird) else panic("the view holds every starling")] += 1
  }

  most = F64(counts.max() else 0)
  falcon_place = view.place(falcon)
  var picture = ""
  for row in 0..rows {
    var line = ""
    for at in row * columns..(row + 1) * columns {
      // Rounding up keeps a lone bird from vanishing.
      shade = ((F64(counts[at]) / most).sqrt() * F64(shades.size - 1)).ceil()
      line.push(
        if falcon_place == at { 'V' } else { shades[shade.to_int_clamped(0, shades.size - 1)] }
      )
    }

    picture.add("{line.trim_end()}\n")
  }

  picture
}

// A character is twice as tall as it's wide.
type View { x: F64, z: F64, column_width: F64 }

fn View.of(birds: [Bird]) -> View? {
  first = (try birds.first()).position
  var left = first.x, right = first.x, bottom = first.z, top = first.z
  for bird in birds {
    (left, right) = (min(left, bird.position.x), max(right, bird.position.x))
    (bottom, top) = (min(bottom, bird.position.z), max(top, bird.position.z))
  }

  // There's a margin of a metre all round.
  column_width = max((right - left + 2.0) / F64(columns), (top - bottom + 2.0) / F64(2 * rows))
  View { x: (left + right) / 2.0, z: (bottom + top) / 2.0, column_width }
}

// Returns the position of the bird's character, counting along each row from the top left.
fn View.place(self, bird: Bird) -> Int? {
  across = F64(columns / 2) + (bird.position.x - @x) / @column_width
  down = F64(rows / 2) - (bird.position.z - @z) / (2.0 * @column_width)
  row = try down.floor().to_int(0, rows - 1)
  row * columns + try across.floor().to_int(0, columns - 1)
}
