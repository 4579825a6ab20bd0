// What a whole search gives. Each function here only loops over one, as a caller would.

import ./morton { Box, Key }

pub fn all_positions_in_box(keys: [Key], box: Box) -> List<Size> {
  // Only keys in the box are found, each once, and in order.
  claim every at in result { at < keys.size and box.has(keys[at]) }
  claim every j in 0..result.size {
    every i in 0..j { result[i] < result[j] }
  }

  // If the keys are sorted, none is missed.
  claim if morton.is_ascending(keys) {
    every at, key in keys {
      if box.has(key) { result.has(at) }
    }
  }

  var found = List<Size>()
  for next in morton.positions_in_box(keys, box) {
    invariant _rest.searches(keys, box)
    invariant every at in found { at < keys.size and box.has(keys[at]) }
    invariant every at in 0..keys.size {
      if _rest.owes(at) {
        every earlier in found { earlier < at }
      }
    }

    invariant if morton.is_ascending(keys) {
      every at, key in keys {
        if box.has(key) { found.has(at) or _rest.owes(at) }
      }
    }

    found.push(next)
  }

  found
}
