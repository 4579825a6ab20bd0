// A short list on the stack, which takes all of a mask's set bits without a branch. A loop over the
// bits would be mispredicted nearly every time.

part of morton

// It has room to go past `most` once, so that it can be filled first and tested afterward.
type Numbers<most> { items: [Int; most + lanes] = [0; most + lanes], count: Size = 0 }

inline fn Numbers.is_overfull<most>(self) -> Bool { @count > most }

// Adds `first + k` for each bit k that's set in the mask's low 16.
inline fn Numbers.add_bits<most>(edit self, first: Size, mask: u64) {
  require @count <= most

  (low, high) = (Int(mask & 255), Int((mask >> 8) & 255))
  var lows = [0; 8], highs = [0; 8]
  for k in 0..8 { lows[k] = first + set_bits[low][k] }
  for k in 0..8 { highs[k] = first + 8 + set_bits[high][k] }
  middle = @count + low.count_ones()
  for k in 0..8 { @items[@count + k] = lows[k] }
  for k in 0..8 { @items[middle + k] = highs[k] }
  @count = middle + high.count_ones()
}

// For each byte, the numbers of the bits that are set, from the lowest up.
const set_bits = list_set_bits()

fn list_set_bits() -> [[u8; 8]; 256] {
  var all = [[u8(0); 8]; 256]
  for byte in 0..256 {
    var count = 0
    for k in 0..8 {
      if (byte >> k) & 1 == 1 {
        all[byte][count] = u8(k)
        count += 1
      }
    }
  }

  all
}
