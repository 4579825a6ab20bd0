// A short list on the stack, which takes all of a mask's set bits without a branch. A loop over the
// bits would be mispredicted nearly every time.

part of morton

// It has room to go past `most` once, so that it can be filled first and tested afterward.
type Numbers<most> { items: [Int; most + lanes] = [0; most + lanes], count: Size = 0 }
  claim @count <= most + lanes

spec fn Numbers.list<most>(self) -> [Int] { @items[..min(@count, most + lanes)] }

// Whether these are `first + k` for each bit k that's set in the mask's low 16, from the lowest up.
spec fn lists_bits(numbers: [Int], first: Int, mask: u64) -> Bool {
  is_rising(numbers)
    and (every n in numbers { n - first < lanes and has_bit(mask, n - first) })
    and every k in 0..lanes {
      if has_bit(mask, k) { numbers.has(first + k) }
    }
}

inline fn Numbers.is_overfull<most>(self) -> Bool { @count > most }

// Adds `first + k` for each bit k that's set in the mask's low 16.
inline fn Numbers.add_bits<most>(edit self, first: Size, mask: u64) {
  require @count <= most

  claim old @count <= @count and @list()[..old @count] == (old self).list()
  claim @count <= old @count + if mask <= 1 { 1 } else { lanes }
  claim lists_bits(@list()[old @count..], first, mask)
  claim never panics

  (low, high) = (Int(mask & 255), Int((mask >> 8) & 255))
  var lows = [0; 8], highs = [0; 8]
  for k in 0..8 { lows[k] = first + set_bits.of_byte[low][k] }
  for k in 0..8 { highs[k] = first + 8 + set_bits.of_byte[high][k] }
  middle = @count + low.count_ones()
  for k in 0..8 { @items[@count + k] = lows[k] }
  for k in 0..8 { @items[middle + k] = highs[k] }
  @count = middle + high.count_ones()
  proof two_bytes_list_bits(@items[old @count..@count], first, mask, set_bits)
}

// For each byte, the numbers of the bits that are set, from the lowest up.
type SetBits { of_byte: [[u8; 8]; 256] }
  claim every byte in 0..256 { lists_low_bits(@of_byte[byte], byte.count_ones(), byte, 8) }

// Whether the first `count` of these are the byte's set bits that are below `end`.
spec fn lists_low_bits(numbers: [u8; 8], count: Int, byte: Int, end: Int) -> Bool {
  0 <= count <= end <= 8
    and (every j in 0..count {
      numbers[j] < end
        and (byte >> numbers[j]) & 1 == 1
        and every i in 0..j { numbers[i] < numbers[j] }
    })
    and every k in 0..end {
      (byte >> k) & 1 == 0 or any j in 0..count { numbers[j] == k }
    }
}

const set_bits = list_set_bits()

fn list_set_bits() -> SetBits {
  var all = [[u8(0); 8]; 256]
  for byte in 0..256 { all[byte] = set_bits_of(u8(byte)) }

  SetBits { of_byte: all }
}

fn set_bits_of(byte: u8) -> [u8; 8] {
  claim lists_low_bits(result, Int(byte).count_ones(), byte, 8)

  var numbers = [u8(0); 8], count = 0
  for k in 0..8 {
    invariant lists_low_bits(numbers, count, byte, k) and count == ones_below(byte, k)

    if (Int(byte) >> k) & 1 == 1 {
      numbers[count] = u8(k)
      count += 1
    }
  }

  numbers
}

spec fn ones_below(byte: Int, end: Int) -> Int {
  if 0 < end <= 8 { ones_below(byte, end - 1) + ((byte >> (end - 1)) & 1) } else { 0 }
}

proof fn two_bytes_list_bits(numbers: [Int], first: Int, mask: u64, table: SetBits) {
  spec (low, high) = (Int(mask & 255), Int((mask >> 8) & 255))
  spec middle = low.count_ones()

  require numbers.size == middle + high.count_ones()
  require every j in 0..middle { numbers[j] == first + table.of_byte[low][j] }
  require every j in middle..numbers.size {
    numbers[j] == first + 8 + table.of_byte[high][j - middle]
  }

  claim lists_bits(numbers, first, mask)

  prove every j in 0..high.count_ones() {
    numbers[middle + j] == first + 8 + table.of_byte[high][j]
  }
}
