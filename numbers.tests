test "a list takes the set bits of each mask, from the lowest up" (first: u16, second: u16) {
  var numbers = Numbers<16> {}, expected = List<Int>()
  numbers.add_bits(100, first)
  numbers.add_bits(116, second)
  for k in 0..32 {
    if ((Int(second) << 16 | Int(first)) >> k) & 1 == 1 { expected.push(100 + k) }
  }

  expect numbers.items[..numbers.count] == expected[..]
  expect numbers.is_overfull() == (expected.size > 16)
}
