import ./vector { vector }

fn bird_at(x: F64, z: F64) -> Bird {
  Bird { position: vector(x, 0.0, z), velocity: vector(1.0, 0.0, 0.0) }
}

test "a crowd is darker than a lone bird, and up is up" {
  crowd = List.filled(100, bird_at(-47.0, 0.0))
  lines = draw(crowd + [bird_at(47.0, 0.0)], bird_at(0.5, 5.0)).lines().map(line => "{line}")
  expect lines.size == rows
  expect lines[13] == " @" + " ".repeat(93) + "."
  expect lines[10] == " ".repeat(48) + "V"
}

test "a falcon that's out of view isn't drawn, and nor is an empty sky" {
  expect draw([bird_at(3.0, 4.0)], bird_at(50.0, 4.0)).trim() == "@"
  expect draw([], bird_at(0.0, 0.0)) == ""
}
