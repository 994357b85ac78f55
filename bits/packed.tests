// Each row is one of a few, so that many are the same as the row above.
test "packing keeps every level" (choices: [Levels; 3], picks: [u8; 64]) {
  var layer = levels.blank, row = choices[0]
  for y in 0..side {
    if picks[y] % 8 < 3 { row = choices[picks[y] % 8] }
    layer[y / band.height].set_row(y % band.height, row)
  }

  packed = Packed(layer)
  expect packed.unpacked() == layer
  for y in 0..side {
    expect packed.row(y) == layer[y / band.height].row(y % band.height)
  }
}

test "packing keeps a layer whose rows all differ" {
  var layer = levels.blank
  for y in 0..side {
    row = Levels { ones: u64(y), twos: ~u64(y), fours: u64(1) << y }
    layer[y / band.height].set_row(y % band.height, row)
  }

  expect Packed(layer).unpacked() == layer
}

test "level ground takes one word for each plane" {
  expect Packed([LevelBand.of_rows(_ => Levels.filled(5)); band.count]).words.size == 3
}
