// Between them, these two rows hold every pair of levels.
const low = Levels {
  ones: 0xaaaa_aaaa_aaaa_aaaa,
  twos: 0xcccc_cccc_cccc_cccc,
  fours: 0xf0f0_f0f0_f0f0_f0f0,
}

const high = Levels {
  ones: 0xff00_ff00_ff00_ff00,
  twos: 0xffff_0000_ffff_0000,
  fours: 0xffff_ffff_0000_0000,
}

test "a cell's level is read from its bit of each word" {
  for x in 0..64 { expect low.at(x) == x % 8 and high.at(x) == x / 8 }
}

test "a level stops at each end of its range" {
  expect low.lowered(all_ones).at(0) == 0 and low.lowered(all_ones).at(4) == 3
  expect low.raised(all_ones).at(7) == 7 and low.raised(all_ones).at(3) == 4
}

test "any amount can be taken from any level, in just the chosen cells" {
  amount = each(0..=max_level)
  left = low.lowered_by(0xffff_ffff, amount)
  for x in 0..32 { expect left.at(x) == max(x % 8 - amount, 0) }
  for x in 32..64 { expect left.at(x) == x % 8 }
}

test "a band keeps its rows apart" {
  var rows = LevelBand {}
  rows.set_row(0, low)
  rows.set_row(7, high)
  expect rows.row(0) == low and rows.row(7) == high and rows.row(1) == Levels.filled(0)
}

test "a row's bytes are its levels" (row: Levels) {
  for x in 0..64 { expect Int(row.bytes()[x]) == row.at(x) }
  expect Levels.of_bytes(row.bytes()) == row
}
