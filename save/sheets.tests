const whole = Region(0, 0, 64, 64)

// Each row is one of a few, so that many are the same as the row above.
test "decoding undoes encoding" (choices: [Levels; 3], picks: [u8; 64]) {
  var sheet = Sheet {}, row = choices[0]
  for y in 0..side {
    if picks[y] % 8 < 3 { row = choices[picks[y] % 8] }
    (sheet.fuel[y], sheet.planted[y]) = (row.lowered(choices[1].ones), row)
    (sheet.dampness[y], sheet.smoke[y]) = (choices[y / 30], row.raised(choices[2].twos))
    sheet.burn_age[y] = Levels.filled(1).only(sheet.fuel[y].twos)
  }

  expect decode(encode(sheet, whole), whole) == sheet
}

test "cells that are all alike take five bytes, even where the map ends within the tile" {
  area = Region(0, 0, each(1, 63, 64), each(1, 2, 64))
  sheet = Sheet.filled(Cell { fuel: 3, planted: 5, dampness: 1, burn_age: 4, smoke: 7 }, area)
  expect encode(sheet, area) == [3, 5, 1, 4, 7]
  expect decode([3, 5, 1, 4, 7], area) == sheet
}

test "a tile whose rows all differ takes 8,000 bytes" {
  var sheet = Sheet {}
  for y in 0..side {
    row = Levels.filled(1).only(u64(1) << y)
    (sheet.fuel[y], sheet.planted[y], sheet.dampness[y]) = (row, row, row)
    (sheet.burn_age[y], sheet.smoke[y]) = (row, row)
  }

  expect encode(sheet, whole).size == 8000
  expect decode(encode(sheet, whole), whole) == sheet
}

test "a level above 7 is refused" {
  var bytes: List<u8> = [7; 5]
  expect decode(bytes, whole) is not none
  bytes[each(0..5)] = each(8, 15, 255)
  expect decode(bytes, whole) is none
}

fn blank_runs(counts: [u8]) -> List<u8> {
  var bytes = List<u8>()
  for count in counts { put_run(edit bytes, count, levels.zeros) }
  bytes
}

test "the runs have to make just 320 rows, and none may be empty" {
  expect decode(blank_runs([255, 65]), whole) == Sheet {}
  expect decode(blank_runs([255, 65]) + [0], whole) is none
  expect decode(blank_runs([255, 64]), whole) is none
  expect decode(blank_runs([255, 66]), whole) is none
  expect decode(blank_runs([255, 0, 65]), whole) is none
  expect decode([], whole) is none
}
