fn listed(indexes: [Size]) -> List<u8> {
  var bytes = List<u8>()
  for index in indexes { put(edit bytes, index, "cells".bytes) }
  bytes
}

test "splitting gives the entries that were put" (first: List<u8>, second: List<u8>) {
  var bytes = List<u8>()
  put(edit bytes, 0, first)
  put(edit bytes, 1 << 40, second)
  expect split(bytes) is some(entries)
    and entries == [Entry { index: 0, cells: first }, Entry { index: 1 << 40, cells: second }]
}

test "an entry that's cut short is refused" {
  bytes = listed([3, 4])
  for size in 0..=bytes.size {
    expect (split(bytes[..size]) is not none) == (size % 15 == 0)
  }
}

test "entries that are repeated or out of order are refused" {
  expect split(listed([1, 2, 2])) is none
  expect split(listed([1, 3, 2])) is none
}
