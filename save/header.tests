const plain = Header { width: 65, height: 66, seed: 1, ticks: 2, wind: Wind {}, rules: Rules {} }

test "decoding undoes encoding, up to the most ticks" (header: Header) {
  expect decode(encode(header)) == if header.ticks <= most_ticks { some(header) } else { none }
}

test "the sign of a zero isn't saved" {
  signed = Header { ..plain, wind: Wind { east: -0.0 }, rules: Rules { embers: -0.0 } }
  expect signed.wind.east.bits() != 0
  expect encode(signed) == encode(Header { ..plain, rules: Rules { embers: 0.0 } })
}

fn with_word(index: Size, word: u64) -> Header? {
  var bytes = encode(plain)
  bytes.store_le64(8 * index, word)
  decode(bytes)
}

test "a size or a count that's out of range is refused" {
  expect with_word(each(0, 1), 0) is none
  expect with_word(each(0, 1, 3, 11), each((1 << 56) + 1, u64.max_value())) is none
  expect with_word(3, most_ticks) is not none and with_word(3, most_ticks + 1) is none
}

test "a speed or a chance that's out of range is refused" {
  index = each(4..11)
  for number in [1.5, -1.5, 0.0 / 0.0, F64.infinity()] {
    expect with_word(index, number.bits()) is none
  }

  expect with_word(index, (1.0).bits()) is not none
  expect (with_word(index, (-0.5).bits()) is not none) == (index < 6)
}
