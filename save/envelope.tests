test "opening undoes sealing" (body: List<u8>) { expect open(seal(body)) == body }

test "other bytes are not a save" {
  expect open(each("", "hello, this is no wildfire", "WILDLIFE").bytes) fails :not_a_save
}

test "a save that's cut short or lengthened is damaged" (body: List<u8>, extra: u8) {
  save = seal(body)
  for size in 1..save.size { expect open(save[..size]) fails :damaged }
  expect open(save + [extra]) fails :damaged
}

test "a save is damaged when it's cut just after something that looks like its check" {
  var body = List.filled(16, u8(0))
  body.store_le64(0, crc.crc64(0, seal(body)[..body_at]))
  expect open(seal(body)[..body_at + check_size]) fails :damaged
}

test "a save with any one byte changed is refused" {
  save = seal("a body".bytes)
  for at in 0..save.size {
    for flipped in 1..256 {
      var altered = copy save
      altered[at] ^= u8(flipped)
      expect open(altered) fails reason
        and reason == if at < signature.size { SaveError.not_a_save } else { SaveError.damaged }
    }
  }
}

fn of_version(number: u64) -> List<u8> {
  var save = seal("a body".bytes)
  end = save.size - check_size
  save.store_le64(version_at, number)
  save.store_le64(end, crc.crc64(0, save[..end]))
  save
}

test "an intact save of a higher version is from a newer version" {
  expect open(of_version(each(2, 256, u64.max_value()))) fails :newer_version
  expect open(of_version(0)) fails :damaged
}
