part of envelope

// Whether a save's length and its check match the rest of it.
pub spec fn is_intact(save: [u8]) -> Bool {
  opaque

  save.size >= 32
    and save.load_le64(16) == save.size
    and save.load_le64(save.size - 8) == crc.crc64_of(0, save[..save.size - 8])
}

// Whether it's also of this version.
pub spec fn is_sealed(save: [u8]) -> Bool {
  is_intact(save) and save.size >= 32 and save[..8] == signature and save.load_le64(8) == 1
}

pub spec fn body_of(save: [u8]) -> [u8] {
  if save.size >= 32 { save[24..save.size - 8] } else { [] }
}

pub proof fn shows_cut(save: [u8], size: Int) {
  require is_intact(save), 0 <= size < save.size

  claim not is_intact(save[..size])
}

pub proof fn shows_change(save: [u8], at: Int, byte: u8) {
  require is_intact(save), 0 <= at < save.size, byte != save[at]

  claim not is_intact(save.with_item_at(at, byte))

  end = save.size - 8
  if at < end { crc.crc64_shows_change(0, save[..end], at, byte) }
}
