// What surrounds a save's body: a signature, the version and the length before it, and a check
// after it. No later version may change those, or this one couldn't tell its saves from damaged
// ones.

part proofs/envelope

import crc

pub type SaveError = not_a_save | newer_version | damaged | too_large | wrong_base

SaveError is Shown {
  fn text(self) -> Text {
    match self {
      :not_a_save => "this is not a saved world"
      :newer_version => "this save is from a newer version"
      :damaged => "this save is damaged"
      :too_large => "this save's map is too large"
      :wrong_base => "this is the wrong base for the save"
    }
  }
}

const signature: List<u8> = ['W', 'I', 'L', 'D', 'F', 'I', 'R', 'E']
const version = 1

const version_at = 8
const length_at = 16
const body_at = 24
const check_size = 8

pub fn seal(body: [u8]) -> List<u8> {
  claim is_sealed(result) and body_of(result) == body

  var save = front(body.size)
  save.reserve(body.size + check_size)
  save.extend(body)
  save.put_le64(crc.crc64(0, save))
  save
}

// The check that `seal` would give a body that has these two parts.
pub fn check_for(first: [u8], rest: [u8]) -> u64 {
  crc.crc64(crc.crc64(crc.crc64(0, front(first.size + rest.size)), first), rest)
}

fn front(body_size: Size) -> List<u8> {
  var bytes = copy signature
  bytes.put_le64(version)
  bytes.put_le64(u64(body_at + body_size + check_size))
  bytes
}

// Returns the body.
pub fn open(save: [u8]) -> [u8] fails SaveError {
  claim succeeds == is_sealed(save)
  claim if succeeds { result == body_of(save) }

  if save.is_empty() or not signature.starts_with(save.first_items(signature.size)) {
    fail :not_a_save
  }

  // A check alone could be fooled, since a map can be painted to look like the end of a save.
  if save.size < body_at + check_size or save.load_le64(length_at) != save.size { fail :damaged }
  end = save.size - check_size
  if crc.crc64(0, save[..end]) != check_of(save) { fail :damaged }

  if save.load_le64(version_at) > version { fail :newer_version }
  if save.load_le64(version_at) != version { fail :damaged }
  save[body_at..end]
}

fn check_of(save: [u8]) -> u64 {
  require save.size >= check_size

  save.load_le64(save.size - check_size)
}
