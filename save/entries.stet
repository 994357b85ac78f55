// A save's list of tiles. Each entry has a tile's number, and the bytes of its cells.

pub data Entry { index: Size, cells: [u8] }

// The number takes eight bytes, and the size of the cells takes two.
const prefix_size = 10

pub fn put(edit bytes: List<u8>, index: Size, cells: [u8]) {
  bytes.put_le64(u64(index))
  bytes.put_le16(u16(cells.size))
  bytes.extend(cells)
}

// Returns none unless the bytes are whole entries, in order of their tiles, with none twice.
pub fn split(bytes: [u8]) -> List<Entry>? {
  var entries = List<Entry>(), at = 0
  while at < bytes.size {
    index = try Size.of(try bytes.le64(at))
    end = at + prefix_size + Int(try bytes.le16(at + 8))
    if entries.last() is some(last) and last.index >= index { return none }
    entries.push(Entry { index, cells: try bytes.slice(at + prefix_size, end) })
    at = end
  }

  entries
}
