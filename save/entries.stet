// A save's list of tiles. Each entry has a tile's number, and the bytes of its cells.

part proofs/entries

pub data Entry { index: Size, cells: [u8] }

// The number takes eight bytes, and the size of the cells takes two.
const prefix_size = 10

pub fn put(edit bytes: List<u8>, index: Size, cells: [u8]) {
  claim is_added(old bytes, bytes, index, cells) and bytes.size == old bytes.size + 10 + cells.size

  bytes.put_le64(u64(index))
  bytes.put_le16(u16(cells.size))
  bytes.extend(cells)
}

// Returns none unless the bytes are whole entries, in order of their tiles, with none twice.
pub fn split(bytes: [u8]) -> List<Entry>? {
  claim (result is not none) == (is_whole(bytes) and is_in_order(listed(bytes)))
  claim if result is some(found) { are_same(found, listed(bytes)) }

  var entries = List<Entry>(), at = 0
  spec var done: List<Listed> = []
  while at < bytes.size {
    // The entries that have been found, and those that are left, make the whole list.
    invariant 0 <= at <= bytes.size and is_whole(bytes) == is_whole(bytes[at..])
    invariant listed(bytes) == done + listed(bytes[at..])
    invariant are_same(entries, done) and is_in_order(done)

    index = try Size.of(try bytes.le64(at))
    end = at + prefix_size + Int(try bytes.le16(at + 8))
    if entries.last() is some(last) and last.index >= index { return none }
    entries.push(Entry { index, cells: try bytes.slice(at + prefix_size, end) })
    spec done = done + [Listed { index, cells: bytes[at + prefix_size..end] }]
    at = end
  }

  entries
}
