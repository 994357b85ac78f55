part of entries

pub spec data Listed { index: Int, cells: List<u8> }

// Where the first entry ends, or 0 if there's no whole one.
spec fn first_end(bytes: [u8]) -> Int {
  claim result == 0 or prefix_size <= result <= bytes.size

  if bytes.size < prefix_size { return 0 }
  end = prefix_size + bytes.load_le16(8)
  if end <= bytes.size { end } else { 0 }
}

// The whole entries that the bytes begin with.
pub spec fn listed(bytes: [u8]) -> List<Listed> {
  decreases bytes.size

  end = first_end(bytes)
  if end == 0 { return [] }
  [Listed { index: bytes.load_le64(0), cells: bytes[prefix_size..end] }] + listed(bytes[end..])
}

// Whether nothing follows those.
pub spec fn is_whole(bytes: [u8]) -> Bool {
  decreases bytes.size

  if first_end(bytes) == 0 { bytes.size == 0 } else { is_whole(bytes[first_end(bytes)..]) }
}

pub spec fn is_in_order(list: [Listed]) -> Bool {
  every j, entry in list {
    0 <= entry.index <= Size.largest() and every i in 0..j { list[i].index < entry.index }
  }
}

pub spec fn are_same(entries: [Entry], list: [Listed]) -> Bool {
  entries.size == list.size and every i, entry in entries {
    entry.index == list[i].index and entry.cells == list[i].cells
  }
}

proof fn joins(first: [u8], second: [u8]) {
  require is_whole(first)
  decreases first.size

  claim is_whole(first + second) == is_whole(second)
  claim listed(first + second) == listed(first) + listed(second)

  end = first_end(first)
  if end > 0 { joins(first[end..], second) }
}

// A list of entries has just one encoding.
pub proof fn same_bytes(bytes: [u8], others: [u8]) {
  require is_whole(bytes), is_whole(others), listed(bytes) == listed(others)
  decreases bytes.size

  claim bytes == others

  end = first_end(bytes)
  if end > 0 { same_bytes(bytes[end..], others[end..]) }
}

// Whether `after` is `before` with one more entry.
pub spec fn is_added(before: [u8], after: [u8], index: Int, cells: [u8]) -> Bool {
  before.is_prefix_of(after)
    and is_whole(after[before.size..])
    and listed(after[before.size..]) == [Listed { index, cells }]
}

// The entries begin at `start`.
pub proof fn adds(before: [u8], after: [u8], start: Int, index: Int, cells: [u8]) {
  require 0 <= start <= before.size,
    is_whole(before[start..]),
    is_added(before, after, index, cells)

  claim is_whole(after[start..])
  claim listed(after[start..]) == listed(before[start..]) + [Listed { index, cells }]

  joins(before[start..], after[before.size..])
}
