// Words that several modules' claims use about lists.

// One of the equal pieces that some bytes are cut into.
pub spec fn piece(bytes: [u8], number: Int, size: Int) -> [u8] {
  start = number * size
  if 0 <= start <= start + size <= bytes.size { bytes[start..start + size] } else { [] }
}

// A list with one value in a range of its items.
pub spec fn with_range<T: Exact>(items: [T], first: Int, count: Int, value: T) -> [T] {
  require 0 <= first, 0 <= count, first + count <= items.size
  decreases count

  claim result.size == items.size
  claim every at, item in result {
    identical(item, if first <= at < first + count { value } else { items[at] })
  }

  if count == 0 { return items }
  with_range(items, first, count - 1, value).with_item_at(first + count - 1, value)
}
