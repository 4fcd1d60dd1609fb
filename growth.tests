import bytes
import ./blocks { Links }
import ./wait_line { block_size }

// A list's memory is rounded up, so this takes one that's long enough for that not to show.
pub fn has_stated_size<T: Plain + Measured>(item: T) -> Bool {
  count = 1 << 16
  bytes.memory_size(List.filled(count, item)) is some(total) and total / count == T.byte_size
}

test "each type has the size that it says" {
  expect has_stated_size(u32(0)) and has_stated_size(Size(0))
  expect has_stated_size([u32(0); block_size]) and has_stated_size(Links {})
}
