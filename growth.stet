// Grows a list without a long pause.
//
// A full list is copied to a larger allocation, until it's so large that the runtime remaps its
// pages instead. Its last few copies would be the kernel's longest pauses, so it skips those sizes.
// The room that it doesn't use is never touched, and only costs address space.

const largest_copy_bytes = 8 * 1024
const remapped_bytes = 320 * 1024

pub inline fn push_smoothly<T: Plain>(edit list: List<T>, item: T, item_bytes: Int) {
  if list.size == largest_copy_bytes / item_bytes { list.reserve(remapped_bytes / item_bytes) }
  list.push(item)
}
