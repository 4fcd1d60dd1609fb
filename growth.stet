// Grows a list without a long pause.
//
// A full list is copied to a larger allocation, until it's so large that the runtime remaps its
// pages instead. Its last few copies would be the kernel's longest pauses, so it skips those sizes.
// The room that it doesn't use is never touched, and only costs address space.

import type_parts { Array }

const largest_copy_bytes = 8 * 1024
const remapped_bytes = 320 * 1024

// A package can't ask for a type's size, so each type says its own, and a test checks it.
pub trait Measured { const byte_size: Int }

u32 is Measured { byte_size = 4 }
Int is Measured { byte_size = 8 }
Array<T: Measured, n> is Measured { byte_size = T.byte_size * n }

pub inline fn push_smoothly<T: Plain + Measured>(edit list: List<T>, item: T) {
  if list.size == largest_copy_bytes / T.byte_size { list.reserve(remapped_bytes / T.byte_size) }
  list.push(item)
}
