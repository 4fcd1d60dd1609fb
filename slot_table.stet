// A table by task slot, for values that few tasks have. It's in pages, so that setting the first
// value doesn't cause a pause, however high its slot is.

pub const page_size = 1024

pub type SlotTable<T: Plain> { pub readonly pages: List<List<T>> = [] }

pub fn SlotTable.new() -> SlotTable<T> { SlotTable {} }

// What a slot holds. Claims use this and not `at`, so that they check `at` too.
pub spec fn SlotTable.value_of(self, slot: u32) -> T? {
  (try @pages.get(slot / page_size)).get(slot % page_size)
}

// Whether a slot holds anything, even a blank.
pub inline fn SlotTable.has(self, slot: u32) -> Bool {
  (page, offset) = position(slot)
  page < @pages.size and offset < @pages[page].size
}

pub inline fn SlotTable.at(self, slot: u32) -> T {
  (page, offset) = position(slot)
  @pages[page][offset]
}

// `blank` fills any gap that this leaves in the slot's page.
pub fn SlotTable.set(edit self, slot: u32, value: T, blank: T) {
  (page, offset) = position(slot)
  if page >= @pages.size { @pages.grow_to(page + 1, []) }
  if offset >= @pages[page].size { @pages[page].grow_to(offset + 1, blank) }
  @pages[page][offset] = value
}

inline fn position(slot: u32) -> (Size, Size) { (Int(slot) / page_size, Int(slot) % page_size) }
