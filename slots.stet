// How tasks are stored. A busy kernel spends most of its time fetching tasks from memory, so a slot
// is kept to 40 bytes.

part of scheduling

// Each state below `running` is that of a waiting task, and gives its offset in its block of the
// wait line. A variant would take a second byte, and so make a slot 48.
type State = u8 where it <= block_size + 2

const running: State = block_size
const blocked: State = block_size + 1
const exited: State = block_size + 2

// A slot has one of these in place of a value that doesn't fit, which is then in a list beside it.
const wide_core: u16 = 0xffff
const wide_priority: i8 = -128

type Slot {
  number: Int,

  // The number of its latest ticket, which only counts while it waits, and may have gone stale.
  ticket: Int = no_ticket,
  since: Span,

  // This leaves out the time since it last started, if it's still running.
  cpu_micros: Int = 0,
  block: u32 = 0,
  core: u16 = 0,
  priority: i8 = 0,
  state: State = blocked,
}

Slot is Measured { byte_size = 40 }

inline fn Slot.is_waiting(self) -> Bool { @state < running }

type Slots {
  all: List<Slot> = [],

  // These are indexed by slot, and stay empty unless they're needed. The cores grow along with the
  // slots, so that the first wide one doesn't cause a pause.
  wide_cores: List<Size> = [],
  wide_priorities: SlotTable<Int> = SlotTable(),
}
  claim every index, slot in @all {
    if slot.core == wide_core { index < @wide_cores.size }
  }

inline fn Slots.id(self, slot: u32) -> TaskId { TaskId { slot, number: @all[slot].number } }

// Where a waiting task is in the line.
inline fn Slots.place(self, slot: u32) -> Place {
  Place { block: @all[slot].block, offset: @all[slot].state }
}

// A waiting task's wait so far.
inline fn Slots.wait(self, slot: u32, now: Span) -> Wait {
  Wait { task: @id(slot), length: now - @all[slot].since }
}

inline fn Slots.core(self, slot: u32) -> Size {
  core = @all[slot].core
  if core == wide_core { @wide_cores[slot] } else { core }
}

inline fn Slots.set_core(edit self, slot: u32, core: Size) {
  claim @core(slot) == core
  claim every other in 0..@all.size {
    if other != slot and other <= max_slots { @core(u32(other)) == (old self).core(u32(other)) }
  }

  if core < wide_core {
    @all[slot].core = u16(core)
  } else {
    @all[slot].core = wide_core
    @wide_cores[slot] = core
  }
}

inline fn Slots.priority(self, slot: u32) -> Int {
  priority = @all[slot].priority
  if priority != wide_priority { return priority }
  @wide_priorities.at(slot)
}

inline fn Slots.set_priority(edit self, slot: u32, priority: Int) {
  narrow = i8.of(priority) else wide_priority
  @all[slot].priority = narrow
  if narrow == wide_priority { @wide_priorities.set(slot, priority, blank: 0) }
}

// Returns a task that isn't running, or a running one as it was when it started.
inline fn Slots.task(self, slot: u32) -> Task {
  Task {
    id: @id(slot),
    priority: @priority(slot),
    core: @core(slot),
    since: @all[slot].since,
    cpu_time: @all[slot].cpu_micros * 1us,
  }
}
