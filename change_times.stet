// For each ticket that came from a change of priority, the time of that change. Strict priority
// queues such a ticket by that time, in place of `task.since`.

import sorted { SortedMap }
import ./scheduling { Span, Ticket }
import ./slot_table { SlotTable }

type Notice { number: Int, at: Span }

pub type ChangeTimes {
  // Each slot's newest notice. It outlasts a pick or a withdrawal, since a wrapping policy may put
  // the ticket back, and nothing says when another tier is done with a ticket. A slot has one good
  // ticket at most, so one notice for each is enough, and bounds the memory.
  for_enqueue: SlotTable<Notice?> = SlotTable(),

  // No ticket with a higher number has had a notice, which spares most of them a fetch from memory.
  last_noticed: Int = 0,

  // By ticket number, the time that each was queued with, for as long as it's queued. A withdrawal
  // needs that to find the ticket, and by then its slot may have another notice.
  pub readonly for_withdrawal: SortedMap<Int, Span> = SortedMap(),
}

pub fn ChangeTimes.new() -> ChangeTimes { ChangeTimes {} }

// This doesn't move a ticket that's queued already.
pub fn ChangeTimes.add_notice(edit self, ticket: Ticket, at: Span) {
  slot = ticket.task.slot
  if @newest_notice(slot) is some(kept) and kept.number > ticket.number { return }
  @for_enqueue.set(slot, Notice { number: ticket.number, at }, blank: none)
  @last_noticed = max(@last_noticed, ticket.number)
}

// Returns the time to queue a ticket with, if it has had a notice.
pub inline fn ChangeTimes.enter_queue(edit self, ticket: Ticket) -> Span? {
  at = try @time_of_notice(ticket)
  _ = @for_withdrawal.put(ticket.number, at)
  at
}

// Returns what `enter_queue` did. The ticket's notice is kept, in case it's put back.
pub inline fn ChangeTimes.leave_queue(edit self, ticket: Ticket) -> Span? {
  if @for_withdrawal.is_empty() { none } else { @for_withdrawal.remove(ticket.number) }
}

inline fn ChangeTimes.time_of_notice(self, ticket: Ticket) -> Span? {
  if ticket.number > @last_noticed { return none }
  notice = try @newest_notice(ticket.task.slot)
  if notice.number == ticket.number { notice.at } else { none }
}

inline fn ChangeTimes.newest_notice(self, slot: u32) -> Notice? {
  if @for_enqueue.has(slot) { @for_enqueue.at(slot) } else { none }
}
