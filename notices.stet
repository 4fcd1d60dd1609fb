// The notices of a change of priority that a policy has been given.
//
// A notice has to outlast a pick or a withdrawal, since a wrapping policy may put the ticket back,
// and nothing says when another tier is done with a ticket. But a task slot has one good ticket at
// most, so keeping the newest ticket's notice for each slot is enough, and bounds the memory.

import ./scheduling { Span, Ticket }

const page_size = 1024

type Notice { number: Int, at: Span }

pub type Notices {
  // These are indexed by slot, and are in pages so that the first notice doesn't cause a pause.
  pages: List<List<Notice?>> = [],

  // No ticket with a higher number has had a notice, which spares most of them a fetch from memory.
  last_number: Int = 0,
}

pub fn Notices.new() -> Notices { Notices {} }

pub fn Notices.add(edit self, ticket: Ticket, at: Span) {
  (page, offset) = position(ticket)
  if page >= @pages.size { @pages.grow_to(page + 1, []) }
  if offset >= @pages[page].size { @pages[page].grow_to(offset + 1, none) }
  if @pages[page][offset] is some(kept) and kept.number > ticket.number { return }
  @pages[page][offset] = Notice { number: ticket.number, at }
  @last_number = max(@last_number, ticket.number)
}

// Returns the time of this ticket's notice, if it has had one.
pub inline fn Notices.time_of(self, ticket: Ticket) -> Span? {
  if ticket.number > @last_number { return none }
  (page, offset) = position(ticket)
  notices = try @pages.get(page)
  if offset >= notices.size { return none }
  notice = try notices[offset]
  if notice.number == ticket.number { notice.at } else { none }
}

inline fn position(ticket: Ticket) -> (Size, Size) {
  (Int(ticket.task.slot) / page_size, Int(ticket.task.slot) % page_size)
}
