import ./scheduling { TaskId }
import ./slot_table { page_size }

// Each task has one ticket, and they take the slots in turn.
fn ticket_for(number: Int, slot_count: Size) -> Ticket {
  Ticket { number, task: TaskId { slot: u32(number % slot_count), number } }
}

test "as tasks come and go, only each slot's newest notice is kept" {
  slot_count = 2 * page_size
  var times = ChangeTimes()
  for number in 1..=5 * slot_count {
    times.add_notice(ticket_for(number, slot_count), number * 1ms)
  }

  expect times.for_enqueue.pages.size == 2
  for number in 1..=6 * slot_count {
    is_kept = 4 * slot_count < number <= 5 * slot_count
    expect times.time_of_notice(ticket_for(number, slot_count))
      == if is_kept { number * 1ms } else { none }
  }
}
