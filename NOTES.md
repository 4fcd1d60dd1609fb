# Notes

## Rules that must always hold
1. No task is lost or run twice: every runnable task belongs to exactly one policy or one core, at
   every point of a handover.
2. A policy's invalid choice is never carried out.
3. A policy is thrown out exactly when a task has waited past the limit. The built-in policy then takes
   over, and the report names that task.
4. A wait is never restarted by a swap, a change of priority or a turn in which no time passes.
5. Tasks keep running during a swap: it stops no running task, and no core idles while a task is
   still to be handed over.
6. Pauses stay short: no call hands over more than one batch, however many tasks are waiting.
7. Under a policy that always picks its longest waiter, from any core's queue, no task starts while
   one that has waited longer is still to be handed over, whatever the options.
8. After each call, the report's last refusal is the latest answer that was refused, with its policy,
   time, core and reason, just as that policy was told. For a choice, that's the core that asked.
9. Everything is counted once, and a finished card never changes. Each wait that ends, each preemption
   and each refusal goes on the card of the term in which it happens. Busy, wasted and spare time add
   up to the term's length times the cores, where that fits in a duration.
10. A card's size, and the work of keeping, finishing or reading it, have a bound that doesn't depend
    on the number of tasks or ticks.
11. After a change of priority, the caller and every policy see that task with its new priority, until
    it's changed again. The change alters no other task's priority, starts and stops no task, and
    causes no refusal for a policy that forgets each ticket that's withdrawn.
12. Changing the built-in time slice changes nothing else, so it never restarts a wait or ends a term.
13. Under strict priority, wrapped or not, a ticket's turn depends only on what it was told of that
    ticket.
14. Neither supplied policy, wrapped or not, answers idle while it holds a ticket.

## Other rules
### Ticks and starvation
- The watch looks at the end of each tick, so starvation is noticed up to one tick late. Of several
  overdue tasks, it names the one that became runnable first.
- Starvation under the built-in policy ends no term, and doesn't change `report.last_fallback`.
- A wait begins when a task is spawned, woken or preempted. Waking a runnable task, blocking a blocked
  one or giving one the priority that it has does nothing.
- A task isn't preempted until it has run for some time, so one that's started in a tick of no
  length keeps its core through the next tick in which time passes.
- A fallback stops no running task. The starved task gets the first core whose task has run for the
  built-in time slice, or that's otherwise free.
- A new built-in slice applies from the next tick, and counts the time that a running task has had.

### Refusals and handovers
- After a refused choice the core is idle for that tick, unless a task is still to be handed over.
- A task that's placed on a core that doesn't exist is queued on the core that it last had.
- A task that becomes runnable during a handover goes straight to the new policy. One that was
  already waiting isn't seen by that policy until its batch comes, whatever its priority.
- Supplying a replaced policy while another is in charge fails.
- A `batch_size` below `core_count` reads back as it was given.

### Scorecards
- The tick that throws a policy out belongs to that policy's term, and a wait from an earlier term is
  inherited even if it began at the same instant as this one.
- Of equal waits, a group's longest is the first to start. An earlier tick comes first even if it had
  no length, and within a tick the lowest core does.
- A preemption counts even if the task starts again in the same tick, after a wait of no length. A
  running task that blocks or exits is neither a preemption nor an abandoned wait.
- A total that's too large for a duration stays at the longest duration. A mean comes from the true
  total even then, and is rounded down to a microsecond.
- An install's id finds just the term that the install began, while its card is kept. No id finds the
  first term, or one that a fallback began.

### Priorities and the supplied policies
- Under strict priority, a ticket that has had a notice of a change takes its turn from the time of
  that notice, however often it's put back. So during a handover it's also behind its equals that are
  handed over later, unless they began to wait at that very moment. The next policy to be installed
  goes by its whole wait.
- A notice that's passed on after its ticket is queued only counts from when the ticket is put back.
- Strict priority keeps one notice for each task slot, which is the newest ticket's, and forgets them
  all when it's started again. An older ticket keeps its turn while it's queued, but if it's put back,
  it goes by the priority and the `since` that it's shown with.
- When round robin steals, it counts only the tickets that it holds, and of equal queues it takes the
  lowest core's.
