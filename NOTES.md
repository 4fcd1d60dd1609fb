# Notes

## Open questions
None.

## Rules that must always hold
1. No task is lost or run twice: every runnable task belongs to exactly one policy or one core, at
   every point of a handover.
2. A policy's invalid choice is never carried out.
3. When a task waits past the limit, the built-in policy takes over and the report names that task.
   Swapping policies never restarts a task's wait, and nor does a change of priority or a turn in
   which no time passes.
4. A policy is never thrown out while every task is within the limit.
5. Tasks keep running during a swap: it stops no running task, and no core idles while a task is
   still to be handed over.
6. Pauses stay short: no call hands over more than one batch, however many tasks are waiting. A
   batch is `batch_size` tasks or one for each core, whichever is more, or all that are left if
   that's fewer.
7. Under a policy that always picks its longest waiter, from any core's queue, no task starts while
   one that has waited longer is still to be handed over, whatever the options.
8. After each call, the report's last refusal is the latest answer that was refused, with its policy,
   time, core and reason, just as that policy was told. For a choice, that's the core that asked.
9. Everything is counted once. Each wait that ends, each preemption and each refusal goes on the card
   of the term in which it happens, and no other. Busy, wasted and spare time add up to the term's
   length times the cores, where that fits in a duration.
10. A finished card never changes.
11. A card's size, and the work of keeping, finishing or reading it, have a bound that doesn't depend
    on the number of tasks or ticks.
12. After a change of priority, the caller and every policy see that task with its new priority, until
    it's changed again. No other task's priority changes.
13. A change of priority starts and stops no task, and causes no refusal for a policy that forgets each
    ticket that's withdrawn.
14. Changing the built-in time slice changes nothing else, so it never restarts a wait or ends a term.
15. Under strict priority, wrapped or not, a ticket's turn depends only on what it was told of that
    ticket.
16. Neither supplied policy, wrapped or not, answers idle while it holds a ticket.

## Other rules
- Time passes only in `tick`, and the watch looks at the end of each, so starvation is noticed up to
  one tick late. A wait of exactly the limit is allowed.
- A wait begins when a task is spawned, woken or preempted. Waking a runnable task or blocking a
  blocked one does nothing.
- A task isn't preempted until it has run for some time, so one that's started in a tick of no
  length keeps its core through the next tick in which time passes.
- If several tasks are overdue, the report names the one that became runnable first.
- `tick` returns an overdue task each time that there is one, even under the built-in policy. Only a
  tick that throws a policy out changes `report.last_fallback`.
- A fallback stops no running task. The starved task gets the first core whose task has run for the
  built-in time slice, or that's otherwise free.
- After a refused choice the core is idle for that tick, unless a task is still to be handed over.
- A task that's placed on a core that doesn't exist is queued on the core that it last had.
- A task that becomes runnable during a handover goes straight to the new policy. One that was
  already waiting isn't seen by that policy until its batch comes, whatever its priority.
- Supplying a replaced policy while another is in charge fails, and changes nothing.
- A `batch_size` below `core_count` isn't refused, and the options read back as they were given.
- The outgoing policy takes no part in a handover. Its tasks pass to the built-in policy at once, and
  from there to the new policy in batches.
- An invalid choice doesn't remove a policy. It's refused and reported, and only starvation causes a
  fallback.
- Overload causes a fallback, and a new policy gets no grace period, since the limit is a promise to
  the tasks. A policy that's installed while tasks are overdue lasts one tick, unless it clears them.
- Keeping each kernel's task ids and installed policies apart from another's is the caller's job.
- A policy that panics or hangs does the same to its caller, with no fallback.
- A swap to round robin may lengthen waits. Each core prefers its own queue, so rule 7 doesn't cover
  it, and a limit with no slack can throw it out.
- Every install and every fallback ends a term and begins the next. The tick that throws a policy out
  belongs to that policy's term, and starvation under the built-in policy ends nothing.
- A wait that began in an earlier term is inherited, even at the same instant. If its task blocks or
  exits it's abandoned instead, and is in no group.
- Of equal waits, a group's longest is the first to start. An earlier tick comes first even if it had
  no length, and within a tick the lowest core does.
- A preemption counts even if the task starts again in the same tick, after a wait of no length. A
  running task that blocks or exits is neither a preemption nor an abandoned wait.
- A percentile is never below the true one, more than an eighth above it, or above the longest wait.
- A total that's too large for a duration stays at the longest duration. A mean comes from the true
  total even then, and is rounded down to a microsecond.
- An install's id finds just the term that the install began. No id finds the first term, or one that
  a fallback began.
- A wait goes on through a change of priority, so it isn't abandoned, and an inherited one stays
  inherited. Any other is urgent or ordinary by the priority that its task has when it starts.
- Under strict priority, a queued task whose priority is changed gets the turn of a task spawned at
  that moment. So during a handover it's also behind its equals that are handed over later, unless
  they began to wait at that very moment. The next policy to be installed goes by its whole wait.
- Under round robin, a queued task whose priority is changed keeps its place by waiting time. Its new
  ticket puts it behind any on its core that began to wait at the same instant.
- Strict priority settles a ticket's turn when it's queued. So a notice that's passed on after its
  ticket, out of the kernel's order, only counts from when the ticket is put back.
- Strict priority forgets a notice when it's started again, or has one for a newer ticket in the same
  task slot. The old ticket is stale by then, and if it's put back anyway, it goes by what it's shown
  with.
