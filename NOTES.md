# Notes

## Open questions
- **Does the outgoing policy take part in a handover?** We assume not, since it may be the broken
  one. Its tasks pass to the built-in policy at once, and from there to the new policy in batches.
- **Does an invalid choice remove a policy?** We assume not. The choice is refused and reported, and
  only starvation causes a fallback.
- **What if a task starves because the machine is overloaded?** The kernel can't tell that from a
  bad policy, so it falls back all the same. A policy that's installed over such a backlog lasts one
  tick, unless it clears it.

## Rules that must always hold
1. No task is lost or run twice: every runnable task belongs to exactly one policy or one core, at
   every point of a handover.
2. A policy's invalid choice is never carried out.
3. When a task waits past the limit, the built-in policy takes over and the report names that task.
   Swapping policies never restarts a task's wait.
4. A policy is never thrown out while every task is within the limit.
5. Tasks keep running during a swap: it stops no running task, and no core idles while a task is
   still to be handed over.
6. Pauses stay short: no call hands over more than one batch, however many tasks are waiting.
