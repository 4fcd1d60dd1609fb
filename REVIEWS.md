# Reviews

## 2027-01-07, at 321c23b
Three bugs, all in policies that wrap `StrictPriority`. Each runs tasks in the wrong order, with no refusal or other sign. I found none in the kernel, or in either supplied policy by itself.

### What I tried
All of it was from a program outside the package.
- Each supplied policy against its plain form, on 1,500 random runs each, with bursts of up to 300 calls, many ties, extreme priorities, ticks from none to hours, swaps and fallbacks. They agreed, no core idled while a task waited, and nothing was refused.
- Three changes for each of 100,000 and 1,000,000 tasks, on 1, 64 and 70,000 cores, with 2 and with 1,000,000 priorities. The slowest change took under 5 ms.
- A change and the cards at the end of the clock, the README's first example with its cards, and the gaps that README.md and NOTES.md name.
- Policies that wrap `StrictPriority`, including one that I also ran on the code from before `set_priority`.

### Bugs
Each has 1 core, ticks and time slices of 1 ms, and a limit of 1 s.

**1. A promoted export pushes in front of payments, when strict priority is one tier of a policy.**
- Input: a policy holds a `StrictPriority` and a `RoundRobin`. It passes `enqueue` and `withdraw` to the first if `task.priority <= 0`, and otherwise to the second. It passes `start` and `priority_changed` to both, and picks from the first unless that's idle. Run the ticket's case 2: spawn priorities 9, 0 and 0, tick twice, change task 1 to 0, spawn task 4 at 0, and tick four times.
- Right answer: tasks 2, 1, 4, 3. The ticket says that a promoted export mustn't push in front of payments, and README.md only asks a wrapping policy to pass `priority_changed` on, as this one does.
- It ran 1, 2, 4, 3.

**2. It does the same when a policy puts a ticket back, but only if some other task has blocked.**
- Input: a policy passes every call, including `priority_changed`, to one `StrictPriority`. When it can't use the tickets that it picks from it, it enqueues them again, each with the `Task` that came with it. Spawn priorities 9, 0, 0 and 9, tick twice, change task 1 to 0, and block task 4. Tick once, with the policy picking all the tickets, putting them back and idling. Then tick three times as usual.
- Right answer: tasks 2, 1, 3, since task 2 was queued at priority 0 before the change. That's what it runs if task 4, which has nothing to do with it, isn't blocked.
- It ran 1, 2, 3.

**3. An unedited policy's answers have changed, in a program that never calls `set_priority`.**
- Input: a policy runs the task with the least CPU time, in two levels. It passes calls to one `StrictPriority`, and in `enqueue` and `withdraw` it shows `Task { ..task, priority: Int(task.cpu_time >= 2ms), since: max(task.cpu_time, 0s) }`. Spawn task 1 and tick 10 times. Spawn task 2, block it, wake it, and tick 14 times.
- Right answer: task 2 ten times, and then 1, 2, 1, 2, which is what the same program runs at c4d444e. The ticket says that existing policies work unedited, and that every answer is as before for those who don't use the call.
- It ran 2, 2, 1, 2, 1, 2, 1, 2, 1, 2, 1, 2, 1, 2.

### For the owner to decide
README.md or NOTES.md gives each of these, but they could hurt. They have the same settings unless they say otherwise.
1. **Should promoting a task delay it under round robin,** which is meant to ignore priorities? Spawn an export and then 99,999 other tasks at one instant, with a limit of 1,000 s. The export runs in the first tick. If it's promoted first, it runs in the 100,000th.
2. **May a promoted export get ahead of payments around a swap?** It did in three ways, with a batch of 1, an export of priority 9 and then three payments of priority 0.
   - Under strict priority, tick five times and promote the export. Tasks 4, 2, 1, 3 run. If strict priority is installed again after the change, 1, 4, 2, 3 do.
   - After those five ticks, install a policy that wraps strict priority and doesn't pass `priority_changed` on. Hand over one batch, and promote the export. Tasks 1, 4, 2, 3 run.
   - Spawn all four under the built-in policy, install strict priority, hand over one batch, and promote the export. Tasks 1, 2, 3, 4 run.
3. **Should a promoted task wait for its batch?** With 100,000 tasks of priority 9 to hand over in default batches, the last was changed to 0, and didn't run until the 391st tick.
4. **Should a kernel accept another's task id?** Given the first kernel's task 1, `set_priority` on a second kernel changed that one's task 1, and didn't fail.
5. **Should a swap throw out a policy that runs tasks in the order that it's given them?** With 100,000 tasks, 64 cores and a limit of 1.7 s, one lasted 5 s without a fallback. Installed again, it was thrown out in 0.7 s.
