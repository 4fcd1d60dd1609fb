# Reviews

## 2027-01-07, at 321c23b
Three bugs, all in policies that wrap `StrictPriority`. Each runs tasks in the wrong order, with no refusal or other sign. I found none in the kernel, or in either supplied policy by itself.

### What I tried
All of it was from a program outside the package.
- Each supplied policy against its plain form, on 1,500 random runs each, with bursts of up to 300 calls, many ties, extreme priorities, ticks from none to hours, swaps and fallbacks. They agreed, no core idled while a task waited, and nothing was refused.
- Three changes for each of 100,000 and 1,000,000 tasks, on 1, 64 and 70,000 cores, with 2 and with 1,000,000 priorities. The slowest change took under 5 ms.
- A change and the cards at the end of the clock, the README's first example with its cards, and the gaps that README.md and NOTES.md name.
- Policies that wrap `StrictPriority`, including one that I also ran on the code from before `set_priority`.

### Bugs
Each has 1 core, ticks and time slices of 1 ms, and a limit of 1 s.

**1. A promoted export pushes in front of payments, when strict priority is one tier of a policy.**
- Input: a policy holds a `StrictPriority` and a `RoundRobin`. It passes `enqueue` and `withdraw` to the first if `task.priority <= 0`, and otherwise to the second. It passes `start` and `priority_changed` to both, and picks from the first unless that's idle. Run the ticket's case 2: spawn priorities 9, 0 and 0, tick twice, change task 1 to 0, spawn task 4 at 0, and tick four times.
- Right answer: tasks 2, 1, 4, 3. The ticket says that a promoted export mustn't push in front of payments, and README.md only asks a wrapping policy to pass `priority_changed` on, as this one does.
- It ran 1, 2, 4, 3.

**2. It does the same when a policy puts a ticket back, but only if some other task has blocked.**
- Input: a policy passes every call, including `priority_changed`, to one `StrictPriority`. When it can't use the tickets that it picks from it, it enqueues them again, each with the `Task` that came with it. Spawn priorities 9, 0, 0 and 9, tick twice, change task 1 to 0, and block task 4. Tick once, with the policy picking all the tickets, putting them back and idling. Then tick three times as usual.
- Right answer: tasks 2, 1, 3, since task 2 was queued at priority 0 before the change. That's what it runs if task 4, which has nothing to do with it, isn't blocked.
- It ran 1, 2, 3.

**3. An unedited policy's answers have changed, in a program that never calls `set_priority`.**
- Input: a policy runs the task with the least CPU time, in two levels. It passes calls to one `StrictPriority`, and in `enqueue` and `withdraw` it shows `Task { ..task, priority: Int(task.cpu_time >= 2ms), since: max(task.cpu_time, 0s) }`. Spawn task 1 and tick 10 times. Spawn task 2, block it, wake it, and tick 14 times.
- Right answer: task 2 ten times, and then 1, 2, 1, 2, which is what the same program runs at c4d444e. The ticket says that existing policies work unedited, and that every answer is as before for those who don't use the call.
- It ran 2, 2, 1, 2, 1, 2, 1, 2, 1, 2, 1, 2, 1, 2.

### For the owner to decide
README.md or NOTES.md gives each of these, but they could hurt. They have the same settings unless they say otherwise.
1. **Should promoting a task delay it under round robin,** which is meant to ignore priorities? Spawn an export and then 99,999 other tasks at one instant, with a limit of 1,000 s. The export runs in the first tick. If it's promoted first, it runs in the 100,000th.
2. **May a promoted export get ahead of payments around a swap?** It did in three ways, with a batch of 1, an export of priority 9 and then three payments of priority 0.
   - Under strict priority, tick five times and promote the export. Tasks 4, 2, 1, 3 run. If strict priority is installed again after the change, 1, 4, 2, 3 do.
   - After those five ticks, install a policy that wraps strict priority and doesn't pass `priority_changed` on. Hand over one batch, and promote the export. Tasks 1, 4, 2, 3 run.
   - Spawn all four under the built-in policy, install strict priority, hand over one batch, and promote the export. Tasks 1, 2, 3, 4 run.
3. **Should a promoted task wait for its batch?** With 100,000 tasks of priority 9 to hand over in default batches, the last was changed to 0, and didn't run until the 391st tick.
4. **Should a kernel accept another's task id?** Given the first kernel's task 1, `set_priority` on a second kernel changed that one's task 1, and didn't fail.
5. **Should a swap throw out a policy that runs tasks in the order that it's given them?** With 100,000 tasks, 64 cores and a limit of 1.7 s, one lasted 5 s without a fallback. Installed again, it was thrown out in 0.7 s.

## 2027-01-07, a second review, at 3e0f81c
I found no new bug. The code hasn't changed since the review above, so its three bugs are still open. There are five more questions for the owner, and the first two matter most.

### What I tried
That review was mostly of `set_priority`, so I looked at the kernel, the cards and round robin on many cores.
- The kernel and its cards against a model that I wrote from NOTES.md, under a policy that gives forged, stale and mixed-up tickets and cores that don't exist. There were 4,000 random runs, on 1 to 70 cores, with extreme options and ticks from none to years. They agreed on all that the policy was shown, each figure of each card and all 1,000 percentiles, through 10,071 fallbacks and about 2 million refusals.
- Both supplied policies against c4d444e, on 3,000 random runs without `set_priority`. The schedules and the cards were the same.
- A program that adds the package and has a lottery policy of its own. It was released in 37 s. I also ran the demo and bench/main.stet, and printed cards for 65,536 cores and 9,000 years.
- Recovery from a fallback, bursts of wakes, each task's share of CPU time, and policies that wrap round robin or the built-in policy.

### For the owner to decide
Nothing rules these out, but they could hurt. Ticks and time slices are 1 ms unless they say otherwise.
1. **Should one bad trial be able to leave a server starving for good?** Take 100,000 tasks that never block, 64 cores, a limit of 2 s, and the default `time_slice` of 4 ms. `RoundRobin(1ms)` keeps every wait within 1.562 s. Try `RoundRobin(1s)`, which is thrown out. The built-in policy's waits then settle at 6.25 s, and every tick of the second minute reported a starving task. Installed again, `RoundRobin(1ms)` lasted one tick. README.md says to let the waits come back under the limit, but they don't, and a kernel's options can't be changed. With a `time_slice` of 1 ms they did come back, and round robin stayed in charge.
2. **Should a burst of wakes throw round robin out, with no swap and no overload?** Spawn a group of tasks, tick once and block them, and repeat until there are enough. Then wake them all, and tick 600 times. README.md and NOTES.md only warn of a swap, and give 5 ms and 29 ms for the last two sizes.

   | Cores | Tasks | Group | Longest wait, strict priority or built-in | Longest wait, round robin | A limit that threw out only round robin |
   |-|-|-|-|-|-|
   | 64 | 256 | 16 | 3 ms | 7 ms | 6 ms |
   | 512 | 2,000 | 32 | 3 ms | 18 ms | 15 ms |
   | 4,096 | 100,000 | 256 | 24 ms | 194 ms | 150 ms |
3. **Should round robin give equal tasks equal time?** With 3 tasks that never block on 2 cores, after a minute they had run for 30 s, 30 s and 60 s. Strict priority and the built-in policy gave each 40 s. Some of 96 tasks on 64 cores also got twice as much as others.
4. **Should round robin work as one tier of a policy?** A policy holds one `RoundRobin` for priorities up to 0 and another for the rest. It passes each task's calls to its tier, and picks from the first unless that's idle. On 2 cores, spawn priorities 9, 0, 9 and 0. The first tick ran tasks 1 and 2, so an export ran while a payment waited. The urgent tier answered `idle` while it held a ticket that it could have stolen.
5. **Should the built-in policy's stand-in be usable inside another policy?** Wrap `install_built_in().policy` in a policy that passes its calls on, as one might to log them, and install that. With 3 tasks, 2 cores and a limit of 1 s, nothing ran until the fallback at 1.001 s.
