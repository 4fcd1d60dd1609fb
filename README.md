# scheduling
A kernel core that swaps scheduling policies while tasks keep running. It owns simulated tasks and cores, and asks a policy that you supply with each call where to queue work and what to run. It checks every answer, and falls back to a built-in policy when a task starves.

Add it with `stet add DIR acme/scheduling`, where DIR is this folder and `acme` is a scope of your choice.

```stet
import acme/scheduling { Kernel, Options }
import acme/scheduling/policies { RoundRobin, StrictPriority }

fn main() {
  var kernel = Kernel(Options { core_count: 1, wait_limit: 50ms })
  var fair = kernel.install(RoundRobin(2ms))
  _ = kernel.spawn(edit fair, priority: 0)
  _ = kernel.spawn(edit fair, priority: 9)
  for _ in 0..100 { kernel.tick(1ms, edit fair) }

  // From here on, supply the new policy. The old one can be dropped.
  var strict = kernel.install(StrictPriority(2ms))
  for _ in 0..100 { kernel.tick(1ms, edit strict) }

  if kernel.report.last_fallback is some(fallback) { Console.print("{fallback}") }
}
```
This prints `at 151ms, task 2 had waited 51ms, so the built-in policy took over from policy 2`.

demo/main.stet is a longer example, with a policy of its own. To run it: `stet build demo/main.stet -o tmp/demo && tmp/demo`.

## Calls
| Call | What it does |
|-|-|
| `install(policy)` | Puts a policy in charge and starts a handover. Supply its result to later calls on the same kernel. |
| `install_built_in()` | The same for the built-in policy, which runs the longest waiter for `time_slice`. |
| `spawn`, `wake`, `block`, `exit` | Say what a task does. The kernel doesn't know what work a task has, so call these between ticks. |
| `tick(length, …)` | Hands over a batch, preempts tasks, fills idle cores, lets `length` pass, and returns the task that's starving, if any. |
| `hand_over(…)` | Hands over one more batch, to finish sooner. `handover_left()` counts what remains. |
| `status(id)`, `task(id)`, `cores` | Say who has a task, how long it has run, and what each core is running. |
| `in_charge`, `report` | Say which policy is in charge, and give the last fallback and the last refused answer. |

## How it works
**Tickets.** A policy implements the trait in policy.stet. It gets a numbered ticket for each task that's queued, and returns one to run that task. The kernel refuses a ticket that's used, withdrawn, made up or from before a swap, one that's for another core unless the policy says `steal`, and a placement on a core that doesn't exist.

**Handover.** A swap makes every ticket stale at once, which leaves the waiting tasks with the built-in policy. Each tick then moves `batch_size` of them to the new policy, longest waiters first. Meanwhile the built-in policy runs the rest on any core that the new one leaves idle.

**Fallback.** When a task has waited longer than `wait_limit`, the tickets go stale in the same way, and the built-in policy keeps the tasks. Go on supplying the same policy, which is ignored, until you install another.

The kernel checks a policy's answers, and doesn't sandbox its code. A policy that panics or never returns does the same to its caller.

## Speed
bench/busy_server.stet runs 100,000 tasks on 64 cores for 600,000 ticks, while they block, wake, exit and spawn, and swaps policies every 2,000 ticks. On one shared machine that takes 2.1 s and 9 MB in all. The longest call takes about 25 µs, apart from the machine's own pauses, which can be far longer.

bench/main.stet keeps 64 cores busy, with batches of 256. These are its times on that machine, including the policy's own work. Dropping an old policy frees its queues, which isn't counted.

| Call | 100,000 waiting | 1,000,000 waiting |
|-|-|-|
| `install` | 1 µs | 1 µs |
| `spawn`, worst | 30 µs | 2 ms |
| `tick` under the built-in policy, median | under 1 µs | under 1 µs |
| `tick` during a handover, median | 6 µs | 9 µs |
| `tick` during a handover, worst | 60 µs | 0.2 ms |
| `tick` that falls back | 2 µs | 3 µs |

A policy with many tasks runs faster if it implements `slot_to_prefetch`, which is optional. `StrictPriority` is fastest with up to 64 different priorities, and keeps any others in a sorted map.

## What's proved
These are proved for calls that return, and with a policy whose answers could be anything (proved.stet).
- No task is on two cores, or on a core and with a policy. A task counts as running on a core exactly when that core is running it, and no task is with a policy while the built-in one is in charge.
- The step that carries out a choice starts the chosen task exactly when its ticket is current and it's queued on that core or stolen. A refused choice changes nothing there, and no choice starts or stops a task that the policy doesn't have. The step that carries out a placement accepts exactly the cores that exist.
- A swap moves the policy's tasks to the built-in policy, leaves all the others where they are, and restarts no task's wait.
- The watch acts exactly when the task at the front of the line has waited past the limit. It then leaves the built-in policy in charge, and names that task.

## What's only tested
- That the line has every waiting task, with the longest waiter at the front. The watch and the handover both rely on it.
- That a handover gives each task to the new policy once and in batches, keeps its waiting time, and leaves no core idle.
- That each tick goes through the steps above, each task's priority and CPU time, the counts and the rest of the report, and the two supplied policies.

The kernel is compared with a plain version on random calls, under a policy that often answers wrongly, and each supplied policy is compared with a plain version too. test/full_size.sh swaps and falls back with 100,000 tasks waiting, and test/busy_server.sh checks the busy server's results against those from before it was tuned. At run time, the kernel also checks that each task it starts is waiting, and that the core is idle.
