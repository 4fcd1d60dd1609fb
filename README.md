# scheduling
A kernel core that swaps scheduling policies while tasks keep running. It owns simulated tasks and cores, and asks a policy that you supply with each call where to queue work and what to run. It checks every answer, and falls back to a built-in policy when a task starves. It keeps a scorecard for each policy that you try.

Add it with `stet add DIR acme/scheduling`, where DIR is this folder and `acme` is a scope of your choice.

```stet
import acme/scheduling { Kernel, Options }
import acme/scheduling/policies { RoundRobin, StrictPriority }

fn main() {
  var kernel = Kernel(Options { core_count: 1, wait_limit: 50ms })
  var fair = kernel.install(RoundRobin(2ms))
  _ = kernel.spawn(edit fair, priority: 0)
  _ = kernel.spawn(edit fair, priority: 9)
  for _ in 0..100 { kernel.tick(1ms, edit fair) }

  // From here on, supply the new policy. The old one can be dropped.
  var strict = kernel.install(StrictPriority(2ms))
  for _ in 0..100 { kernel.tick(1ms, edit strict) }

  if kernel.report.last_fallback is some(fallback) { Console.print("{fallback}") }
}
```
This prints `at 151ms, task 2 had waited 51ms, so the built-in policy took over from policy 2`.

demo/main.stet is a longer example, with a policy of its own, and ends by printing its cards. To run it: `stet build demo/main.stet -o tmp/demo && tmp/demo`.

## Calls
| Call | What it does |
|-|-|
| `install(policy)` | Puts a policy in charge and starts a handover. Supply its result to later calls on the same kernel. |
| `install_built_in()` | The same for the built-in policy, which runs the longest waiter for `time_slice`. Installing its result's `policy` again does this too. |
| `spawn`, `wake`, `block`, `exit` | Say what a task does. The kernel doesn't know what work a task has, so call these between ticks. |
| `set_priority(id, …, priority)` | Gives a task a new priority, as described below. |
| `set_time_slice(slice)` | Changes the built-in policy's time slice, as described below. |
| `tick(length, …)` | Hands over a batch, preempts tasks, fills idle cores, lets `length` pass, and returns the task that's starving, if any. |
| `hand_over(…)` | Hands over one more batch, to finish sooner. `handover_left()` counts what remains. |
| `status(id)`, `task(id)`, `cores` | Say who has a task, how long it has run, and what each core is running. |
| `in_charge`, `report` | Say which policy is in charge, and give the last fallback and the last refused answer. |
| `cards()`, `card_for(id)`, `current_card()` | Give the scorecards that are kept, oldest first, or the one for an install's id, or the one that hasn't ended. |

## Changing a priority
```stet
  export_job = kernel.spawn(edit strict, priority: 9)

  // Later, as the bank's cut-off nears:
  kernel.set_priority(export_job, edit strict, 0)
```
The priority can be any Int. The call fails for the same reasons as `wake`, and does nothing if the task has that priority already.

- **If the policy in charge has the task,** its ticket is withdrawn, showing the old priority, and the policy is given the next ticket, showing the new one. The task stays queued on its core, and isn't placed again.
- **Any other task stays where it is,** whether it's running, blocked or with the built-in policy. A policy sees the new priority when it's next shown the task.
- **A wait goes on.** A change doesn't alter `task.since`, so it can't put off a fallback.
- **`StrictPriority` treats a queued task as a newcomer,** whether it's made more urgent or less. It goes behind the tasks that are queued at its new priority, and ahead of any that become runnable there later.
- **`RoundRobin` and the built-in policy ignore priorities.** But round robin breaks ties by ticket, so the task goes behind any on its core that began to wait at the same instant.

Your own policy needs no change, so long as it forgets each ticket that's withdrawn. To learn the time of a change, implement `priority_changed`, which is optional.

## Wrapping a supplied policy
Your policy can hold supplied ones, such as one for each tier. It can give them just some of the tickets, show them its own priorities and times, and pick tickets and put them back.

**Pass `priority_changed` on to `StrictPriority`,** before the ticket's `enqueue`, as the kernel does. Without that notice, a changed task goes by its whole wait, so a promoted export runs ahead of payments that have waited less.
- A ticket that has had a notice is a newcomer's. Its turn is the time of that notice, however often it's put back. Any other ticket goes by the priority and the `since` that it's shown with.
- You can give every notice to every tier. One for another tier's ticket affects no other ticket, and strict priority keeps at most one notice for each task slot, so they don't pile up.

**Neither supplied policy answers `idle` while it holds a ticket,** so you can ask your tiers in order. If the asking core's queue is empty, `RoundRobin` steals from the longest of its own queues, counting only the tickets that it holds. Of equal queues, it takes the lowest core's.

## Recovering from a fallback
**Choose a built-in slice that fits the limit.** Under the built-in policy, a task waits while each of the others has a turn, so the longest wait settles at

    (runnable tasks ÷ cores, rounded up, − 1) × slice

Count the slice in whole ticks, rounded up, and as at least one. Use the most tasks that can be runnable at once, and keep the result within `wait_limit`. With 100,000 tasks, 64 cores and ticks of 1 ms, a slice of 1 ms gives 1.562 s, and the default of 4 ms gives 6.248 s. So with a limit of 2 s, the default never brings the waits down. If even one tick is too long, you need shorter ticks or fewer runnable tasks.

After a fallback:
1. If the slice doesn't fit, change it, as in `kernel.set_time_slice(1ms)`.
2. Go on ticking for the longest wait that you worked out. By then, each task that was waiting has had a turn, and `tick` has stopped returning a starving task.
3. Install the good policy again. It gets no grace period, so it can be thrown out if you do that sooner. `RoundRobin` needs some slack in the limit, as "How it works" explains.

`set_time_slice` takes any slice that `Options` does, and no policy. You can call it whichever policy is in charge, so also before a trial. The new slice applies from the next tick, and the time that a running task has already had counts toward it. It reads back in `options`, and lasts through installs and fallbacks. An installed policy's own slice isn't affected.

## Comparing two policies
A *term* is one stretch in charge. Each install and each fallback begins one, and each term has a card. To compare the two policies above, add this to the end of `main`:
```stet
  for id in [fair.id, strict.id] {
    if kernel.card_for(id) is some(card) { Console.print("{card}") }
  }
```
```text
Term 2: policy 1, from 0s to 100ms
  core time: 100ms busy, 0s wasted, 0s spare
  preemptions: 49, refusals: 0
  inherited: no waits
  urgent: 25 waits, mean 1.92ms, median 2ms, 99th percentile 2ms, longest 2ms (task 1)
  ordinary: 25 waits, mean 2ms, median 2ms, 99th percentile 2ms, longest 2ms (task 2)
  abandoned: 0, still waiting: 1, longest 2ms (task 1)
Term 3: policy 2, from 100ms to 151ms, when task 2 starved
  core time: 51ms busy, 0s wasted, 0s spare
  preemptions: 26, refusals: 0
  inherited: 1 wait, mean 2ms, median 2ms, 99th percentile 2ms, longest 2ms (task 1)
  urgent: 25 waits, mean 0s, median 0s, 99th percentile 0s, longest 0s (task 1)
  ordinary: no waits
  abandoned: 0, still waiting: 1, longest 51ms (task 2)
```
Strict priority cut the urgent task's waits from 2 ms to nothing, but never ran the other. A wait only joins a group when its task starts, so look at who's still waiting too.

- **Core time** is *busy* with a task, *wasted* if the core idles while there's a waiting task for it, and otherwise *spare*.
- **A wait** is *inherited* if it began in an earlier term. Otherwise it's *urgent* if the priority number that its task has when it starts is at most the option `urgent_priority`, 0 by default, and else *ordinary*. It's *abandoned* if the task blocks or exits first.
- **In code,** each figure is a field of `Scorecard`, in scorecards.stet. Each group has `count`, `longest`, `total()`, `mean()` and `percentile(thousandths)`, as in `card.urgent.percentile(990)`. A percentile can be up to an eighth too high, so don't choose a policy on a smaller difference.
- **The history** has the latest 16 finished cards, or as many as the option `kept_cards` says. After that, `card_for` gives none.

## How it works
**Tickets.** A policy implements the trait in policy.stet. It gets a numbered ticket for each task that's queued, and returns one to run that task. The kernel refuses a ticket that's used, withdrawn, made up or from before a swap, one that's for another core unless the policy says `steal`, and a placement on a core that doesn't exist.

**Handover.** A swap makes every ticket stale at once, which leaves the waiting tasks with the built-in policy. Each tick then moves a batch of them to the new policy, longest waiters first. A batch is `batch_size` tasks or one for each core, whichever is more. Meanwhile the built-in policy runs the rest on any core that the new one leaves idle.

**In your own policy, order tasks by when they began to wait,** which is `task.since`, as the supplied policies do. A handover gives you old tasks after newer ones, so a policy that runs them in the order that it was given them, as the demo's does, makes waits longer and may be thrown out. With 100,000 tasks, 64 cores and 1 ms slices, a swap took such a policy's longest wait from 1,562 ms to 1,952 ms with the default batch, and to 3,123 ms with a batch of 64.

A swap to `RoundRobin` can also make waits longer, since each core runs its own queue ahead of another's longer waiters, so leave some slack in the limit. The longest went from 3 ms to 5 ms with 2,000 tasks on 512 cores, and from 24 ms to 29 ms with 100,000 on 4,096.

**Fallback.** When a task has waited longer than `wait_limit`, the tickets go stale in the same way, and the built-in policy keeps the tasks. Go on supplying the same policy, which is ignored, until you install another. Overload causes a fallback too, and a new policy gets no grace period, so bring the waits back under the limit before you try one, as "Recovering from a fallback" describes.

The kernel checks a policy's answers, and doesn't sandbox its code. A policy that panics or never returns does the same to its caller.

**More than one kernel.** It's your job to keep each kernel's task ids and installed policies apart from another's, or a copy's. Every kernel numbers them in the same way, so it accepts another's whenever the numbers match. A mixed-up id can wake, block or end the wrong task. A mixed-up policy is given tickets that the one in charge never sees, so their tasks can starve and a good policy be thrown out.

## Speed
bench/busy_server.stet runs 100,000 tasks on 64 cores for 600,000 ticks, while they block, wake, exit and spawn, and swaps policies every 2,000 ticks. On one shared machine that takes 2.3 s and 9 MB in all. The longest call takes about 25 µs, apart from the machine's own pauses, which can be far longer.

Keeping scorecards adds about 11% to that time (8% to 15%, over 23 runs with them and without), which is about 6 ns for each task that starts, and 0.1 MB. A card holds at most 12 KB of figures. Listing or searching the history takes time in step with the cards that are kept. With 100,000 of them, `cards()` takes 0.3 s, `card_for` 35 ms, and the rare install that grows the history 3 ms.

bench/main.stet keeps 64 cores busy, with batches of 256. These are its times on that machine, including the policy's own work. Dropping an old policy frees its queues, which isn't counted.

| Call | 100,000 waiting | 1,000,000 waiting |
|-|-|-|
| `install` | 5 µs | 4 µs |
| `spawn`, worst | 40 µs | 2 ms |
| `set_priority`, worst | 0.2 ms | 2 ms |
| `tick` under the built-in policy, median | 1 µs | 2 µs |
| `tick` during a handover, median | 10 µs | 16 µs |
| `tick` during a handover, worst | 0.1 ms | 0.3 ms |
| `tick` that falls back | 7 µs | 8 µs |

A policy with many tasks runs faster if it implements `slot_to_prefetch`, which is optional. `StrictPriority` is fastest with up to 64 different priorities, and keeps any others in a sorted map. Both supplied policies can pause for longer when many tasks leave the middle of one long queue: up to about 0.1 ms with 100,000 in it, and 0.7 ms with 1,000,000.

## What's proved
These rules are about the kernel. They hold for every call that returns, under a policy whose answers could be anything. The claims are on `Kernel` and its calls, in the words of vocabulary.stet, and a few more are in proved.stet and waits_proved.stet. A program that imports the package proves some of them again for its own policies, which takes about half a minute the first time.

**No task is lost or run twice.**
- Every runnable task is on one core, or with the policy in charge, or with the built-in policy. A task counts as running on a core exactly when that core is running it.
- `spawn`, `wake`, `block` and `exit` do as they say, and leave every other task's owner, ticket, queue and wait alone. A tick, a swap and a handover don't change which tasks are runnable.
- The policy in charge is given the ticket of each task that it has, once, and is told if that task blocks or exits. Each install gets a new id, so a replaced policy can't be supplied in its place.
- A call only fails for the reasons that `Error` lists, and then changes nothing in the kernel.

**An invalid choice is never carried out.**
- If a tick starts one of the policy's tasks, the policy chose it for that core in that tick, with its current ticket, and either had it on that core's queue or said `steal`. A core isn't left idle after a valid choice.
- Tasks that are still to be handed over only start in order of waiting time, so a ticket from before a swap can't bring one forward.
- A choice that's carried out changes no other task, and no task is ever queued on a core that doesn't exist.
- After each call, the report counts every refusal that a policy has been told of, and holds the latest, just as it was told. The refusal of a choice names the policy, the time and the core that asked.

**Starvation is always noticed, and nothing else throws a policy out.**
- A tick returns a starving task exactly when some task has waited past the limit, and no task has waited longer than the one that it names. The built-in policy is then in charge. If a policy was thrown out, `report.last_fallback` names that task too.
- Apart from that, only an install changes which policy is in charge, and no call restarts the wait of a task that's still waiting. A task that has started can't be preempted until time has passed, so ticks of no length can't hide its wait.
- While it's in charge, the built-in policy never starts a task ahead of one that has waited longer.

**Tasks keep running during a swap, and move in batches.**
- An install stops no task. While a policy is in charge, a tick only stops a task if that policy says to.
- `handover_left()` counts exactly the tasks that are still to be handed over. A tick or a `hand_over` moves one batch of them, longest waiters first, and they stay with the new policy until they run, block or exit, or it's replaced.
- Whenever the policy is asked to pick during a handover, it has a task that has waited at least as long as any that's still to be handed over, whatever the options. So it never has to start a task ahead of one of those.
- No core is idle for a tick while a task is still to be handed over, or is waiting under the built-in policy.

**A change of priority lasts, and starts or stops no task.**
- A task has the priority that it was spawned with or last given. `set_priority` changes no other task's, and no other call changes any.
- That's the priority that `task(id)` returns, and that a policy is shown in `enqueue` and `should_preempt`. When a change withdraws a ticket, `withdraw` shows the old priority.
- A change starts and stops no task, moves none to another core's queue, restarts no wait, and leaves the report and the cards alone. With the same priority, it changes nothing in the kernel.
- If the policy in charge has the task, and the priority is new, its ticket is withdrawn, and then the policy is given the next one. No other ticket goes stale, and otherwise none is withdrawn or given.

**Changing the built-in time slice changes nothing else.**
- After `set_time_slice`, the options have the new slice, and the rest of the kernel is just as it was: every task, ticket, wait, term and card, the report and the other options.
- No other call changes an option, so the slice lasts through installs and fallbacks.

**Scorecards add up, and a finished one never changes.**
- Each install and each fallback ends one term, and nothing else does. `cards()` lists the latest finished cards, up to `kept_cards`, and no call changes one of those.
- After each call, and when it's finished, the current card's busy, wasted and spare time add up to its term's length times the cores, where that fits in a duration.
- A call adds as many refusals to the current card as to the report.
- A tick's counts balance: the number of waiting tasks goes up by one for each preemption that it counts, and down by one for each wait that it adds to a group. A tick that ends a term is counted on that term's card.
- `block` and `exit` count one abandoned wait if the task was waiting, and count nothing else.
- For any waits that are added to a group, its count and its longest length are right, and it needs at most 465 counters. A percentile is never below the true one, more than an eighth above it, or above the longest. `percentile` only returns none if the group is empty, or its argument isn't from 1 to 1,000.

**Where the proofs stop.**
- They don't limit a call's work or time, or show that it never panics.
- They say nothing about a policy's own queues, even a supplied policy's. So a task's turn there, including after a change of priority, is only tested.
- "Who has a task" means what `status` says, and not what the policy remembers. That the kernel never tells a policy to withdraw a ticket that's still good, which would make it forget a waiting task, is proved for `set_priority` and only tested for the other calls.
- They see what a policy is told and what it answers through five one-line functions in policy.stet, which are only tested.
- They show that the kernel keeps tasks in order of waiting time. Which of two equal waiters comes first is only tested.

## What's only tested
- That the kernel's own work in a call doesn't grow with the number of tasks. test/pauses.sh counts the work of an install, a fallback and each other call that changes the kernel, with 1,024 tasks and with 60,000, and fails if it's any more with the second. The rare call that grows a list is only timed, by the benchmarks.
- That keeping, finishing or reading a card takes no more work after more tasks or ticks. The same script counts it.
- That a tick's work keeps in step with the number of cores, under each supplied policy. The same script counts it.
- Each task's CPU time, each core's `queued`, and the rest of what a policy is shown, including all that `place` and `priority_changed` are given.
- That a tick queues a task where the policy placed it, and that the policy is told of each answer that's refused and no other, with the right reason. The policy, time and core in the refusal of a placement, and the ticket in a `Starvation`.
- When the built-in policy ends a time slice, including a changed one, and that a slice which fits the limit brings the waits back under it. test/recovery.stet does that with 100,000 tasks.
- That an exited task's id never refers to a task again.
- That no task starts ahead of one that's still to be handed over, under `StrictPriority` with equal priorities that aren't changed.
- The rest of a card: its policy, dates and starvation, that it starts empty, how core time is split, the exact count of preemptions, each refusal's reason, each wait's length and group, ties, `total()`, `mean()` and who's still waiting. So are `card_for`, `current_card` and printing.
- The two supplied policies and their queues, including a changed task's turn under any wrapping policy, how many notices are kept, that neither answers `idle` while it holds a ticket, and that round robin evens its queues out.

The kernel and its cards are compared with a plain version on random calls, under a policy that often answers wrongly, and each supplied policy is compared with a plain version too. test/full_size.sh swaps and falls back with 100,000 tasks waiting, and test/busy_server.sh checks the busy server's results against those of the untuned code.

At run time, the kernel also checks that each task it starts is waiting, and that the core is idle. It panics if an index is out of range or a count overflows.
