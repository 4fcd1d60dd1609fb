# scheduling
This package lets you try scheduling policies on simulated tasks and cores, and swap them while the tasks keep running. Its kernel asks your policy where to queue work and what to run, checks every answer, and falls back to a built-in policy when a task starves.

Add it to your project with `stet add DIR acme/scheduling`, where DIR is this folder. Then save this example as src/main.stet, and run `stet run src/main.stet`. It swaps a fair policy for one that starves a task.

```stet
import acme/scheduling { Kernel, Options }
import acme/scheduling/policies { RoundRobin, StrictPriority }

fn main() {
  var kernel = Kernel(Options { core_count: 1, wait_limit: 50ms })
  var fair = kernel.install(RoundRobin(2ms))
  _ = kernel.spawn(edit fair, priority: 0)
  _ = kernel.spawn(edit fair, priority: 9)
  for _ in 0..100 { kernel.tick(1ms, edit fair) }

  // From here on, supply the new policy. The old one can be dropped.
  var strict = kernel.install(StrictPriority(2ms))
  for _ in 0..100 { kernel.tick(1ms, edit strict) }

  if kernel.report.last_fallback is some(fallback) { Console.print("{fallback}") }
  if kernel.card_for(strict.id) is some(card) { Console.print("{card}") }
}
```
```text
at 151ms, task 2 had waited 51ms, so the built-in policy took over from policy 2
Term 3: policy 2, from 100ms to 151ms, when task 2 starved
  core time: 51ms busy, 0s wasted, 0s spare
  preemptions: 26, refusals: 0
  inherited: 1 wait, mean 2ms, median 2ms, 99th percentile 2ms, longest 2ms (task 1)
  urgent: 25 waits, mean 0s, median 0s, 99th percentile 0s, longest 0s (task 1)
  ordinary: no waits
  abandoned: 0, still waiting: 1, longest 51ms (task 2)
```
For a longer example, run `stet run demo/main.stet` in this folder. Read the [warnings](#warnings) before a real trial.

## How it works
A **ticket** is the numbered right to start one waiting task, once. A policy gets one for each task that's queued, and returns it to run that task. The kernel refuses a ticket that's stale, made up or for the wrong core.

A **handover** follows each install. All tickets go stale, and each tick gives the new policy a batch of the waiting tasks, longest waiters first. Meanwhile, the built-in policy runs the rest on any core that's left idle.

A **fallback** puts the built-in policy in charge when a task has waited past the limit. Go on supplying the same policy, which is ignored, until you install another.

A **term** is one policy's stretch in charge. Each install and each fallback begins one, and each term has a scorecard.

The built-in policy runs the longest waiter. The package supplies two more, which each take their own time slice.
- `RoundRobin` gives each core a queue, and ignores priorities. A core with an empty queue steals from the longest one.
- `StrictPriority` runs the task with the lowest priority number, and equals take turns. A queued task whose priority is changed, either way, goes behind its new equals.

## Options
| Option | Default | Meaning |
|-|-|-|
| `core_count` | required | The kernel has this many cores. |
| `wait_limit` | required | A task that waits longer than this causes a fallback. |
| `time_slice` | 4 ms | The built-in policy lets a task run for this long. |
| `batch_size` | 256 | A batch has this many tasks, or one for each core if that's more. |
| `urgent_priority` | 0 | A card counts priority numbers up to this one as urgent. |
| `kept_cards` | 16 | The kernel keeps this many of the latest finished cards. |

## Calls
- `install` puts a policy in charge, and returns what to supply to later calls. `install_built_in` does that for the built-in policy.
- `spawn`, `wake`, `block` and `exit` say what a task does. The kernel doesn't know what work a task has, so call them between ticks.
- `tick` hands over a batch, preempts tasks, fills idle cores, lets time pass, and returns any starving task.
- `hand_over` moves one more batch, and `handover_left` counts the tasks that remain.
- `set_priority` gives a task any Int as its priority, and `set_time_slice` changes the built-in policy's slice.
- `status`, `task`, `cores`, `in_charge` and `report` show the kernel's state, with the last fallback and the last refused answer.
- `cards`, `card_for` and `current_card` return scorecards.

`stet doc scheduling.stet -v` has the details.

## Reading a scorecard
Core time is *busy* with a task, *wasted* if the core idles while there's a waiting task for it, and otherwise *spare*. A wait is *abandoned* if its task blocks or exits before it starts. Any other is *inherited* if it began in an earlier term, or else *urgent* or *ordinary* by the priority that its task starts with. In code, the figures are fields and methods, as in `card.urgent.percentile(990)` for the 99th percentile.

## Writing your own policy
Implement the trait `Policy`, which policy.stet describes along with its optional methods. This policy runs the longest waiter for 2 ms.

```stet
import sorted { SortedMap }
import acme/scheduling { Choice, Core, Kernel, Options, Policy, Task, Ticket }

type LongestWaiter { queue: SortedMap<(Duration, Int), Ticket> = SortedMap() }

LongestWaiter is Policy {
  // An install calls this, and any tickets from an earlier term are stale.
  fn start(edit self, _core_count: Size) { @queue = SortedMap() }

  // One queue serves all the cores, so any core will do.
  fn place(edit self, task: Task, _cores: [Core]) -> Int { task.core }

  fn enqueue(edit self, ticket: Ticket, task: Task) {
    _ = @queue.put((task.since, ticket.number), ticket)
  }

  // The task has blocked, exited or changed its priority. It's shown as it was when it was queued.
  fn withdraw(edit self, ticket: Ticket, task: Task) {
    _ = @queue.remove((task.since, ticket.number))
  }

  // `steal` starts a task from any core's queue, and `run` only one from this core's.
  fn pick(edit self, _core: Size, _cores: [Core]) -> Choice {
    if @queue.pop_first() is some(entry) { :steal(entry.value) } else { :idle }
  }

  fn should_preempt(edit self, _task: Task, ran: Duration) -> Bool { ran >= 2ms }
}

fn main() {
  var kernel = Kernel(Options { core_count: 2, wait_limit: 50ms })
  var policy = kernel.install(LongestWaiter {})
  tasks = List.filled_by(4, _ => kernel.spawn(edit policy))
  kernel.block(tasks[3], edit policy)
  for _ in 0..60 { kernel.tick(1ms, edit policy) }

  times = tasks.filter_map(id => kernel.task(id)?.cpu_time)
  Console.print("the tasks ran for {times}, with {kernel.report.refusal_count} refusals")
}
```
```text
the tasks ran for [40ms, 40ms, 40ms, 0s], with 0 refusals
```
To start from a supplied policy, copy its plain form from tests/plain_policies.tests. Don't copy the demo's, which is wrong on purpose.

Your policy can also wrap supplied ones, as those in tests/wrappers.tests do. It can give them just some of the tickets, show them its own priorities and times, and put back tickets that it has picked. Neither answers `idle` while it holds a ticket, so you can ask them in order, as tiers.

## Warnings
### Running a trial
- **The built-in slice has to fit the limit, or the waits never come down after a fallback.** The longest wait settles at (runnable tasks ÷ cores, rounded up, − 1) × slice, with the slice rounded up to one or more whole ticks. With 100,000 tasks on 64 cores and 1 ms ticks, that's 6.248 s for the default slice, and 1.562 s for 1 ms. Work it out for your peak load. If even one tick is too long, you need shorter ticks or fewer tasks.
- **Overload causes a fallback too, and a new policy gets no grace period.** To recover, give `set_time_slice` a slice that fits, go on ticking for that longest wait, and only then install the good policy again.
- **A policy isn't sandboxed.** One that panics or never returns does the same to its caller.
- **Keep each kernel's task ids and installed policies apart from another's, or a copy's.** A kernel accepts any whose numbers match, so a mix-up can change the wrong task, or starve tasks and throw a good policy out.
- **A card can mislead.** A wait only joins a group when its task starts, so look at who's still waiting too. A percentile can be up to an eighth too high, so don't choose a policy on a smaller difference.

### Using round robin
- **A burst of wakes can throw it out,** with no swap and no overload. With 100,000 tasks on 4,096 cores, its longest wait was 194 ms, against strict priority's 24 ms.
- **A swap to it can make waits longer,** since each core prefers its own queue, so leave slack in the limit. At that size, the longest went from 24 ms to 29 ms.
- **It can give one task about twice the time of its equal.** In 60 ms on two cores, three tasks ran for 31 ms, 30 ms and 59 ms.
- **A change of priority can delay a task,** which goes behind any on its core that began to wait at the same instant.

### Writing or wrapping a policy
- **Order tasks by `task.since`.** A handover gives you old tasks after newer ones, so running them in the order that they came can double the longest wait, and get your policy thrown out.
- **Forget each ticket that's withdrawn,** or the kernel will refuse it and may leave the core idle.
- **Pass `priority_changed` on to a wrapped `StrictPriority`,** before the ticket's `enqueue`. Without that notice, a promoted task goes by its whole wait, ahead of urgent ones that have waited less. It's safe to give every notice to every tier.
- **The built-in policy's stand-in runs nothing inside another policy.** `install_built_in().policy` only works when it's installed by itself.

### Keeping pauses short
- **A long history is slow to read.** With 100,000 cards kept, `cards` takes 0.3 s, `card_for` 35 ms, and the rare install that grows the history 3 ms.
- **The supplied policies pause when many tasks leave the middle of one long queue,** for up to about 0.7 ms with 1,000,000 in it. Dropping an old policy also takes time, to free its queues.
- **`StrictPriority` slows down beyond 64 different priorities.**

## Speed
bench/busy_server.stet runs 100,000 tasks on 64 cores for 600,000 ticks, with a swap every 2,000, in about 2.3 s and 9 MB. bench/main.stet gave these pauses on the same shared machine, with 64 busy cores.

| Call | 100,000 waiting | 1,000,000 waiting |
|-|-|-|
| `install` | 5 µs | 4 µs |
| `spawn`, worst | 40 µs | 2 ms |
| `set_priority`, worst | 0.2 ms | 2 ms |
| `tick` during a handover, worst | 0.1 ms | 0.3 ms |
| `tick` that falls back | 7 µs | 8 µs |

## What's proved
These rules hold for every kernel call that returns, whatever the policy answers. A program that imports the package proves some of them again for its own policies, which takes about half a minute the first time.

- **No task is lost or run twice.** Every runnable task is on one core, or with the policy in charge, or with the built-in policy. The policy in charge is given each of its tasks' tickets once, and is told if such a task blocks or exits. A call only fails for the reasons that `Error` lists, and then changes nothing in the kernel.
- **An invalid choice is never carried out.** A policy's task only starts if the policy chose it for that core, with its current ticket, and had queued it there or said `steal`. A core isn't left idle after a valid choice, and no task is queued on a core that doesn't exist. The report counts each refusal that a policy is told of, and holds the latest.
- **Starvation is always noticed, and nothing else throws a policy out.** A tick returns a longest waiter exactly when some task has waited past the limit. The built-in policy is then in charge, and if a policy was thrown out, the report names that task. No call restarts the wait of a task that's still waiting.
- **Tasks keep running during a swap.** An install stops no task, and while a policy is in charge, a tick only stops those that it says to. Each tick or `hand_over` moves one batch, longest waiters first. The built-in policy starts its own tasks in that order too, and no core idles for a tick while it has one.
- **A change of priority lasts.** A task has the priority that it was last given, which is what `task`, `enqueue` and `should_preempt` show. A change starts, stops and moves no task. If the policy has the task and the priority is new, its ticket is withdrawn and the next one is given.
- **Changing the built-in time slice changes nothing else,** and no other call changes an option.
- **Scorecards add up, and a finished one never changes.** Core time totals the term's length times the cores, where that fits in a duration. A card gains as many refusals as the report, and a tick's preemptions and starts account for its change in the number of waiting tasks. For the waits that are added to a group, its count and longest length are right, and a percentile is never below the true one, more than an eighth above it, or above the longest.

### Where the proofs stop
- They don't limit a call's work or time, or show that it never panics. At run time, the kernel checks that each task it starts is waiting and that the core is idle, and it panics if an index is out of range or a count overflows.
- They say nothing about a policy's own queues, even a supplied policy's.
- Who has a task means what `status` says, and not what the policy remembers. That the kernel never withdraws a ticket that's still good, which would make a policy forget a waiting task, is proved for `set_priority` and only tested for the other calls.
- They see what a policy is told and what it answers through five one-line functions in policy.stet, which are only tested.
- They keep tasks in order of waiting time, but which of two equal waiters comes first is only tested.

## What's only tested
- Tests cover both supplied policies: each task's turn, even after a change or inside a wrapper, how many notices are kept, that neither idles while it holds a ticket, and that round robin evens its queues out. They also check that under `StrictPriority`, with equal and unchanged priorities, no task starts ahead of one that's still to be handed over.
- They count the kernel's work, which mustn't grow with the tasks, or for a card with the ticks, and for a tick must keep in step with the cores. The rare call that grows a list is only timed.
- They check each task's CPU time, each core's `queued`, and the rest of what a policy is shown, including all that `place` and `priority_changed` are given.
- They check that a tick queues a task where it was placed, and that the policy is told of just the answers that are refused, with the right reasons. The same goes for the policy, time and core in the refusal of a placement, and the ticket in a `Starvation`.
- They check when the built-in policy ends a time slice, even a changed one, and that a slice which fits the limit brings the waits back under it.
- They check that an exited task's id never refers to a task again.
- They cover the rest of a card: its policy, dates and starvation, that it starts empty, how core time is split, the exact count of preemptions, each refusal's reason, each wait's length and group, ties, totals, means and who's still waiting. They also cover `card_for`, `current_card` and printing.

## Where the checks are
Run them with `stet prove --thorough` and `stet test --thorough --scripts`.
- The claims are on `Kernel` and its calls, starting in scheduling.stet, and vocabulary.stet defines their words. There are more in proved.stet and waits_proved.stet.
- Each module's tests are beside it, and tests/ tries the package from outside.
- On random calls, tests/agreement.tests compares the kernel with a plain version, and tests/same_answers.tests and tests/any_wrapper.tests check the supplied policies.
- The scripts in test/ count each call's work, run 100,000 tasks through swaps and a recovery, and run this page's examples.
