// Times each kind of pause on 64 busy cores, with 100,000 tasks waiting or as many as the argument
// says. It panics if a core idles, a task is lost, or a call moves more than a batch.
import random
import scheduling { Installed, Kernel, Options, Policy, TaskId }
import scheduling/policies { RoundRobin, StrictPriority }

const core_count = 64

data BadArgument {}

BadArgument is Shown {
  fn text(self) -> Text { "usage: bench [how many tasks wait, at least 1]" }
}

fn timed<E>(work: fn() fails E) -> Duration fails E {
  start = Clock.monotonic()
  work()
  Clock.monotonic() - start
}

fn print_pauses(what: Str, pauses: [Duration]) {
  sorted = pauses.sorted()
  median = sorted[sorted.size / 2].micros()
  worst = sorted[sorted.size - 1].micros()
  Console.print("{what.pad_end(40)} {sorted.size} calls, median {median} us, worst {worst} us")
}

// Runs one tick, and returns how long it took.
fn checked_tick<P: Policy>(edit kernel: Kernel, edit policy: Installed<P>) -> Duration {
  waiting = kernel.waiting_count()
  left = kernel.handover_left()
  pause = timed(() => { kernel.tick(1ms, edit policy) })

  if kernel.cores.any(core => core.running is none) { panic("a core was idle") }
  if kernel.waiting_count() != waiting { panic("a task was lost or duplicated") }
  if left - kernel.handover_left() > kernel.options.batch_size { panic("a batch was too large") }
  pause
}

fn swap_to<P: Policy>(edit kernel: Kernel, name: Str, take policy: P) -> Installed<P> {
  start = Clock.monotonic()
  var installed = kernel.install(policy)
  print_pauses("install {name}", [Clock.monotonic() - start])

  var pauses = List<Duration>()
  while kernel.handover_left() > 0 { pauses.push(checked_tick(edit kernel, edit installed)) }
  print_pauses("tick, handing over to {name}", pauses)
  if kernel.cores.sum(core => core.queued) != kernel.waiting_count() {
    panic("a task was left behind")
  }

  installed
}

fn run_ticks<P: Policy>(edit kernel: Kernel, name: Str, edit policy: Installed<P>) {
  var pauses = List<Duration>()
  for _ in 0..2000 { pauses.push(checked_tick(edit kernel, edit policy)) }
  print_pauses("tick, {name}", pauses)
}

// Changes every task's priority, and then changes it back.
fn change_priorities<P: Policy>(
  edit kernel: Kernel,
  name: Str,
  edit policy: Installed<P>,
  tasks: [TaskId],
) {
  while kernel.handover_left() > 0 { kernel.hand_over(edit policy) }

  var pauses = List<Duration>()
  for step in [2, -2] {
    for id in tasks {
      task = kernel.task(id) else panic("a task was lost")
      pauses.push(timed(() => kernel.set_priority(id, edit policy, task.priority + step)))
    }
  }

  print_pauses("set priority, {name}", pauses)
  _ = checked_tick(edit kernel, edit policy)
}

fn main() {
  waiting = match Env.args() {
    [] => 100_000
    [argument] if argument.to_int() is some(count) and count >= 1 => count
    else => fail BadArgument {}
  }

  // The limit is three times as long as it takes for every task to have a turn.
  wait_limit = (waiting / core_count + 2) * 3ms
  var kernel = Kernel(Options { core_count, wait_limit, time_slice: 1ms })
  var built_in = kernel.install_built_in(), tasks = List<TaskId>(), pauses = List<Duration>()
  for number in 0..waiting + core_count {
    start = Clock.monotonic()
    task = kernel.spawn(edit built_in, priority: if number == 0 { 1 } else { 0 })
    pauses.push(Clock.monotonic() - start)
    tasks.push(task)
  }

  print_pauses("spawn", pauses)

  // On a server that has been up for a while, tasks don't wait in the order that they're stored.
  neglected = tasks[0]
  var rng = random.new(1)
  rng.shuffle(edit tasks)
  for task in tasks {
    kernel.block(task, edit built_in)
    kernel.wake(task, edit built_in)
  }

  kernel.tick(1ms, edit built_in)
  run_ticks(edit kernel, "built-in", edit built_in)
  var round_robin = swap_to(edit kernel, "round robin", RoundRobin(1ms))
  run_ticks(edit kernel, "round robin", edit round_robin)
  if kernel.in_charge is none { panic("round robin was thrown out") }

  var strict = swap_to(edit kernel, "strict priority", StrictPriority(1ms))
  var pause = 0s
  while kernel.in_charge is not none { pause = checked_tick(edit kernel, edit strict) }
  print_pauses("tick, falling back", [pause])

  fallback = kernel.report.last_fallback else panic("the fallback wasn't reported")
  if fallback.task != neglected { panic("the report names the wrong task") }

  round_robin = kernel.install(RoundRobin(1ms))
  change_priorities(edit kernel, "round robin", edit round_robin, tasks)
  strict = kernel.install(StrictPriority(1ms))
  change_priorities(edit kernel, "strict priority", edit strict, tasks)
  if kernel.report.refusal_count > 0 { panic("a good choice was refused") }
  Console.print("{fallback}")
}
