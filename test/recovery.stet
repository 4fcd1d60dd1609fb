// Recovers from a bad trial with 100,000 tasks on 64 cores, and panics if a step goes wrong.
import scheduling { Installed, Kernel, Options, Policy }
import scheduling/policies { RoundRobin }

// Ticks, and returns the number of the last tick that reported a starving task, or 0 if none did.
fn last_starving<P: Policy>(edit kernel: Kernel, edit policy: Installed<P>, ticks: Size) -> Int {
  var last = 0
  for number in 1..=ticks {
    if kernel.tick(1ms, edit policy) is not none { last = number }
  }

  last
}

fn main() {
  var kernel = Kernel(Options { core_count: 64, wait_limit: 2s })
  var policy = kernel.install(RoundRobin(1ms))
  for _ in 0..100_000 { _ = kernel.spawn(edit policy) }
  if last_starving(edit kernel, edit policy, ticks: 10_000) != 0 {
    panic("the good policy starved a task")
  }

  policy = kernel.install(RoundRobin(1s))
  if last_starving(edit kernel, edit policy, ticks: 20_000) != 20_000 {
    panic("the bad trial left nothing to recover from")
  }

  kernel.set_time_slice(1ms)
  if last_starving(edit kernel, edit policy, ticks: 5000) > 2000 {
    panic("the waits didn't come down in time")
  }

  policy = kernel.install(RoundRobin(1ms))
  for _ in 0..10_000 { kernel.tick(1ms, edit policy) }
  if kernel.in_charge != policy.id { panic("the good policy was thrown out again") }
}
