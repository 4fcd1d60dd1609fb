// A payments server tries three schedulers without a restart. Two of them turn out badly.
import scheduling { Choice, Core, Installed, Kernel, Options, Policy, Refusal, Task, Ticket }
import scheduling/policies { RoundRobin, StrictPriority }

// A policy of our own, which keeps one queue for all cores. It has a bug: it doesn't forget a task
// that leaves the queue.
type Forgetful { queue: Deque<Ticket> = Deque() }

Forgetful is Policy {
  fn start(edit self, _core_count: Size) { @queue.clear() }
  fn place(edit self, task: Task, _cores: [Core]) -> Int { task.core }
  fn enqueue(edit self, ticket: Ticket, _task: Task) { @queue.push_back(ticket) }
  fn withdraw(edit self, _ticket: Ticket, _task: Task) {}
  fn should_preempt(edit self, _task: Task, ran: Duration) -> Bool { ran >= 2ms }
  fn refused(edit self, refusal: Refusal) { Console.print("  refused: {refusal}") }

  fn pick(edit self, _core: Size, _cores: [Core]) -> Choice {
    if @queue.pop_front() is some(ticket) { :steal(ticket) } else { :idle }
  }
}

// Runs the kernel for 200 ms, and prints what happens.
fn serve<P: Policy>(edit kernel: Kernel, edit policy: Installed<P>) {
  for _ in 0..200 {
    was_handing_over = kernel.handover_left() > 0
    if kernel.tick(1ms, edit policy) is some(starvation) and starvation.replaced is not none {
      Console.print("  fallback: {starvation}")
    } else if was_handing_over and kernel.handover_left() == 0 {
      Console.print("  by {kernel.now}, every waiting task had been handed over")
    }
  }

  busy = kernel.cores.count(core => core.running is not none)
  Console.print(
    "  at {kernel.now}, {busy} tasks are running and {kernel.waiting_count()} are waiting"
  )
}

fn main() {
  var kernel = Kernel(Options { core_count: 4, wait_limit: 150ms, batch_size: 16 })

  var round_robin = kernel.install(RoundRobin(2ms))
  export_job = kernel.spawn(edit round_robin, priority: 9)
  for _ in 0..99 { _ = kernel.spawn(edit round_robin) }
  Console.print(
    "Policy {round_robin.id}, round robin, runs a ledger export ({export_job}) and 99 payment workers"
  )
  serve(edit kernel, edit round_robin)

  var strict = kernel.install(StrictPriority(2ms))
  Console.print("Policy {strict.id}, strict priority, always puts payments first")
  serve(edit kernel, edit strict)

  var forgetful = kernel.install(Forgetful {})
  canceled = kernel.spawn(edit forgetful)
  kernel.exit(canceled, edit forgetful)
  Console.print("Policy {forgetful.id}, our own, overlooks that {canceled} was canceled")
  serve(edit kernel, edit forgetful)

  for card in kernel.cards() { Console.print("\n{card}") }
}
