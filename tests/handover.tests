import scheduling { Installed, Kernel, Options, TaskId }
import ./puppet { Puppet, on_cores }

// One core, with task 1 running and tasks 2 to 7 waiting since 0s. The time is 1ms.
fn busy_kernel() -> (Kernel, List<TaskId>) {
  var kernel = Kernel(Options { core_count: 1, wait_limit: 1s, batch_size: 2 })
  var outgoing = kernel.install(Puppet {}), tasks = List<TaskId>()
  for _ in 0..7 { tasks.push(kernel.spawn(edit outgoing)) }
  outgoing.policy.choices = [:run(outgoing.policy.tickets[0])]
  kernel.tick(1ms, edit outgoing)
  (kernel, tasks)
}

fn given(puppet: Installed<Puppet>) -> List<Int> {
  puppet.policy.tickets.map(ticket => ticket.task.number)
}

test "each call hands over one batch, and the running task isn't disturbed" {
  var (kernel, tasks) = busy_kernel()
  var incoming = kernel.install(Puppet {})
  expect given(incoming) == [] and kernel.handover_left() == 6
  kernel.tick(1ms, edit incoming)
  expect given(incoming) == [2, 3] and kernel.handover_left() == 4
  expect kernel.status(tasks[2]) is :with_policy(_) and kernel.status(tasks[3]) == :with_built_in

  for _ in 0..3 { kernel.hand_over(edit incoming) }
  expect given(incoming) == [2, 3, 4, 5, 6, 7] and kernel.handover_left() == 0
  expect on_cores(kernel) == [1] and kernel.cores[0].queued == 6
  expect tasks.all(task => kernel.task(task)?.since == 0s)
}

test "a task that becomes runnable during a handover goes straight to the new policy, once" {
  var (kernel, tasks) = busy_kernel()
  var incoming = kernel.install(Puppet {})
  kernel.exit(tasks[1], edit incoming)
  kernel.block(tasks[6], edit incoming)
  kernel.wake(tasks[6], edit incoming)
  _ = kernel.spawn(edit incoming)
  for _ in 0..3 { kernel.hand_over(edit incoming) }
  expect given(incoming) == [7, 8, 3, 4, 5, 6] and incoming.policy.withdrawn == []
}

test "the built-in policy fills a core that the new policy leaves idle" {
  var (kernel, tasks) = busy_kernel()
  var incoming = kernel.install(Puppet {})
  kernel.exit(tasks[0], edit incoming)
  kernel.tick(1ms, edit incoming)
  expect given(incoming) == [2, 3] and on_cores(kernel) == [4]
  kernel.hand_over(edit incoming)
  expect given(incoming) == [2, 3, 5, 6]
}

test "a swap in the middle of a handover starts again from the longest waiter" {
  var (kernel, _) = busy_kernel()
  var second = kernel.install(Puppet {})
  kernel.hand_over(edit second)
  _ = kernel.spawn(edit second)
  var third = kernel.install(Puppet {})
  while kernel.handover_left() > 0 { kernel.hand_over(edit third) }
  expect given(third) == [2, 3, 4, 5, 6, 7, 8] and kernel.cores[0].queued == 7
}

test "going back to the built-in policy by installing it again keeps the cores busy" {
  var kernel = Kernel(Options { core_count: 2, wait_limit: 1s })
  var previous = kernel.install_built_in()
  for _ in 0..2 { _ = kernel.spawn(edit previous) }
  var trial = kernel.install(Puppet {})
  kernel.tick(1ms, edit trial)

  previous = kernel.install(previous.policy)
  kernel.tick(1ms, edit previous)
  expect on_cores(kernel) == [1, 2] and kernel.in_charge is none
}
