import ./growth { has_stated_size }
import ./tests/helpers { on_cores }
import ./tests/puppet { Puppet }

test "the built-in policy runs the longest waiter for a time slice" {
  var kernel = Kernel(Options { core_count: 2, wait_limit: 1s, time_slice: 2ms })
  var plain = kernel.install_built_in()
  first = kernel.spawn(edit plain)
  for _ in 0..2 { _ = kernel.spawn(edit plain) }
  for expected in [[1, 2], [1, 2], [3, 1], [3, 1], [2, 3]] {
    kernel.tick(1ms, edit plain)
    expect on_cores(kernel) == expected
  }

  expect kernel.task(first)?.cpu_time == 4ms
  expect kernel.status(first) == :with_built_in and kernel.waiting_count() == 1
}

test "a blocked task doesn't run until it's woken, and a second wake does nothing" {
  var kernel = Kernel(Options { core_count: 2, wait_limit: 1s })
  var plain = kernel.install_built_in()
  task = kernel.spawn(edit plain)
  kernel.tick(1ms, edit plain)
  kernel.block(task, edit plain)
  kernel.tick(1ms, edit plain)
  expect kernel.status(task) == :blocked and on_cores(kernel) == [0, 0]

  kernel.wake(task, edit plain)
  kernel.wake(task, edit plain)
  kernel.tick(1ms, edit plain)
  expect kernel.status(task) == :running(0) and on_cores(kernel) == [1, 0]
}

test "an exited task's id doesn't reach the task that takes its slot" {
  var kernel = Kernel(Options { core_count: 1, wait_limit: 1s })
  var plain = kernel.install_built_in()
  gone = kernel.spawn(edit plain)
  kernel.exit(gone, edit plain)
  heir = kernel.spawn(edit plain)
  expect heir.slot == gone.slot
  expect kernel.wake(gone, edit plain) fails :no_such_task(_)
  expect kernel.block(gone, edit plain) fails :no_such_task(_)
  expect kernel.exit(gone, edit plain) fails :no_such_task(_)
  expect kernel.status(gone) == :exited and kernel.task(gone) is none
  expect kernel.status(heir) == :with_built_in
}

test "a policy is shown each task as it is at that moment" {
  var kernel = Kernel(Options { core_count: 2, wait_limit: 1s })
  var puppet = kernel.install(Puppet { placement: 1 })
  priority = each(3, 1000)
  id = kernel.spawn(edit puppet, priority)
  kernel.tick(1ms, edit puppet)
  puppet.policy.choices = [:steal(puppet.policy.tickets[0])]
  kernel.tick(2ms, edit puppet)
  puppet.policy.preempts = true
  kernel.tick(4ms, edit puppet)
  kernel.block(id, edit puppet)
  expect puppet.policy.shown == [
    ("place", Task { id, priority, core: 0, since: 0s }),
    ("enqueue", Task { id, priority, core: 1, since: 0s }),
    ("should_preempt", Task { id, priority, core: 0, since: 1ms, cpu_time: 2ms }),
    ("place", Task { id, priority, core: 0, since: 3ms, cpu_time: 2ms }),
    ("enqueue", Task { id, priority, core: 1, since: 3ms, cpu_time: 2ms }),
    ("withdraw", Task { id, priority, core: 1, since: 3ms, cpu_time: 2ms }),
  ]
}

test "a slot has the size that it says" { expect has_stated_size(Slot { number: 1, since: 0s }) }

test "a task keeps its priority, whatever its slot held before" {
  var kernel = Kernel(Options { core_count: 1, wait_limit: 1s })
  var plain = kernel.install_built_in()
  priorities = [Int.min_value(), -129, -128, -127, 0, 127, 128, Int.max_value()]
  (first, second, third) = (each(priorities), each(priorities), each(-128, 1))
  gone = kernel.spawn(edit plain, first)
  neighbor = kernel.spawn(edit plain, third)
  expect kernel.task(gone)?.priority == first
  kernel.exit(gone, edit plain)
  heir = kernel.spawn(edit plain, second)
  expect kernel.task(heir)?.priority == second and kernel.task(neighbor)?.priority == third
}

test "wide priorities are kept apart across pages" {
  var kernel = Kernel(Options { core_count: 1, wait_limit: 1s })
  var plain = kernel.install_built_in()
  priorities = List.filled_by(2100, index => if index < 1500 { 0 } else { 1000 + index })
  tasks = priorities.map(priority => kernel.spawn(edit plain, priority))
  kernel.exit(tasks[3], edit plain)
  expect kernel.task(kernel.spawn(edit plain, -500))?.priority == -500
  for index, task in tasks {
    expect kernel.task(task)?.priority == if index == 3 { none } else { priorities[index] }
  }
}

test "a task can be queued and run on a core whose number doesn't fit in its slot" {
  var kernel = Kernel(Options { core_count: 65_537, wait_limit: 1s })
  core = each(65_534, 65_535, 65_536)
  var puppet = kernel.install(Puppet { placement: core })
  task = kernel.spawn(edit puppet)
  expect kernel.task(task)?.core == core and kernel.cores[core].queued == 1

  ticket = puppet.policy.tickets[0]
  expect kernel.carry_out_choice(0, :run(ticket)) == :wrong_core(ticket)
  expect kernel.carry_out_choice(core, :run(ticket)) is none
  expect kernel.status(task) == :running(core) and kernel.cores[core].queued == 0
  kernel.block(task, edit puppet)
  expect kernel.cores[core].running is none
}

test "wide cores are kept apart, and a slot's next task doesn't inherit one" {
  var kernel = Kernel(Options { core_count: each(65_536, 65_537), wait_limit: 1s })
  var puppet = kernel.install(Puppet {})
  cores = [0, kernel.cores.size - 1, 1, 65_535]
  tasks = cores.map(core => {
    puppet.policy.placement = core
    kernel.spawn(edit puppet)
  })

  kernel.exit(tasks[1], edit puppet)
  puppet.policy.placement = -1
  expect kernel.task(kernel.spawn(edit puppet))?.core == 4
  for index in [0, 2, 3] { expect kernel.task(tasks[index])?.core == cores[index] }
}

test "the clock neither goes back nor sticks at its end" {
  var kernel = Kernel(Options { core_count: 1, wait_limit: 1s })
  var plain = kernel.install_built_in()
  expect kernel.tick(-1us, edit plain) fails :negative_time
  kernel.tick(longest_duration - 1us, edit plain)
  expect kernel.tick(2us, edit plain) fails :out_of_time
  kernel.tick(1us, edit plain)
  expect kernel.now == longest_duration
}

test "a tick that fails says why, and lets no time pass" {
  (length, message) = each(
    (-1ms, "a tick can't have a negative length"),
    (longest_duration, "the tick would take the clock past 36,000 years"),
  )

  var kernel = Kernel(Options { core_count: 1, wait_limit: 1s })
  var plain = kernel.install_built_in(), printed = ""
  kernel.tick(1ms, edit plain)
  _ = kernel.tick(length, edit plain) catch error { printed = "{error}" }
  expect printed == message and kernel.now == 1ms
}

test "errors and refusals say what went wrong" {
  task = TaskId { slot: 0, number: 7 }
  ticket = Ticket { number: 3, task }
  expect "{Error.no_such_task(task)}" == "task 7 has exited, or never existed"
  expect "{Error.wrong_policy(2)}" == "policy 2 was supplied, but another is in charge"

  (fault, text) = each(
    (Fault.no_such_core(9), "placed a task on core 9, which doesn't exist"),
    (Fault.unknown_ticket(ticket), "chose ticket 3, which was never issued"),
    (Fault.wrong_core(ticket), "chose task 7 for core 1, where it isn't queued"),
  )

  expect "{Refusal { policy: 2, at: 5ms, core: 1, fault }}" == "at 5ms, policy 2 {text}"
}
