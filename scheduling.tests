// The number of the task on each core, or 0 if it's idle.
fn Kernel.on_cores(self) -> List<Int> { @cores.map(core => core.running?.number else 0) }

test "the built-in policy runs the longest waiter for a time slice" {
  var kernel = Kernel(Options { core_count: 2, time_slice: 2ms })
  first = kernel.spawn()
  for _ in 0..2 { _ = kernel.spawn() }
  for expected in [[1, 2], [1, 2], [3, 1], [3, 1], [2, 3]] {
    kernel.tick(1ms)
    expect kernel.on_cores() == expected
  }

  expect kernel.task(first)?.cpu_time == 4ms
  expect kernel.status(first) == :with_built_in and kernel.waiting_count() == 1
}

test "a blocked task doesn't run until it's woken, and a second wake does nothing" {
  var kernel = Kernel(Options { core_count: 2 })
  task = kernel.spawn()
  kernel.tick(1ms)
  kernel.block(task)
  kernel.tick(1ms)
  expect kernel.status(task) == :blocked and kernel.on_cores() == [0, 0]

  kernel.wake(task)
  kernel.wake(task)
  kernel.tick(1ms)
  expect kernel.status(task) == :running(0) and kernel.on_cores() == [1, 0]
}

test "an exited task's id doesn't reach the task that takes its slot" {
  var kernel = Kernel(Options { core_count: 1 })
  gone = kernel.spawn()
  kernel.exit(gone)
  heir = kernel.spawn()
  expect heir.slot == gone.slot
  expect kernel.wake(gone) fails :no_such_task(_)
  expect kernel.block(gone) fails :no_such_task(_)
  expect kernel.exit(gone) fails :no_such_task(_)
  expect kernel.status(gone) == :exited and kernel.task(gone) is none
  expect kernel.status(heir) == :with_built_in
}

test "the clock neither goes back nor sticks at its end" {
  var kernel = Kernel(Options { core_count: 1 })
  expect kernel.tick(-1us) fails :negative_time
  kernel.tick(end_of_time - 1us)
  expect kernel.tick(2us) fails :out_of_time
  kernel.tick(1us)
  expect kernel.now == end_of_time
}
