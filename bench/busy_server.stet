// A busy server that keeps swapping policies: 64 cores and 100,000 tasks, which block, wake, exit
// and spawn between ticks. It prints a digest of what ran where, so that builds can be compared.
//
// Time the whole run from outside. Reading the clock costs more than most calls do, so each call is
// only timed when the argument is `pauses`.
import random
import scheduling { Installed, Kernel, Options, Policy, TaskId }
import scheduling/policies { RoundRobin, StrictPriority }

const ticks_per_term = 2000
const term_count = 300
const blocks_per_tick = 16
const blocked_count = 500
const exits_per_tick = 8

data BadArgument {}

BadArgument is Shown {
  fn text(self) -> Text { "usage: busy_server [pauses]" }
}

type Call = install | spawn | wake | block | exit | tick | handover_tick

// For each kind of call, how many took each number of microseconds.
type Pauses { is_on: Bool, counts: List<Map<Int, Int>> = Call.all.map(_ => Map<Int, Int>()) }

inline fn Pauses.time<T, E>(edit self, call: Call, work: fn() -> T fails E) -> T fails E {
  if not @is_on { return work() }
  start = Clock.monotonic()
  outcome = work()
  @counts[Int(call)].increment((Clock.monotonic() - start).micros())
  outcome
}

fn Pauses.print(self) {
  for call in Call.all {
    counts = @counts[Int(call)]
    lengths = counts.keys().sorted()
    total = counts.values().sum()
    var line = "{call.name.pad_end(14)} {total} calls"
    for (label, share) in [("median", 500), ("99.9%", 999), ("worst", 1000)] {
      var seen = 0
      for length in lengths {
        seen += counts[length]
        if seen * 1000 >= total * share {
          line.add(", {label} {length} us")
          break
        }
      }
    }

    Console.print(line)
  }
}

type Server {
  kernel: Kernel,
  pauses: Pauses,
  rng: random.Rng = random.new(1),
  core_order: List<Size>,
  tasks: List<TaskId> = [],
  blocked: Deque<TaskId> = Deque(),
  fallback_count: Int = 0,
  digest: Int = 0,
}

fn Server.note(edit self, number: Int) { @digest = (@digest *% 1_000_003) +% number }

fn Server.spawn<P: Policy>(edit self, edit policy: Installed<P>) -> TaskId {
  priority = @rng.below(4)
  @pauses.time(:spawn, () => @kernel.spawn(edit policy, priority))
}

fn Server.block_and_wake<P: Policy>(edit self, edit policy: Installed<P>) {
  for drawn in 0..blocks_per_tick {
    @core_order.swap(drawn, drawn + @rng.below(@core_order.size - drawn))
    task = @kernel.cores[@core_order[drawn]].running else continue
    @pauses.time(:block, () => @kernel.block(task, edit policy))
    @blocked.push_back(task)
    @note(task.number)
  }

  while @blocked.size > blocked_count and @blocked.pop_front() is some(task) {
    @pauses.time(:wake, () => @kernel.wake(task, edit policy))
  }
}

fn Server.replace_tasks<P: Policy>(edit self, edit policy: Installed<P>) {
  for _ in 0..exits_per_tick {
    task = @tasks.swap_remove(@rng.below(@tasks.size))
    if @kernel.status(task) is :blocked { @blocked.retain(other => other != task) }
    @pauses.time(:exit, () => @kernel.exit(task, edit policy))
  }

  for _ in 0..exits_per_tick { @tasks.push(@spawn(edit policy)) }
}

fn Server.serve<P: Policy>(edit self, edit policy: Installed<P>) {
  for _ in 0..ticks_per_term {
    @block_and_wake(edit policy)
    @replace_tasks(edit policy)
    call: Call = if @kernel.handover_left() > 0 { :handover_tick } else { :tick }
    if @pauses.time(call, () => @kernel.tick(1ms, edit policy)) is some(starvation) {
      @note(starvation.task.number)
      if starvation.replaced is not none { @fallback_count += 1 }
    }
  }
}

fn Server.serve_under<P: Policy + Copy>(edit self, policy: P) {
  var installed = @pauses.time(:install, () => @kernel.install(policy))
  @serve(edit installed)
}

fn main() {
  is_on = match Env.args() {
    [] => false
    ["pauses"] => true
    else => fail BadArgument {}
  }

  options = Options { core_count: 64, wait_limit: 3s, time_slice: 1ms }
  var server = Server {
    kernel: Kernel(options),
    pauses: Pauses { is_on },
    core_order: List.filled_by(options.core_count, core => core),
  }

  var built_in = server.kernel.install_built_in()
  for _ in 0..100_000 { server.tasks.push(server.spawn(edit built_in)) }
  for _ in 0..term_count / 3 {
    server.serve_under(RoundRobin(1ms))
    server.serve_under(StrictPriority(1ms))
    built_in = server.kernel.install_built_in()
    server.serve(edit built_in)
  }

  for id in server.tasks.take() {
    task = server.kernel.task(id) else panic("a task was lost")
    for part in [id.slot, task.priority, task.core, task.since.micros(), task.cpu_time.micros()] {
      server.note(part)
    }
  }

  refusals = server.kernel.report.refusal_count
  Console.print("{server.fallback_count} fallbacks, {refusals} refusals, digest {server.digest}")
  if is_on { server.pauses.print() }
}
