// A kernel core that runs simulated tasks on simulated cores. It asks a policy, which is supplied
// with each call, where to queue work and what to run, checks every answer, and falls back to a
// built-in policy when a task starves.

pub module

part tasks, slots, policy, checks, dispatch, handover, watch, waits, scorecards
part vocabulary, waits_proved

import ./durations { Micros, longest_duration, max_micros }
import ./growth { Measured, push_smoothly }
import ./slot_table { SlotTable }
import ./wait_line { Place, WaitLine, block_size }

const max_slots = 0xffff_ffff

pub type Count = Int where it >= 1
pub type CardCount = Int where it >= 0
pub type Span = Duration where it >= 0s

pub data Options {
  core_count: Count,

  // The built-in policy takes over when a runnable task has waited longer than this.
  wait_limit: Span,

  // How long the built-in policy lets a task run before it goes to the back of the line.
  // `set_time_slice` changes this on a running kernel.
  time_slice: Span = 4ms,

  // One call hands over this many tasks to a new policy, or one for each core if that's more.
  batch_size: Count = 256,

  // A scorecard counts a wait as urgent if its task's priority number is at most this.
  urgent_priority: Int = 0,

  // How many finished scorecards are kept, besides the current one.
  kept_cards: CardCount = 16,
}

// A mistake by the kernel's caller. A call that fails has changed nothing.
pub type Error =
  | no_such_task(TaskId)
  | wrong_policy(PolicyId)
  | too_many_tasks
  | negative_time
  | out_of_time

Error is Shown {
  fn text(self) -> Text {
    match self {
      :no_such_task(id) => "{id} has exited, or never existed"
      :wrong_policy(id) => "policy {id} was supplied, but another is in charge"
      :too_many_tasks => "the kernel can't hold more than {max_slots} tasks"
      :negative_time => "a tick can't have a negative length"
      :out_of_time => "the tick would take the clock past 36,000 years"
    }
  }
}

// What policies have done wrong since the kernel was made.
pub data Report {
  refusal_count: Int = 0,
  last_refusal: Refusal? = none,
  last_fallback: Starvation? = none,
}

pub type Kernel {
  pub readonly options: Options,
  pub readonly cores: List<Core>,

  // Simulated time, which starts at 0 and only passes in `tick`.
  pub readonly now: Span = 0s,

  // This is none while the built-in policy is in charge.
  pub readonly in_charge: PolicyId? = none,
  pub readonly report: Report = Report {},

  slots: Slots = Slots {},
  vacant: List<u32> = [],
  last_task_number: Int = 0,
  line: WaitLine = WaitLine(),
  scorebook: Scorebook,

  // How many tasks are still to be handed over. It's 0 while the built-in policy is in charge.
  backlog: Size = 0,
  last_policy: PolicyId = 0,
  last_ticket: Int = no_ticket,

  // Tickets up to this number were issued to earlier policies.
  last_void_ticket: Int = no_ticket,
}
  // Every slot's index fits in a TaskId.
  claim @slots.all.size <= max_slots
  // No task is ever on a core that doesn't exist, or queued on one.
  claim @cores.size == @options.core_count
  claim every index in 0..@slots.all.size { @slots.core(u32(index)) < @cores.size }
  claim if @cores.size > wide_core { @slots.wide_cores.size == @slots.all.size }
  // A task's state names its one owner, and the cores agree with it.
  claim every index, slot in @slots.all {
    if slot.state == running {
      @cores.get(@slots.core(u32(index))) is some(core) and core.running == @slots.id(u32(index))
    }
  }
  claim every index, core in @cores {
    if core.running is some(id) {
      @slots.all.get(id.slot) is some(slot)
        and slot.state == running
        and slot.number == id.number
        and @slots.core(id.slot) == index
    }
  }
  // A new task never overwrites a live one.
  claim every index in @vacant { @slots.all.get(index) is some(slot) and slot.state == exited }
  claim every j in 0..@vacant.size {
    every i in 0..j { @vacant[i] != @vacant[j] }
  }
  // No task has a ticket that's still to be issued, or a good one when no policy is in charge,
  // and then there's nothing to hand over.
  claim no_ticket <= @last_void_ticket <= @last_ticket
  claim every slot in @slots.all { slot.ticket <= @last_ticket }
  claim if @in_charge is none { @last_void_ticket == @last_ticket and @backlog == 0 }
  // The line has every waiting task and no others, with the longest waiters first.
  claim every waiter in @line.waiters {
    @slots.all.get(waiter.slot) is some(slot)
      and slot.is_waiting()
      and slot.block == waiter.place.block
      and slot.state == waiter.place.offset
  }
  claim every index, slot in @slots.all {
    if slot.is_waiting() {
      any waiter in @line.waiters { waiter.slot == index }
    }
  }
  claim every j in 0..@line.waiters.size {
    every i in 0..j {
      @slots.all[@line.waiters[i].slot].since <= @slots.all[@line.waiters[j].slot].since
    }
  }
  claim every slot in @slots.all { slot.since <= @now }
  // The waiting tasks with no good ticket are exactly the next `backlog` that the cursor will meet.
  claim @line.passed + @backlog <= @line.size
  claim every at, waiter in @line.waiters {
    if @in_charge is not none {
      (@slots.all[waiter.slot].ticket <= @last_void_ticket)
        == (@line.passed <= at < @line.passed + @backlog)
    }
  }
  // A call that fails has changed nothing.
  claim every pub method {
    if fails { identical(self, old self) }
  }
  // Time only passes in a tick, and nothing else throws a policy out.
  claim every pub method except [tick] {
    @now == old @now and @report.last_fallback == old @report.last_fallback
  }
  claim every pub method except [tick, install, install_built_in] { @in_charge == old @in_charge }
  claim every pub method { @last_policy >= old @last_policy }
  claim every pub method except [set_time_slice] { @options == old @options }
  // A task keeps its priority until that's changed, and that's the one that a policy is shown.
  claim every pub method except [set_priority] { @keeps_priorities(old self) }
  claim every pub method { @has_shown_priorities(old self) }
  // The policy in charge is given each ticket that's issued, once.
  claim every pub method except [install, install_built_in] { @has_told_policy(old self) }
  claim every pub method except [install, install_built_in] {
    if succeeds { give_ticket.calls.size == @last_ticket - old @last_ticket }
  }
  // The report's last refusal is the latest one that a policy was told of.
  claim every pub method { @has_reported_refusals(old self) }
  // Only an install or a fallback ends a term.
  claim every pub method except [tick, install, install_built_in] { @terms_since(old self) == 0 }
  // The latest finished cards are kept, and they never change.
  claim @scorebook.finished.size == min(@scorebook.current.term - 1, @options.kept_cards)
  claim every pub method { @keeps_finished_cards(old self) }
  // All core time is counted once, and so is each refusal.
  claim @scorebook.current.adds_up(@now, @options.core_count)
  claim every pub method { @has_counted_refusals(old self) }

pub fn Kernel.new(options: Options) -> Kernel {
  claim result.in_charge is none and every id: TaskId { result.status(id) == :exited }

  scorebook = Scorebook { urgent_priority: options.urgent_priority }
  Kernel { options, cores: List.filled(options.core_count, Core {}), scorebook }
}

// Adds a runnable task.
pub fn Kernel.spawn<P: Policy>(edit self, edit installed: Installed<P>, priority: Int = 0) -> TaskId
    fails Error {
  claim fails
    == (not (old self).accepts(old installed.id)
      or (old @vacant.is_empty() and old @slots.all.size == max_slots))
  claim if succeeds {
    (old self).status(result) == :exited
      and @has_just_queued(result)
      and @priority_of(result) == priority
      and @keeps_all_but(old self, result)
  }

  @check_supplied(installed.id)
  slot = @add_task(priority)
  @make_runnable(slot, edit installed)
  @slots.id(slot)
}

// Makes a blocked task runnable. It does nothing to a task that's runnable already.
pub fn Kernel.wake<P: Policy>(edit self, id: TaskId, edit installed: Installed<P>) fails Error {
  claim fails == (not (old self).accepts(old installed.id) or (old self).status(id) == :exited)
  claim if succeeds and (old self).status(id) == :blocked {
    @has_just_queued(id)
  } else {
    identical(self, old self)
  }

  claim @keeps_all_but(old self, id)

  @check_supplied(installed.id)
  slot = @slot_of(id)
  if @slots.all[slot].state == blocked { @make_runnable(slot, edit installed) }
}

// Takes a task off its core or out of its queue until it's woken.
pub fn Kernel.block<P: Policy>(edit self, id: TaskId, edit installed: Installed<P>) fails Error {
  claim fails == (not (old self).accepts(old installed.id) or (old self).status(id) == :exited)
  claim if succeeds { @status(id) == :blocked and @keeps_all_but(old self, id) }
  claim if succeeds { @has_only_abandoned(old self, id) }
  claim if succeeds and (old self).status(id) is :with_policy(ticket) {
    take_ticket_back(ticket: ticket) called
  }

  @check_supplied(installed.id)
  slot = @slot_of(id)
  @suspend(slot, edit installed)
}

// Ends a task, whatever it's doing. Its id never refers to a task again.
pub fn Kernel.exit<P: Policy>(edit self, id: TaskId, edit installed: Installed<P>) fails Error {
  claim fails == (not (old self).accepts(old installed.id) or (old self).status(id) == :exited)
  claim if succeeds { @status(id) == :exited and @keeps_all_but(old self, id) }
  claim if succeeds { @has_only_abandoned(old self, id) }
  claim if succeeds and (old self).status(id) is :with_policy(ticket) {
    take_ticket_back(ticket: ticket) called
  }

  @check_supplied(installed.id)
  slot = @slot_of(id)
  @suspend(slot, edit installed)
  @slots.all[slot].state = exited
  push_smoothly(edit @vacant, slot)
}

// Gives a task a new priority. If the policy in charge has the task, its ticket is withdrawn, and
// it's given the next one for the same core's queue. The task's wait goes on, or else frequent
// changes would hide starvation. It does nothing to a task that has this priority already.
pub fn Kernel.set_priority<P: Policy>(
  edit self,
  id: TaskId,
  edit installed: Installed<P>,
  priority: Int,
) fails Error {
  spec was = (old self).priority_of(id)

  claim fails == (not (old self).accepts(old installed.id) or (old self).status(id) == :exited)
  claim if succeeds { @priority_of(id) == priority }
  claim every other: TaskId { other == id or @keeps_priority(old self, other) }
  claim if was == priority { identical(self, old self) }

  // No task starts, stops, moves or has its wait restarted, and nothing is refused or counted.
  claim @keeps_all_but(old self, id)
  claim @waiting_since(id) == (old self).waiting_since(id)
  claim @queued_on(id) == (old self).queued_on(id)
  claim @cores == old @cores and @report == old @report and identical(@scorebook, old @scorebook)

  // Only a policy that has the task is told, so it's never left holding a stale ticket unawares.
  claim if succeeds and was != priority and (old self).status(id) is :with_policy(held) {
    next = Ticket { number: @last_ticket, task: id }
    next.number == old @last_ticket + 1
      and @status(id) == :with_policy(next)
      and take_ticket_back.calls.size == 1
      and (every take_ticket_back(_, taken, task) returned _ {
        taken == held and task.priority == was
      })
      and every give_ticket(_, given, task) returned _ {
        given == next and task.priority == priority
      }
  } else {
    @keeps(old self, id) and take_ticket_back never called and give_ticket never called
  }

  claim before give_ticket(_, _, _) { take_ticket_back called }

  @check_supplied(installed.id)
  slot = @slot_of(id)
  if @slots.priority(slot) == priority { return }

  before = @slots.task(slot)
  @slots.set_priority(slot, priority)
  withdrawn = @ticket_for(slot) else return
  take_ticket_back(edit installed, withdrawn, before)

  ticket = Ticket { number: next_ticket(edit @last_ticket), task: id }
  @slots.all[slot].ticket = ticket.number
  installed.policy.priority_changed(ticket, @now)
  give_ticket(edit installed, ticket, @slots.task(slot))
}

// Changes the built-in policy's time slice, whichever policy is in charge. It applies from the next
// tick, and the time that a running task has already had counts toward it.
pub fn Kernel.set_time_slice(edit self, time_slice: Span) {
  claim @options == Options { ..old @options, time_slice }
  claim identical(self, Kernel { ..old self, options: @options })

  @options.time_slice = time_slice
}

// Hands over a batch, decides what each core runs, and then lets `length` pass. Afterward, `cores`
// has the tasks that ran for that time. If a task has now waited past the limit, the built-in
// policy takes over, and the result names that task.
pub fn Kernel.tick<P: Policy>(
  edit self,
  length: Duration,
  edit installed: Installed<P>,
) -> ignorable Starvation? fails Error {
  claim fails
    == (not (old self).accepts(old installed.id) or not 0s <= length <= longest_duration - old @now)
  claim if succeeds { @now == old @now + length }

  // No task is lost, and none has its wait restarted without some time on a core.
  claim every id: TaskId { @carries_over(old self, id) }

  // An invalid choice is never carried out, and a core isn't left idle after a valid one.
  claim @runs_only_valid_choices(old self)
  claim if succeeds and old @in_charge is not none {
    every core in 0..@cores.size { @has_asked_for(core) }
  }

  // A policy's tasks keep running until it says otherwise, even during a handover.
  claim if old @in_charge is not none { @has_only_stopped_when_told(old self) }

  // The built-in policy runs its longest waiters first, so a ticket from before a swap can't bring
  // a task forward.
  claim if old @in_charge is none { @has_started_in_order(old self) }
  claim if old @in_charge is not none { @has_started_backlog_in_order(old self) }

  // It hands over the backlog's first batch, and no more.
  claim every at in 0..old @handover_left() {
    status = @status((old self).in_backlog(at))
    if at >= @full_batch() {
      status is not :with_policy(_)
    } else if succeeds and result is none {
      status != :with_built_in
    }
  }

  claim if succeeds and result is none { @has_advanced_handover(old self) }

  // No core idles while the built-in policy has a task. A fallback only gives it more afterward.
  claim if succeeds and @has_idle_core() {
    every id: TaskId {
      @status(id) != :with_built_in
        or (old @in_charge is not none and @latest_ticket(id) > old @last_void_ticket)
    }
  }

  // Its starts and preemptions go on the card of the term that it began in, even if it ends that.
  claim @has_counted_turns(old self)
  claim @terms_since(old self) == Int(@in_charge != old @in_charge)

  // A policy is thrown out exactly when some task has waited past the limit.
  claim if succeeds and result is none {
    (every id: TaskId { not @is_overdue(id) })
      and @in_charge == old @in_charge
      and @report.last_fallback == old @report.last_fallback
  }

  claim if succeeds and result is some(starvation) {
    @is_overdue(starvation.task)
      and @is_worst(starvation)
      and @in_charge is none
      and starvation.replaced == old @in_charge
      and @report.last_fallback
        == if old @in_charge is none { old @report.last_fallback } else { starvation }
  }

  @check_supplied(installed.id)
  if length < 0s { fail :negative_time }
  if length > longest_duration - @now { fail :out_of_time }

  if @in_charge is none { @schedule_built_in() } else { @schedule(edit installed) }
  @scorebook.current.core_time.add_tick(length, @cores, @line.size)
  @now += length
  @watch()
}

pub fn Kernel.waiting_count(self) -> Size { @line.size }
