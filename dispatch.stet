// How a tick decides what each core runs, under a supplied policy or the built-in one.

part of scheduling

fn Kernel.schedule<P: Policy>(edit self, edit installed: Installed<P>) {
  require @in_charge is not none
  claim every id: TaskId { @carries_over(old self, id) }
  claim @runs_only_valid_choices(old self)
  claim @has_started_backlog_in_order(old self)
  claim every core in 0..@cores.size { @has_asked_for(core) }
  claim @has_only_stopped_when_told(old self)
  claim @has_advanced_handover(old self)
  claim every at in 0..old @backlog {
    status = @status((old self).in_backlog(at))
    if at >= @full_batch() { status is not :with_policy(_) } else { status != :with_built_in }
  }

  claim if @has_idle_core() {
    every id: TaskId { @status(id) != :with_built_in }
  }

  claim @has_kept_score(old self)
  claim @has_done_bookkeeping(old self)

  @hand_over_batch(edit installed)

  // All preemptions come first, so that any core can pick any of the preempted tasks.
  @preempt(edit installed)
  @fill_idle_cores(edit installed)
}

// The loops over cores and batches are `simd` for its faster bit instructions, and not for vectors.
simd fn Kernel.preempt<P: Policy>(edit self, edit installed: Installed<P>) {
  require @in_charge is not none
  claim @has_only_preempted(old self) and @has_only_stopped_when_told(old self)
  claim @line.passed == old @line.passed
  claim @has_kept_score(old self)
  claim @has_done_bookkeeping(old self)

  for core in 0..@cores.size {
    id = @preemptible_task(core) else continue
    task = @running_task(id.slot)
    if ask_to_preempt(edit installed, task, @now - task.since) {
      @requeue(id, core, edit installed)
    }
  }
}

// A task that was started in a tick of no length keeps its core until time has passed. Otherwise it
// could begin a new wait without having run, and the watch would never see it starve.
inline fn Kernel.preemptible_task(self, core: Size) -> TaskId? {
  id = try @cores[core].running
  if @slots.all[id.slot].since < @now { id } else { none }
}

inline fn Kernel.requeue<P: Policy>(
  edit self,
  id: TaskId,
  core: Size,
  edit installed: Installed<P>,
) {
  proved require @in_charge is not none and @cores.get(core)?.running == id
  claim @has_just_queued(id) and @keeps_all_but(old self, id)
  claim @has_kept_score(old self)
  claim @has_done_bookkeeping(old self)

  @stop(id.slot, core)
  @begin_wait(id.slot)
  @scorebook.current.preemptions += 1
  @offer(id.slot, edit installed)
}

simd fn Kernel.fill_idle_cores<P: Policy>(edit self, edit installed: Installed<P>) {
  // The policy has a task from ahead of the backlog for every core.
  proved require @backlog == 0 or @line.passed >= @cores.size
  claim @has_only_run_chosen(old self)
  claim @has_started_backlog_in_order(old self)
  claim every core in 0..@cores.size { @has_asked_for(core) }
  claim @backlog <= old @backlog and (@backlog == 0 or not @has_idle_core())
  claim @has_kept_score(old self)
  claim @has_done_bookkeeping(old self)
  claim @has_only_started(old self)

  for core in 0..@cores.size {
    invariant @has_only_started(old self)
    invariant @has_only_run_chosen(old self)
    invariant @has_reported_refusals(old self)
    invariant @has_started_backlog_in_order(old self)
    invariant every filled in 0..core { @has_asked_for(filled) }
    invariant @backlog <= old @backlog
    invariant @backlog == 0 or @line.passed >= @cores.size - core
    invariant @backlog == 0 or every filled in 0..core { @cores[filled].running is not none }

    proof policy_has_front_of_line(self)
    if @cores[core].running is none { @fill(core, edit installed) }
  }
}

// A task that's ahead of the backlog has been handed over, and has waited at least as long.
proof fn policy_has_front_of_line(kernel: Kernel) {
  claim if kernel.backlog > 0 and kernel.line.passed > 0 { kernel.policy_has_longest_waiter() }

  if kernel.backlog > 0 and kernel.line.passed > 0 {
    prove kernel.status(kernel.slots.id(kernel.line.waiters[0].slot)) is :with_policy(_)
  }
}

// Finds a task for an idle core.
inline fn Kernel.fill<P: Policy>(edit self, core: Size, edit installed: Installed<P>) {
  proved require core < @cores.size

  // A handover never leaves a policy with no choice but to start a task out of turn.
  proved require @backlog == 0 or @policy_has_longest_waiter()
  claim @has_only_started(old self)
  claim @has_only_run_chosen(old self)
  claim @has_started_backlog_in_order(old self)
  claim @has_asked_for(core)
  claim every give_refusal(_, refusal) returned _ {
    refusal.policy == installed.id and refusal.at == @now and refusal.core == core
  }

  claim @backlog <= old @backlog and (@backlog == 0 or @cores[core].running is not none)
  claim @keeps_other_cores(old self, core)
  claim @line.passed >= old @line.passed - 1
  claim @has_kept_score(old self)
  claim @has_done_bookkeeping(old self)

  choice = ask_to_pick(edit installed, core, @cores)
  if installed.policy.slot_to_prefetch(core) is some(slot) { @slots.all.prefetch(slot) }
  if @carry_out_choice(core, choice) is some(fault) {
    @refuse(core, fault, edit installed)
  } else if choice is not :idle {
    return
  }

  if @backlog > 0 { @fill_from_backlog(core) }
}

// The built-in policy runs its longest waiter. It never takes one of the other policy's tasks,
// since that policy would be left holding a stale ticket through no fault of its own.
fn Kernel.fill_from_backlog(edit self, core: Size) {
  proved require @backlog > 0
  claim @backlog == old @backlog - 1 and @line.passed == old @line.passed
  claim @has_counted_turns(old self)
  claim @cores[core].running is some(id)
    and (old self).status(id) == :with_built_in
    and @keeps_all_but(old self, id)
  claim @has_only_started(old self)
  claim @has_started_backlog_in_order(old self)
  claim @keeps_other_cores(old self, core)

  @backlog -= 1
  slot = @line.step(later => @slots.all.prefetch(later))
  @line.remove(@slots.place(slot))
  start(edit @slots, slot, edit @cores, core, @now, @line, edit @scorebook)
}

fn Kernel.schedule_built_in(edit self) {
  proved require @in_charge is none
  claim @has_counted_turns(old self)
  claim @has_started_in_order(old self)
  claim every id: TaskId { @carries_over(old self, id) }
  claim if @has_idle_core() {
    every id: TaskId { @status(id) != :with_built_in }
  }

  @end_time_slices()
  @fill_from_line()
}

simd fn Kernel.end_time_slices(edit self) {
  claim @has_only_preempted(old self)
  claim @has_counted_turns(old self)

  for core in 0..@cores.size {
    id = @preemptible_task(core) else continue
    if @now.micros() - @slots.all[id.slot].since.micros() >= @options.time_slice.micros() {
      @stop(id.slot, core)
      @begin_wait(id.slot)
      @scorebook.current.preemptions += 1
    }
  }
}

// The built-in policy has every waiting task, so its queue is the line.
simd fn Kernel.fill_from_line(edit self) {
  proved require @in_charge is none
  claim @has_started_in_order(old self)
  claim @line.size == 0 or not @has_idle_core()
  claim @has_counted_turns(old self)
  claim @has_only_started(old self)

  for core in 0..@cores.size {
    invariant every filled in 0..core { @cores[filled].running is not none }

    if @line.size == 0 { return }
    if @cores[core].running is none { @start_longest_waiter(core) }
  }
}

inline fn Kernel.start_longest_waiter(edit self, core: Size) {
  proved require @in_charge is none
  claim @has_started_in_order(old self)
  claim @has_only_started(old self)

  slot = @line.pop_first(later => @slots.all.prefetch(later)) else panic("a task is waiting")
  start(edit @slots, slot, edit @cores, core, @now, @line, edit @scorebook)
}
