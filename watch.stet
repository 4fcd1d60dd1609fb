// The starvation watch.

part of scheduling

// A task that has waited past the limit. If several have, it's the one that has waited longest.
pub data Starvation {
  task: TaskId,
  waited: Duration,
  at: Duration,

  // The policy that was thrown out, or none if the built-in policy was in charge already.
  replaced: PolicyId?,

  // That policy's ticket for the task, or none if the task was never handed over to it.
  ticket: Ticket?,
}

Starvation is Shown {
  fn text(self) -> Text {
    found = "at {@at}, {@task} had waited {@waited}"
    policy = @replaced else return "{found} under the built-in policy"
    "{found}, so the built-in policy took over from policy {policy}"
  }
}

// Falls back to the built-in policy if a task has waited past the limit. That looks at one task,
// however many are waiting, and needs no help from the policy at fault.
fn Kernel.watch(edit self) -> Starvation? {
  claim if result is none {
    identical(self, old self) and every id: TaskId { not @is_overdue(id) }
  }

  claim if result is some(starvation) {
    @is_overdue(starvation.task)
      and @is_worst(starvation)
      and @line.first() == starvation.task.slot
      and @in_charge is none
      and starvation.replaced == old @in_charge
      and @report.last_fallback
        == if old @in_charge is none { old @report.last_fallback } else { starvation }
  }

  claim identical(@slots, old @slots) and @has_idle_core() == (old self).has_idle_core()
  claim @has_kept_score(old self)
  claim @keeps_finished_cards(old self)
  claim @terms_since(old self) == Int(@in_charge != old @in_charge)

  longest = try @line.first()
  waited = @now - @slots.all[longest].since
  if waited <= @options.wait_limit { return none }

  starvation = Starvation {
    task: @slots.id(longest),
    waited,
    at: @now,
    replaced: @in_charge,
    ticket: @ticket_for(longest),
  }

  if @in_charge is not none {
    @put_in_charge(none)
    @begin_term(install_id: none, fallback: starvation)
    @report.last_fallback = starvation
  }

  starvation
}
