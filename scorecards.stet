// A scorecard for each term, which is one policy's stretch in charge.

part of scheduling

pub data Scorecard {
  // Terms are numbered from 1. Each install and each fallback ends one and begins the next.
  term: Int,

  // This is none for the built-in policy.
  policy: PolicyId? = none,

  // The id that the term's install returned. The first term has none, and nor has a fallback's.
  install_id: PolicyId? = none,
  began: Span = 0s,
  ended: Duration? = none,
  ended_by: Starvation? = none,
  core_time: CoreTime = CoreTime {},
  preemptions: Int = 0,
  refusals: RefusalCounts = RefusalCounts {},

  // The waits that ended in this term because their tasks started. One that began in an earlier
  // term is inherited, and any other is urgent or ordinary by the option `urgent_priority`.
  inherited: Waits = Waits {},
  urgent: Waits = Waits {},
  ordinary: Waits = Waits {},

  // How many waits ended because their tasks blocked or exited.
  abandoned: Int = 0,

  // These are as of the term's end, or as of now if it hasn't ended.
  still_waiting: Size = 0,
  longest_waiter: Wait? = none,
}

Scorecard is Shown {
  fn text(self) -> Text {
    policy = if @policy is some(id) { "policy {id}" } else { "the built-in policy" }
    period = if @ended is some(ended) { "from {@began} to {ended}" } else { "since {@began}" }
    cause = if @ended_by is some(starvation) { ", when {starvation.task} starved" } else { "" }
    longest = if @longest_waiter is some(wait) { ", longest {wait}" } else { "" }
    [
      "Term {@term}: {policy}, {period}{cause}",
      "  core time: {@core_time.busy} busy, {@core_time.wasted} wasted, {@core_time.spare} spare",
      "  preemptions: {@preemptions}, refusals: {@refusals}",
      "  inherited: {@inherited}",
      "  urgent: {@urgent}",
      "  ordinary: {@ordinary}",
      "  abandoned: {@abandoned}, still waiting: {@still_waiting}{longest}",
    ].join("\n")
  }
}

// Once a tick has filled its cores, those with a task are busy for its length. One idle core for
// each waiting task is wasted, and any others are spare. A total that's too large for a Duration
// stays at the longest one.
pub data CoreTime { busy: Duration = 0s, wasted: Duration = 0s, spare: Duration = 0s }

fn CoreTime.add_tick(edit self, length: Duration, cores: [Core], waiting: Size) {
  idle = cores.count(core => core.running is none)
  wasted = min(idle, waiting)
  @busy += length * (cores.size - idle)
  @wasted += length * wasted
  @spare += length * (idle - wasted)
}

// How many answers were refused for each kind of Fault.
pub data RefusalCounts {
  no_such_core: Int = 0,
  unknown_ticket: Int = 0,
  stale_ticket: Int = 0,
  wrong_core: Int = 0,
}

RefusalCounts is Shown {
  fn text(self) -> Text {
    reasons = [
      (@no_such_core, "a core that doesn't exist"),
      (@unknown_ticket, "a ticket that was never issued"),
      (@stale_ticket, "a stale ticket"),
      (@wrong_core, "the wrong core"),
    ].filter_map(((count, reason)) => if count > 0 { "{count} for {reason}" } else { none })
    if reasons.is_empty() { "0" } else { reasons.join(", ") }
  }
}

fn RefusalCounts.add(edit self, fault: Fault) {
  match fault {
    :no_such_core(_) => @no_such_core += 1
    :unknown_ticket(_) => @unknown_ticket += 1
    :stale_ticket(_) => @stale_ticket += 1
    :wrong_core(_) => @wrong_core += 1
  }
}

type Scorebook {
  urgent_priority: Int,

  // Who's still waiting is only filled in when this card is read or finished.
  current: Scorecard = Scorecard { term: 1 },

  // These are behind pointers, so that a long history can grow without a long pause.
  finished: Deque<Frozen<Scorecard>> = Deque(),

  // How many waits began before the current term. The time can't say which those are, since
  // several terms can share an instant.
  earlier_arrivals: Int = 0,
}

// Counts a wait whose task is starting. `arrivals_before` is how many waits began before it did.
inline fn Scorebook.add_wait(edit self, wait: Wait, priority: Int, arrivals_before: Int) {
  edit group = if arrivals_before < @earlier_arrivals {
    @current.inherited
  } else if priority <= @urgent_priority {
    @current.urgent
  } else {
    @current.ordinary
  }

  group.add(wait)
}

// Returns the card of the term that hasn't ended, as of now.
pub fn Kernel.current_card(self) -> Scorecard {
  longest_waiter = @line.first().map(slot => @slots.wait(slot, @now))
  Scorecard { ..@scorebook.current, still_waiting: @line.size, longest_waiter }
}

// Returns the finished cards that are kept, oldest first, and then the current one.
pub fn Kernel.cards(self) -> List<Scorecard> {
  spec term = @scorebook.current.term

  claim result.size == min(term, @options.kept_cards + 1)
  claim every at in 0..result.size - 1 { @card_of(term - (result.size - 1 - at)) == result[at] }

  @scorebook.finished.map(card => card) + [@current_card()]
}

// Finds a card by the id that its install returned. It's none once that card has been dropped.
pub fn Kernel.card_for(self, id: PolicyId) -> Scorecard? {
  if @scorebook.current.install_id == id { return @current_card() }
  for card in @scorebook.finished {
    if card.install_id == id { return card }
  }

  none
}

// Finishes the current card, and starts one for the policy that has just been put in charge.
fn Kernel.begin_term(edit self, install_id: PolicyId?, fallback: Starvation?) {
  claim @terms_since(old self) == 1 and @keeps_finished_cards(old self)
  claim @has_kept_score(old self)
  claim if @card_of(old @scorebook.current.term) is some(card) {
    card.ended == @now and card.adds_up(@now, @options.core_count)
  }

  next = Scorecard {
    term: @scorebook.current.term + 1,
    policy: @in_charge,
    install_id,
    began: @now,
  }

  finished = Scorecard { ..@current_card(), ended: @now, ended_by: fallback }
  @scorebook.finished.push_back(Frozen.of(finished))
  if @scorebook.finished.size > @options.kept_cards { @scorebook.finished.pop_front() }
  @scorebook.current = next
  @scorebook.earlier_arrivals = @line.arrivals()
}
