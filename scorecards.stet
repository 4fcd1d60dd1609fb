// A scorecard for each term, which is one policy's stretch in charge.

part of scheduling

pub data Scorecard {
  // Terms are numbered from 1. Each install and each fallback ends one and begins the next.
  term: Int,

  // This is none for the built-in policy.
  policy: PolicyId? = none,

  // The id that the term's install returned. The first term has none, and nor has a fallback's.
  install_id: PolicyId? = none,
  began: Span = 0s,
  ended: Duration? = none,
  ended_by: Starvation? = none,

  // These are as of the term's end, or as of now if it hasn't ended.
  still_waiting: Size = 0,
  longest_waiter: Wait? = none,
}

type Scorebook {
  // Who's still waiting is only filled in when this card is read or finished.
  current: Scorecard = Scorecard { term: 1 },
  finished: Deque<Scorecard> = Deque(),
}

// Returns the card of the term that hasn't ended, as of now.
pub fn Kernel.current_card(self) -> Scorecard {
  Scorecard { ..@scorebook.current, still_waiting: @line.size, longest_waiter: @longest_waiter() }
}

// Returns the finished cards that are kept, oldest first, and then the current one.
pub fn Kernel.cards(self) -> List<Scorecard> {
  @scorebook.finished.map(card => card) + [@current_card()]
}

// Finds a card by the id that its install returned. It's none once that card has been dropped.
pub fn Kernel.card_for(self, id: PolicyId) -> Scorecard? {
  if @scorebook.current.install_id == id { return @current_card() }
  for card in @scorebook.finished {
    if card.install_id == id { return card }
  }

  none
}

fn Kernel.longest_waiter(self) -> Wait? {
  slot = try @line.first()
  Wait { task: @slots.id(slot), length: @now - @slots.all[slot].since }
}

// Finishes the current card, and starts one for the policy that has just been put in charge.
fn Kernel.begin_term(edit self, install_id: PolicyId?, fallback: Starvation?) {
  next = Scorecard {
    term: @scorebook.current.term + 1,
    policy: @in_charge,
    install_id,
    began: @now,
  }

  @scorebook.finished.push_back(Scorecard { ..@current_card(), ended: @now, ended_by: fallback })
  if @scorebook.finished.size > @options.kept_cards { @scorebook.finished.pop_front() }
  @scorebook.current = next
}
