// The terms in which the engine's claims are stated. None of this is compiled.
//
// A match is named by its rule's position and its facts. engine/search.stet says when one holds.
part of rete

// A new engine that has no totals is in step, and stays so as long as each call is given the same
// `passes`.
spec fn Engine.is_in_step(self, passes: pure fn(Test, [F.Value]) -> Bool) -> Bool {
  rules.are_valid(@rules)
    and rules.have_no_totals(@rules)
    and @network.plan.is_for(@rules, passes)
    and @network.is_in_step(passes)
}

spec fn Engine.held(self) -> SpecSet<F> { @network.held.set }

spec fn Engine.is_match(
  self,
  rule: Size,
  facts: [F],
  held: SpecSet<F>,
  passes: pure fn(Test, [F.Value]) -> Bool,
) -> Bool {
  rule < @rules.size and search.is_match(@rules[rule], facts, held, passes)
}

spec fn Engine.is_waiting(self, rule: Int, facts: [F]) -> Bool {
  @network.has_on_agenda(rule, facts)
}

// After a change, a match is waiting just if it holds, and either was waiting or didn't hold
// before. So one that has fired stays off the agenda while it holds, and is new if it returns.
spec fn Engine.agenda_follows(
  self,
  before: Engine<F, Test, Action>,
  passes: pure fn(Test, [F.Value]) -> Bool,
) -> Bool {
  every rule: Size, facts: List<F> {
    @is_waiting(rule, facts)
      == (@is_match(rule, facts, @held(), passes)
        and (before.is_waiting(rule, facts) or not @is_match(rule, facts, before.held(), passes)))
  }
}

// The same, after each of these changes in turn.
spec fn Engine.agenda_follows_all(
  self,
  before: Engine<F, Test, Action>,
  changes: [Change<F>],
  passes: pure fn(Test, [F.Value]) -> Bool,
) -> Bool {
  every rule: Size, facts: List<F> {
    @is_waiting(rule, facts)
      == (@is_match(rule, facts, @held(), passes)
        and (before.is_waiting(rule, facts) or before.has_gap(rule, facts, changes, passes)))
  }
}

// The same, once the match that fired has left the agenda.
spec fn Engine.agenda_follows_firing(
  self,
  before: Engine<F, Test, Action>,
  record: Record<F>,
  passes: pure fn(Test, [F.Value]) -> Bool,
) -> Bool {
  every rule: Size, facts: List<F> {
    has_fired = rule == record.rule and facts == record.facts()
    @is_waiting(rule, facts)
      == (@is_match(rule, facts, @held(), passes)
        and ((before.is_waiting(rule, facts) and not has_fired)
          or before.has_gap(rule, facts, record.changes, passes)))
  }
}

// Whether a match doesn't hold just before one of these changes.
spec fn Engine.has_gap(
  self,
  rule: Size,
  facts: [F],
  changes: [Change<F>],
  passes: pure fn(Test, [F.Value]) -> Bool,
) -> Bool {
  any done in 0..changes.size {
    not @is_match(rule, facts, held_after(@held(), changes[..done]), passes)
  }
}

spec fn held_after<F: Fact>(held: SpecSet<F>, changes: [Change<F>]) -> SpecSet<F> {
  last = changes.last() else return held
  earlier = held_after(held, changes[..changes.size - 1])
  match last {
    :add(fact) => if earlier.has(fact) { earlier } else { earlier.with_key(fact) }
    :retract(fact) => if earlier.has(fact) { earlier.without(fact) } else { earlier }
  }
}

// A fact that was held throughout keeps its origin and its age. Any other comes from this firing.
spec fn Engine.facts_follow(
  self,
  before: Engine<F, Test, Action>,
  changes: [Change<F>],
  number: Size,
) -> Bool {
  identical(@held(), held_after(before.held(), changes)) and every fact: F {
    if before.held().has(fact) and not changes.has(:retract(fact)) {
      @network.held.find(fact) == before.network.held.find(fact)
    } else {
      not @held().has(fact) or @origin_of(fact) == :concluded(number)
    }
  }
}

// Each change is made in turn, just as `add` or `retract` would. So each new fact is the newest.
spec fn Engine.ages_follow(
  self,
  before: Engine<F, Test, Action>,
  changes: [Change<F>],
  number: Size,
) -> Bool {
  any trail: Trail<Facts<F>> {
    are_steps(trail.states, before.network.held, @network.held, changes, number)
  }
}

spec fn are_steps<F: Fact>(
  states: [Facts<F>],
  first: Facts<F>,
  last: Facts<F>,
  changes: [Change<F>],
  number: Size,
) -> Bool {
  states.size == changes.size + 1
    and identical(states[0], first)
    and identical(states[changes.size], last)
    and every at, change in changes { is_step(states[at], states[at + 1], change, number) }
}

spec fn is_step<F: Fact>(
  before: Facts<F>,
  after: Facts<F>,
  change: Change<F>,
  number: Size,
) -> Bool {
  opaque
  match change {
    :add(fact) => after.has_added(before, fact, :concluded(number))
    :retract(fact) => after.has_retracted(before, fact)
  }
}

spec fn Engine.origin_of(self, fact: F) -> Origin? { @network.held.find(fact)?.origin }

spec fn Engine.has_origins_in(self, record: Record<F>) -> Bool {
  every support in record.supports { @origin_of(support.fact) == support.origin }
}

// Whether firing the next match any number of times, and doing nothing else, leads here from
// `start`.
spec fn Engine.comes_by_firings<F: Fact, Test: Key + Copy + Owned, Action: Owned, E>(
  self,
  start: Engine<F, Test, Action>,
  passes: pure fn(Test, [F.Value]) -> Bool,
  act: pure fn(Action, Match<F>) -> List<Change<F>> fails E,
) -> Bool {
  any trail: Trail<Engine<F, Test, Action>> {
    @is_reached_through(trail.states, start, passes, act)
  }
}

// The states that something has been through. A plain List in an `any` would have a limit on its
// size.
spec data Trail<State> { states: List<State> }

spec fn Engine.is_reached_through<F: Fact, Test: Key + Copy + Owned, Action: Owned, E>(
  self,
  states: [Engine<F, Test, Action>],
  start: Engine<F, Test, Action>,
  passes: pure fn(Test, [F.Value]) -> Bool,
  act: pure fn(Action, Match<F>) -> List<Change<F>> fails E,
) -> Bool {
  states.size > 0
    and identical(states[0], start)
    and identical(states[states.size - 1], self)
    and every at in 1..states.size { states[at].has_fired_next(states[at - 1], passes, act) }
}

// The last record is of the match that was next, and of what its action returned. That match has
// left the agenda, and then the recorded changes have been made.
spec fn Engine.has_fired_next<F: Fact, Test: Key + Copy + Owned, Action: Owned, E>(
  self,
  before: Engine<F, Test, Action>,
  passes: pure fn(Test, [F.Value]) -> Bool,
  act: pure fn(Action, Match<F>) -> List<Change<F>> fails E,
) -> Bool {
  opaque
  identical(@rules, before.rules)
    and @has_history_of(before)
    and @firing_count() == before.firing_count() + 1
    and @history.records.last() is some(record)
    and before.is_match(record.rule, record.facts(), before.held(), passes)
    and before.is_next(record.rule, record.facts())
    and before.has_origins_in(record)
    and @has_changes_of(act, record)
    and @facts_follow(before, record.changes, before.firing_count())
    and @ages_follow(before, record.changes, before.firing_count())
    and @agenda_follows_firing(before, record, passes)
}

// Whether `act` succeeds for a record's match, and returns that record's changes.
spec fn Engine.has_changes_of<F: Fact, Test: Key + Copy + Owned, Action: Owned, E>(
  self,
  act: pure fn(Action, Match<F>) -> List<Change<F>> fails E,
  record: Record<F>,
) -> Bool {
  @rules.get(record.rule) is some(rule)
    and act(
      rule.action,
      matches.describe_match(rule, record.facts(), record.values()),
    ) returns changes
    and changes == record.changes
}

spec fn Engine.next_action_fails<F: Fact, Test: Key + Copy + Owned, Action: Owned, E>(
  self,
  act: pure fn(Action, Match<F>) -> List<Change<F>> fails E,
  error: E,
) -> Bool {
  @line().first() is some(next)
    and @rules.get(next.rule) is some(rule)
    and act(rule.action, matches.describe_match(rule, next.facts, next.totals)) fails other
    and identical(other, error)
}

// Whether every earlier record is still there, unchanged.
spec fn Engine.has_history_of(self, before: Engine<F, Test, Action>) -> Bool {
  @history.records.extends(before.history.records)
}

// Whether a match is waiting, and outranks every other that is.
spec fn Engine.is_next(self, rule: Size, facts: [F]) -> Bool {
  @is_waiting(rule, facts) and every other_rule: Size, other_facts: List<F> {
    if @is_waiting(other_rule, other_facts) and (other_rule != rule or other_facts != facts) {
      @outranks(rule, facts, other_rule, other_facts)
    }
  }
}

// The higher priority wins, then the rule that's listed first, and then the older facts.
spec fn Engine.outranks(self, rule: Int, facts: [F], other_rule: Int, other_facts: [F]) -> Bool {
  priority = @rules.get(rule)?.priority else return false
  other_priority = @rules.get(other_rule)?.priority else return false
  if priority != other_priority { return priority > other_priority }
  if rule != other_rule { return rule < other_rule }
  @network.held.ages_of(facts) < @network.held.ages_of(other_facts)
}

spec data Waiting<F> { rule: Int, facts: List<F>, totals: List<Int> }

// The matches that `agenda` lists and `agenda_size` counts.
spec fn Engine.line(self) -> [Waiting<F>] {
  @network.agenda.turns().map(turn => {
    if @network.agenda.get(turn) is some(token) and @network.goal(token) is some(goal) {
      Waiting { rule: goal.rule, facts: @network.matched(token), totals: @network.totals_of(token) }
    } else {
      Waiting { rule: -1, facts: [], totals: [] }
    }
  })
}

// Those are the waiting matches, once each, and in order of rank.
pub proof fn line_is_the_agenda<F: Fact, Test: Key + Copy + Owned, Action: Owned>(
  engine: Engine<F, Test, Action>,
  passes: pure fn(Test, [F.Value]) -> Bool,
) {
  require engine.is_in_step(passes)
  claim every next in engine.line() { engine.is_waiting(next.rule, next.facts) }
  claim every rule: Size, facts: List<F> {
    if engine.is_waiting(rule, facts) {
      any next in engine.line() { next.rule == rule and next.facts == facts }
    }
  }

  claim every at, later in engine.line() {
    every earlier in engine.line()[..at] {
      engine.outranks(earlier.rule, earlier.facts, later.rule, later.facts)
    }
  }

  turns_are_ranks(engine, passes)
}

spec fn Engine.is_recorded(self, firing: Firing<F, Test>) -> Bool {
  @history.records.get(firing.number) is some(record)
    and @rules.get(record.rule) is some(rule)
    and firing.describes(rule, record)
}

// Whether these are a firing and just those that led to it, earliest first.
spec fn Engine.is_trace_of(self, steps: [Firing<F, Test>], last: Size) -> Bool {
  (every step in steps { @is_recorded(step) })
    and @history.is_trace(steps.map(step => step.number), last)
}
