// Lemmas that restate what's proved of the plan and the network in terms of rules.
part of rete

proof fn network_finds_matches<F: Fact, Test: Key + Copy + Owned, Action: Owned>(
  engine: Engine<F, Test, Action>,
  passes: pure fn(Test, [F.Value]) -> Bool,
) {
  require engine.is_in_step(passes)
  claim every rule: Size, facts: List<F> {
    engine.network.finds(rule, facts, passes) == engine.is_match(rule, facts, engine.held(), passes)
  } by {
    plan.plan_finds_matches(engine.network.plan, engine.rules, rule, facts, engine.held(), passes)
  }
}

proof fn engine_follows_network<F: Fact, Test: Key + Copy + Owned, Action: Owned>(
  before: Engine<F, Test, Action>,
  after: Engine<F, Test, Action>,
  passes: pure fn(Test, [F.Value]) -> Bool,
) {
  require before.is_in_step(passes), after.is_in_step(passes), identical(after.rules, before.rules)
  require after.network.follows(before.network, passes)
  claim after.agenda_follows(before, passes)

  network_finds_matches(before, passes)
}

proof fn only_matches_wait<F: Fact, Test: Key + Copy + Owned, Action: Owned>(
  engine: Engine<F, Test, Action>,
  passes: pure fn(Test, [F.Value]) -> Bool,
) {
  require engine.is_in_step(passes)
  claim engine.agenda_follows(engine, passes)

  network.agenda_only_has_matches(engine.network, passes)
  engine_follows_network(engine, engine, passes)
}

proof fn one_more_change<F: Fact, Test: Key + Copy + Owned, Action: Owned>(
  start: Engine<F, Test, Action>,
  before: Engine<F, Test, Action>,
  after: Engine<F, Test, Action>,
  changes: [Change<F>],
  change: Change<F>,
  passes: pure fn(Test, [F.Value]) -> Bool,
) {
  require identical(before.rules, start.rules), identical(after.rules, start.rules)
  require identical(before.held(), held_after(start.held(), changes))
  require before.agenda_follows_all(start, changes, passes), after.agenda_follows(before, passes)
  claim after.agenda_follows_all(start, changes + [change], passes)

  prove every done in 0..=changes.size { (changes + [change])[..done] == changes[..done] }
  prove every rule: Size, facts: List<F> {
    start.has_gap(rule, facts, changes + [change], passes)
      == (start.has_gap(rule, facts, changes, passes)
        or not start.is_match(rule, facts, before.held(), passes))
  }
}

// The order of the turns is the order that `outranks` describes.
proof fn turns_are_ranks<F: Fact, Test: Key + Copy + Owned, Action: Owned>(
  engine: Engine<F, Test, Action>,
  passes: pure fn(Test, [F.Value]) -> Bool,
) {
  require engine.is_in_step(passes)
  claim every turn: Turn {
    if engine.network.agenda.get(turn) is some(token) {
      engine.network.goal(token)?.rule == turn.rule
        and engine.rules.get(turn.rule)?.priority == turn.priority()
        and turn.arrivals == engine.network.held.ages_of(engine.network.matched(token))
    }
  }

  network.turns_are_matches(engine.network, passes)
}

proof fn first_turn_is_next<F: Fact, Test: Key + Copy + Owned, Action: Owned>(
  engine: Engine<F, Test, Action>,
  passes: pure fn(Test, [F.Value]) -> Bool,
) {
  require engine.is_in_step(passes)
  claim if engine.network.agenda.turns().first() is some(turn)
      and engine.network.agenda.get(turn) is some(token) {
    engine.network.goal(token)?.rule == turn.rule
      and engine.is_next(turn.rule, engine.network.matched(token))
  }

  turns_are_ranks(engine, passes)
}
