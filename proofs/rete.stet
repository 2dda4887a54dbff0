// Lemmas that restate what's proved of the plan and the network in terms of rules.
part of rete

proof fn network_finds_matches<F: Fact, Test: Key + Copy + Owned, Action: Owned>(
  engine: Engine<F, Test, Action>,
  passes: pure fn(Test, [F.Value]) -> Bool,
) {
  require engine.is_in_step(passes)
  claim every rule: Size, facts: List<F> {
    engine.network.finds(rule, facts, passes) == engine.is_match(rule, facts, engine.held(), passes)
  } by {
    plan.plan_finds_matches(engine.network.plan, engine.rules, rule, facts, engine.held(), passes)
  }
}

proof fn engine_follows_network<F: Fact, Test: Key + Copy + Owned, Action: Owned>(
  before: Engine<F, Test, Action>,
  after: Engine<F, Test, Action>,
  passes: pure fn(Test, [F.Value]) -> Bool,
) {
  require before.is_in_step(passes), after.is_in_step(passes), identical(after.rules, before.rules)
  require after.network.follows(before.network, passes)
  claim after.agenda_follows(before, passes)

  network_finds_matches(before, passes)
  network_finds_matches(after, passes)
  unfold after.network.follows(before.network, passes)
}
