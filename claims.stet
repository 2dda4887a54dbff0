// The terms in which the engine's claims are stated. None of this is compiled.
//
// A match is named by its rule's position and its facts. engine/search.stet says when one holds.
part of rete

// A new engine is in step, and stays so as long as each call is given the same `passes`.
spec fn Engine.is_in_step(self, passes: pure fn(Test, [F.Value]) -> Bool) -> Bool {
  rules.are_valid(@rules) and @network.plan.is_for(@rules, passes) and @network.is_in_step(passes)
}

spec fn Engine.held(self) -> SpecSet<F> { @network.held.set }

spec fn Engine.is_match(
  self,
  rule: Size,
  facts: [F],
  held: SpecSet<F>,
  passes: pure fn(Test, [F.Value]) -> Bool,
) -> Bool {
  rule < @rules.size and search.is_match(@rules[rule], facts, held, passes)
}

spec fn Engine.is_waiting(self, rule: Size, facts: [F]) -> Bool {
  @network.has_on_agenda(rule, facts)
}

// After a change, a match is waiting just if it holds, and either was waiting or didn't hold
// before. So one that has fired stays off the agenda while it holds, and is new if it returns.
spec fn Engine.agenda_follows(
  self,
  before: Engine<F, Test, Action>,
  passes: pure fn(Test, [F.Value]) -> Bool,
) -> Bool {
  every rule: Size, facts: List<F> {
    @is_waiting(rule, facts)
      == (@is_match(rule, facts, @held(), passes)
        and (before.is_waiting(rule, facts) or not @is_match(rule, facts, before.held(), passes)))
  }
}
