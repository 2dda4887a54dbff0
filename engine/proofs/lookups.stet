// The terms in which the network's lookups are proved to find the facts that a probe accepts.
part of network

// Whether a fact belongs in a bucket.
spec fn belongs<F: Fact, Test>(plan: Plan<F, Test>, fact: F, bucket: Bucket<F.Value>) -> Bool {
  opaque
  any index: Index<F.Field> {
    plan.index(fact.kind(), index) == bucket.index and is_key_in(index, bucket.key, fact)
  }
}

spec fn is_key_in<F: Fact>(index: Index<F.Field>, key: [F.Value], fact: F) -> Bool {
  are_values_of(key, index.fields, fact)
    and has_fields(fact, index.required_fields, index.equal_fields)
    and if index.measure is some(measure) { amount_of(fact, measure) is not none }
}

spec fn are_values_of<F: Fact>(values: [F.Value], fields: [F.Field], fact: F) -> Bool {
  values.size == fields.size and every at, field in fields { fact.field(field) == values[at] }
}

// Whether the facts that belong in a bucket are just those that the probe is looking for.
spec fn is_bucket_for<F: Fact, Test>(
  plan: Plan<F, Test>,
  bucket: Bucket<F.Value>,
  probe: Probe<F, Test>,
  before: [F],
) -> Bool {
  opaque
  every fact: F { belongs(plan, fact, bucket) == probe.finds(before, fact) }
}

proof fn key_finds_its_bucket<F: Fact, Test>(
  plan: Plan<F, Test>,
  bucket: Bucket<F.Value>,
  probe: Probe<F, Test>,
  before: [F],
) {
  require plan.index(probe.kind, probe.wanted_index()) == bucket.index,
    bucket.key.size == probe.key.size
  require every at, part in probe.key { part.1.value(before) == bucket.key[at] }
  claim is_bucket_for(plan, bucket, probe, before)
}

proof fn exact_probe_accepts_its_finds<F: Fact, Test>(
  probe: Probe<F, Test>,
  before: [F],
  passes: pure fn(Test, [F.Value]) -> Bool,
) {
  require probe.is_exact
  claim every fact: F {
    if probe.finds(before, fact) { probe.admits(before, fact, passes) }
  }
}

spec fn Network.accepts(
  self,
  probe: Probe<F, Test>,
  facts: [Id<Held<F>>],
  tried: Id<Held<F>>,
  passes: pure fn(Test, [F.Value]) -> Bool,
) -> Bool {
  @held.get(tried) is some(held) and probe.accepts(@held.facts_at(facts), held.fact, passes)
}

// Whether every entry in this bucket is for a fact that the probe is looking for.
spec fn Network.only_has_finds(
  self,
  start: Id<Entry>?,
  probe: Probe<F, Test>,
  facts: [Id<Held<F>>],
) -> Bool {
  every entry: Id<Entry> {
    if @buckets.is_from(start, entry) {
      @buckets.fact(entry) is some(id)
        and @held.get(id) is some(held)
        and probe.finds(@held.facts_at(facts), held.fact)
    }
  }
}

// Whether this is the turn for a goal's match of these facts.
spec fn Network.is_turn_for(self, turn: Turn, goal: Goal, facts: [Id<Held<F>>]) -> Bool {
  turn.priority() == goal.priority
    and turn.rule == goal.rule
    and turn.arrivals.size == facts.size
    and every at, id in facts { @held.get(id)?.arrival == turn.arrivals[at] }
}

spec fn are_distinct<T: Key>(items: [T]) -> Bool {
  every at, item in items {
    every earlier in 0..at { items[earlier] != item }
  }
}
