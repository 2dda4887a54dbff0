// Keeps the agenda in step with the facts.
//
// Between calls, each token is in one of these states, by its node:
// - At a join, it waits in its bucket, and has children for each fact there that fits.
// - At an absence that holds, it waits in its bucket, and has children.
// - At an absence that doesn't, it's listed under the oldest entry that blocks it, and has none.
// - At the end of a rule, it's a match, and is on the agenda unless it has fired.
//
// A match keeps its token for as long as it holds, and is only put on the agenda when that token is
// made. That's why it can't fire twice, and why it's new if it lapses and returns.
part proofs/lookups

import ./agenda { Agenda, Turn }
import ./arena { Id }
import ./buckets { Bucket, Buckets, Entry }
import ./chains { Chains }
import ./facts { Facts, Held }
import ./history { Origin }
import ./plan { Goal, Node, Place, PlacedCheck, Plan, Probe }
import ./rules { Fact }
import ./tokens { Token, Tokens }

pub type Network<F: Fact, Test: Key + Copy + Owned> {
  plan: Plan<F, Test>,
  pub readonly held: Facts<F> = Facts.new(),
  buckets: Buckets<F.Value, Held<F>, Token> = Buckets.new(),
  tokens: Tokens<Held<F>> = Tokens.new(),
  blocked: Chains<Entry, Token> = Chains.new(),
  pub readonly agenda: Agenda<Id<Token>> = Agenda.new(),
}

pub fn Network.new(
  take plan: Plan<F, Test>,
  passes: pure fn(Test, [F.Value]) -> Bool,
) -> Network<F, Test> {
  claim every fact: F { not result.held.set.has(fact) }

  var network = Network<F, Test> { plan }
  network.tokens.spawn(network.plan.roots, none, none)
  network.propagate(passes)
  network
}

// Returns the rule's position and the facts of a token that's on the agenda.
pub fn Network.match_of(self, token: Id<Token>) -> (Size, List<Held<F>>) {
  :complete(goal) = @node_of(token).step else panic("the agenda only has complete matches")
  (goal.rule, @tokens.facts_of(token).map(id => @held.at(id)))
}

// Takes a match off the agenda. Its token stays, so it isn't found again.
pub fn Network.mark_fired(edit self, turn: Turn) { @agenda.remove(turn) }

// Returns false if the fact is already held.
pub fn Network.add(
  edit self,
  take fact: F,
  origin: Origin,
  passes: pure fn(Test, [F.Value]) -> Bool,
) -> Bool {
  claim result == not (old @held).set.has(old fact) and @held.has_added(old @held, old fact, origin)

  id = @held.add(fact, origin) else return false

  // The fact is shown to the tokens that are already waiting, and only then are new ones sent to
  // find it in its buckets. So a fact that fits two patterns of a rule makes each match once.
  var joined = List<Id<Token>>(), stopped = List<(Id<Token>, Id<Entry>)>()
  for bucket in @buckets_for(@held.at(id).fact) {
    bucket_id = @buckets.open(bucket)
    entry = @buckets.add_entry(bucket_id, id)
    var next = @buckets.first_waiter(bucket_id)
    while next is some(token) {
      match @node_of(token).step {
        :join(probe) => if @fits(probe, @tokens.facts_of(token), id, passes) { joined.push(token) }
        :absent(probe) => if @fits(probe, @tokens.facts_of(token), id, passes) {
          stopped.push((token, entry))
        }
        :complete(_) => panic("a complete match waits for nothing")
      }

      next = @buckets.waiter_after(token)
    }
  }

  // Blocking a token discards its descendants, which may be in either list. They have to be told
  // apart before any token is made, since that reuses their ids.
  for (token, entry) in stopped {
    if not @tokens.has(token) { continue }
    @discard_below(token)
    @buckets.stop_waiting(token)
    @blocked.append(entry, token)
  }

  joined.retain(token => @tokens.has(token))
  for token in joined { @pass(token, id) }
  @propagate(passes)
  true
}

// Returns false if the fact isn't held.
pub fn Network.retract(edit self, fact: F, passes: pure fn(Test, [F.Value]) -> Bool) -> Bool {
  claim result == (old @held).set.has(fact) and @held.has_retracted(old @held, fact)

  id = @held.id_of(fact) else return false
  while @tokens.any_holder_of(id) is some(token) {
    @discard_below(token)
    @discard_leaf(token)
  }

  while @buckets.any_entry_of(id) is some(entry) {
    // The older entries have already been tried, so no token ever tries the same one twice.
    while @blocked.pop_first(entry) is some(token) {
      :absent(probe) = @node_of(token).step else panic("only an absence blocks a token")
      blocker = @first_fit(probe, @tokens.facts_of(token), @buckets.entry_after(entry), passes)
      @block_or_pass(token, @buckets.bucket_of(entry), blocker)
    }

    @buckets.remove_entry(entry)
  }

  // The tokens that were let through go on only now, when they can no longer find the fact.
  @held.remove(id)
  @propagate(passes)
  true
}

// Shows each fresh token to its node, until there are none left.
fn Network.propagate(edit self, passes: pure fn(Test, [F.Value]) -> Bool) {
  while @tokens.pop_fresh() is some(token) {
    facts = @tokens.facts_of(token)
    node = @plan.nodes[@tokens.node_of(token)]
    match node.step {
      :join(probe) => {
        bucket = @buckets.open(@bucket_for(probe, facts))
        @buckets.wait(bucket, token)
        var rest = @buckets.first_entry(bucket)
        while @first_fit(probe, facts, rest, passes) is some(entry) {
          @tokens.spawn(node.next, token, @buckets.fact_of(entry))
          rest = @buckets.entry_after(entry)
        }
      }
      :absent(probe) => {
        bucket = @buckets.open(@bucket_for(probe, facts))
        blocker = @first_fit(probe, facts, @buckets.first_entry(bucket), passes)
        @block_or_pass(token, bucket, blocker)
      }
      :complete(goal) => @agenda.add(@turn_for(goal, facts), token)
    }
  }
}

fn Network.block_or_pass(
  edit self,
  token: Id<Token>,
  bucket: Id<Bucket<F.Value>>,
  blocker: Id<Entry>?,
) {
  if blocker is some(entry) {
    @blocked.append(entry, token)
  } else {
    @buckets.wait(bucket, token)
    @pass(token, none)
  }
}

fn Network.pass(edit self, token: Id<Token>, fact: Id<Held<F>>?) {
  @tokens.spawn(@plan.nodes[@tokens.node_of(token)].next, token, fact)
}

fn Network.discard_below(edit self, token: Id<Token>) {
  while @tokens.leaf_below(token) is some(leaf) { @discard_leaf(leaf) }
}

fn Network.discard_leaf(edit self, token: Id<Token>) {
  if @node_of(token).step is :complete(goal) {
    @agenda.remove(@turn_for(goal, @tokens.facts_of(token)))
  }

  @buckets.stop_waiting(token)
  _ = @blocked.remove(token)
  @tokens.remove_leaf(token)
}

fn Network.node_of(self, token: Id<Token>) -> read Node<F, Test> {
  @plan.nodes[@tokens.node_of(token)]
}

fn Network.turn_for(self, goal: Goal, facts: [Id<Held<F>>]) -> Turn {
  claim @is_turn_for(result, goal, facts)

  Turn.new(goal.priority, goal.rule, facts.map(id => @held.at(id).arrival))
}

fn Network.bucket_for(self, probe: Probe<F, Test>, facts: [Id<Held<F>>]) -> Bucket<F.Value> {
  claim if @held.has_all(facts) and @plan.index(probe.kind, probe.fields()) == probe.index {
    is_bucket_for(@plan, result, probe, @held.facts_at(facts))
  }

  key = probe.key.map(((_, source)) => match source {
    :constant(value) => value
    :place(place) => @value_at(facts[place.pattern], place)
  })

  bucket = Bucket { index: probe.index, key }
  proof if @held.has_all(facts) and @plan.index(probe.kind, probe.fields()) == probe.index {
    key_finds_its_bucket(@plan, bucket, probe, @held.facts_at(facts))
  }

  bucket
}

// Searches the rest of a bucket, beginning with `start`.
fn Network.first_fit(
  self,
  probe: Probe<F, Test>,
  facts: [Id<Held<F>>],
  start: Id<Entry>?,
  passes: pure fn(Test, [F.Value]) -> Bool,
) -> Id<Entry>? {
  spec can_tell = @held.has_all(facts) and @only_has_finds(start, probe, facts)

  claim if can_tell and result is some(found) {
    @buckets.is_from(start, found)
      and @buckets.fact(found) is some(id)
      and @accepts(probe, facts, id, passes)
  }

  // It skips none that fits.
  claim if can_tell {
    every other: Id<Entry> {
      if @buckets.is_from(start, other)
          and @buckets.fact(other) is some(id)
          and @accepts(probe, facts, id, passes) {
        @buckets.is_from(result, other)
      }
    }
  }

  var entry = try start
  while not @fits(probe, facts, @buckets.fact_of(entry), passes) {
    invariant entry == start or @buckets.is_from(start, entry)
    invariant if can_tell {
      every other: Id<Entry> {
        if @buckets.is_from(start, other)
            and @buckets.fact(other) is some(id)
            and @accepts(probe, facts, id, passes) {
          @buckets.is_from(entry, other)
        }
      }
    }

    entry = try @buckets.entry_after(entry)
  }

  entry
}

// Whether a fact from the probe's bucket fits the rest of the pattern, and passes its checks.
fn Network.fits(
  self,
  probe: Probe<F, Test>,
  facts: [Id<Held<F>>],
  candidate: Id<Held<F>>,
  passes: pure fn(Test, [F.Value]) -> Bool,
) -> Bool {
  claim if @held.has_all(facts)
      and @held.get(candidate) is some(held)
      and probe.finds(@held.facts_at(facts), held.fact) {
    result == @accepts(probe, facts, candidate, passes)
  }

  fact = @held.at(candidate).fact
  probe.required_fields.all(field => fact.field(field) is not none)
    and probe.equal_fields.all(((left, right)) => fact.field(left) == fact.field(right))
    and probe.checks.all(check => @passes_check(check, facts, candidate, passes))
}

fn Network.passes_check(
  self,
  check: PlacedCheck<F, Test>,
  facts: [Id<Held<F>>],
  candidate: Id<Held<F>>,
  passes: pure fn(Test, [F.Value]) -> Bool,
) -> Bool {
  claim if @held.has_all(facts) and @held.get(candidate) is some(held) {
    result == check.holds(@held.facts_at(facts), held.fact, passes)
  }

  values = check.arguments.map(place => {
    @value_at(if place.pattern < facts.size { facts[place.pattern] } else { candidate }, place)
  })

  prove if @held.has_all(facts) and @held.get(candidate) is some(held) {
    check.arguments
        .map(place => place.value(@held.facts_at(facts), held.fact))
        .filter_map(value => value)
      == values
  }

  passes(check.test, values)
}

fn Network.value_at(self, fact: Id<Held<F>>, place: Place<F>) -> F.Value {
  claim @held.get(fact) is some(held) and held.fact.field(place.field) == result

  @held.at(fact).fact.field(place.field) else panic("a fact has the fields that its pattern names")
}

// A fact that lacks one of an index's fields isn't in that index.
fn Network.buckets_for(self, fact: F) -> List<Bucket<F.Value>> {
  claim every bucket: Bucket<F.Value> { result.has(bucket) == belongs(@plan, fact, bucket) }
  claim are_distinct(result)

  indexes = @plan.indexes.get(fact.kind()) else return []
  var buckets = List<Bucket<F.Value>>()
  for fields, index in indexes {
    invariant are_distinct(buckets)
    invariant every bucket: Bucket<F.Value> {
      buckets.has(bucket) == any done: List<F.Field> {
        indexes.get(done) == bucket.index
          and not _rest.has(done)
          and are_values_of(bucket.key, done, fact)
      }
    }

    key = fields.filter_map(field => fact.field(field))
    prove every values: List<F.Value> {
      are_values_of(values, fields, fact) == (values == key and key.size == fields.size)
    }

    prove @plan.index(fact.kind(), fields) == index
    if key.size == fields.size { buckets.push(Bucket { index, key }) }
  }

  buckets
}
