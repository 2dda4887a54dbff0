// Keeps the agenda in step with the facts.
//
// Between calls, each token is in one of these states, by its node:
// - At a join, it waits in its bucket, and has children for each fact there that fits.
// - At an absence that holds, it waits in its bucket, and has children.
// - At an absence that doesn't, it has none. If the absence has checks, it's listed under the
//   oldest entry that blocks it. Otherwise every entry in its bucket blocks it, so the bucket holds
//   it back, and nothing looks at it until the last of them goes.
// - At the end of a rule, it's a match, and is on the agenda unless it has fired.
//
// A match keeps its token for as long as it holds, and is only put on the agenda when that token is
// made. That's why it can't fire twice, and why it's new if it lapses and returns. For a rule that
// has totals, totals.stet puts the token on the agenda and takes it off, as their checks decide.
//
// proofs/states.stet says all that exactly. `stet doc engine/network.stet --code` prints this file
// without its proofs. A claim says `if was_ready { … }` in place of a `proved require`, which would
// make each program that imports the package prove all of this again.
part totals, proofs/lookups, proofs/states, proofs/steps, proofs/changes, proofs/results

import ./agenda { Agenda, Turn }
import ./arena { Id }
import ./buckets { Bucket, Buckets, Entry }
import ./chains { Chains }
import ./facts { Facts, Held, Origin }
import ./history { RecordedTotal }
import ./plan {
  Goal, Index, Node, NodeId, Place, PlacedCheck, Plan, Probe, Step, get_through, has_fields,
  no_steps, one_step_further,
}
import ./rules { Fact, amount_of, total_as_value }
import ./tokens { Token, Tokens, leaf_has_nothing_below, unheld_fact_is_in_no_token }

pub type Network<F: Fact, Test: Key + Copy + Owned> {
  pub readonly plan: Plan<F, Test>,
  pub readonly held: Facts<F> = Facts.new(),
  buckets: Buckets<F.Value, Held<F>, Token> = Buckets.new(),
  tokens: Tokens<Held<F>> = Tokens.new(),
  blocked: Chains<Entry, Token> = Chains.new(),
  pub readonly agenda: Agenda<Id<Token>> = Agenda.new(),
  candidates: Map<Id<Token>, Candidate<F>> = Map(),
  running_totals: Map<Bucket<F.Value>, RunningTotal> = Map(),
  // The fact that's being added or retracted.
  changing: ProofOnly<Id<Held<F>>?> = proof_only(none),
}

pub fn Network.new(
  take plan: Plan<F, Test>,
  passes: pure fn(Test, [F.Value]) -> Bool,
) -> Network<F, Test> {
  claim identical(result.plan, old plan) and every fact: F { not result.held.set.has(fact) }
  claim if (old plan).is_usable() and (old plan).totals.is_empty() {
    result.is_in_step(passes) and result.has_every_match_waiting(passes)
  }

  var network = Network<F, Test> { plan }
  spec empty = network
  network.tokens.spawn(network.plan.roots, none, none)
  proof if network.plan.is_usable() {
    spawning_is_sound(empty, network, network.plan.roots, none, none, passes)
  }

  network.propagate(passes)
  proof if network.plan.is_usable() and network.plan.totals.is_empty() {
    agenda_only_has_matches(network, passes)
  }

  network
}

// Returns the rule's position and the facts of a token that's on the agenda.
pub fn Network.match_of(self, token: Id<Token>) -> (Size, List<Held<F>>) {
  claim @goal(token)?.rule == result.0 and result.1.map(held => held.fact) == @matched(token)
  claim every held in result.1 { @held.find(held.fact) == held }

  :complete(goal) = @node_of(token).step else panic("the agenda only has complete matches")
  (goal.rule, @tokens.facts_of(token).map(id => @held.at(id)))
}

// Takes a match off the agenda. Its token stays, so it isn't found again.
pub fn Network.mark_fired(edit self, turn: Turn) {
  claim @has_marked(old self, turn)

  @agenda.remove(turn)
}

// Returns false if the fact is already held.
pub fn Network.add(
  edit self,
  take fact: F,
  origin: Origin,
  passes: pure fn(Test, [F.Value]) -> Bool,
) -> Bool {
  spec was_in_step = (old self).is_in_step(passes)

  claim if was_in_step { @is_in_step(passes) and @follows(old self, passes) }
  claim result == not (old @held).set.has(old fact) and @held.has_added(old @held, old fact, origin)

  id = @held.add(fact, origin) else return false
  @changing = proof_only(some(id))
  proof if was_in_step { adding_starts(old self, self, id, passes) }

  // The fact is shown to the tokens that are already waiting, and only then are new ones sent to
  // find it in its buckets. So a fact that fits two patterns of a rule makes each match once.
  spec started = self
  var met = @enter(id, passes)
  proof if was_in_step { filing_is_sound(started, self, id, passes) }
  @block_all(edit met, passes)
  @update_totals(id, :added, passes)
  spec middle = self
  @pass_all(met.joined, id, passes)
  spec passed = self
  @changing = proof_only(none)
  proof if was_in_step { adding_ends(passed, self, id, passes) }
  @propagate(passes)
  proof if was_in_step { agenda_follows_change(old self, middle, self, passes) }
  true
}

// The waiting tokens that a new fact joins with, and those that it blocks, each with its entry.
type Met { joined: List<Id<Token>> = [], stopped: List<(Id<Token>, Id<Entry>)> = [] }

// Puts a new fact in its buckets.
fn Network.enter(edit self, id: Id<Held<F>>, passes: pure fn(Test, [F.Value]) -> Bool) -> Met {
  spec was_ready = (old self).is_sound(passes)
    and every entry: Id<Entry> { (old @buckets).fact(entry) != id }

  claim identical(self, Network<F, Test> { ..old self, buckets: @buckets })
  claim if was_ready {
    @held.get(id) is some(held)
      and (any done: List<Bucket<F.Value>> {
        @buckets.has_filed(old @buckets, id, done) and every bucket: Bucket<F.Value> {
          done.has(bucket) == belongs(@plan, held.fact, bucket)
        }
      })
      and @are_joined_by(result.joined, id, passes)
      and @are_stopped_by(result.stopped, id, passes)
  }

  var met = Met {}
  buckets = @buckets_for(@held.at(id).fact)
  proof if was_ready { waiters_look_in_their_buckets(self, passes) }
  for done, bucket in buckets {
    invariant identical(self, Network<F, Test> { ..old self, buckets: @buckets })
    invariant if was_ready {
      @buckets.has_filed(old @buckets, id, buckets[..done])
        and @has_met(met, buckets[..done], none, id, passes)
    }

    bucket_id = @buckets.open(bucket)
    entry = @buckets.add_entry(bucket_id, id)
    spec seen = buckets[..done + 1]
    var next = @buckets.first_waiter(bucket_id)
    while next is some(token) {
      invariant if next is some(waiter) { @buckets.awaited(waiter) == bucket }
      invariant if was_ready { @has_met(met, seen, next, id, passes) }

      if @fits(@probe_of(token), @tokens.facts_of(token), id, passes) {
        if @node_of(token).step is :join(_) {
          met.joined.push(token)
        } else {
          met.stopped.push((token, entry))
        }
      }

      next = @buckets.waiter_after(token)
    }
  }

  prove if was_ready { @buckets.has_filed(old @buckets, id, buckets) }
  met
}

// Blocks the tokens in `met.stopped`, and drops those in `met.joined` that have gone as a result.
fn Network.block_all(edit self, edit met: Met, passes: pure fn(Test, [F.Value]) -> Bool) {
  spec was_ready = old @changing is some(id)
    and (old self).is_at_rest(passes)
    and (old self).are_stopped_by(old met.stopped, id, passes)
    and (old self).are_joined_by(old met.joined, id, passes)

  claim @has_facts_of(old self)
  claim if was_ready {
    @is_at_rest(passes)
      and @has_only_blocked(old self)
      and @changing is some(id)
      and @are_joined_by(met.joined, id, passes)
      and @are_stopped_by([], id, passes)
  }

  proof if was_ready { blocking_starts(self, met.stopped, passes) }
  for done, (token, entry) in met.stopped {
    invariant @has_facts_of(old self)
    invariant if was_ready { @has_blocked_up_to(old self, met.stopped, done, passes) }

    spec before = self
    proof if was_ready {
      next_is_still_stopped(old self, self, met.stopped, done, passes)
    }

    if @tokens.has(token) { @block(token, entry, passes) }
    proof if was_ready {
      blocking_goes_on(old self, before, self, met.stopped, done, passes)
    }
  }

  // Blocking a token discards its descendants, which may be in either list. They have to be told
  // apart before any token is made, since that reuses their ids.
  met.joined.retain(token => @tokens.has(token))
  proof if was_ready { blocking_ends(old self, self, old met, met.joined, passes) }
}

// Blocks a token whose absence held until now.
fn Network.block(
  edit self,
  token: Id<Token>,
  entry: Id<Entry>,
  passes: pure fn(Test, [F.Value]) -> Bool,
) {
  spec was_ready = (old self).is_at_rest(passes) and (old self).is_stopped_by(token, entry, passes)

  claim @has_facts_of(old self)
  claim if was_ready {
    @is_at_rest(passes)
      and @has_only_blocked(old self)
      and not @is_waiting(token)
      and @keeps_places(old self, token)
  }

  proof if was_ready { sound_can_discard(self, passes) }
  @discard_below(token)
  proof if was_ready { pruning_is_sound(old self, self, token, passes) }
  spec pruned = self
  @buckets.stop_waiting(token)
  proof if was_ready { stopping_is_sound(pruned, self, token, passes) }
  spec stopped = self
  @list_as_blocked(token, entry)
  proof if was_ready {
    prove stopped.is_oldest_blocker(token, entry, passes) by {
      unfold (old self).serves(token, passes)
    }

    blocking_is_sound(stopped, self, token, entry, passes)
  }
}

fn Network.list_as_blocked(edit self, token: Id<Token>, entry: Id<Entry>) {
  claim @has_only_relisted(old self, token)
  claim if not (old self).is_blocked(token) { @is_listed_for(token, entry) }

  if @probe_of(token).is_exact {
    @buckets.hold_back(entry, token)
  } else {
    @blocked.append(entry, token)
  }
}

// Does nothing if the token isn't listed as blocked.
fn Network.unlist(edit self, token: Id<Token>) {
  claim @has_only_relisted(old self, token) and not @is_blocked(token)

  @buckets.release(token)
  _ = @blocked.remove(token)
}

// Joins a new fact with the tokens that it fits.
fn Network.pass_all(
  edit self,
  joined: [Id<Token>],
  id: Id<Held<F>>,
  passes: pure fn(Test, [F.Value]) -> Bool,
) {
  spec was_ready = (old self).is_sound(passes)
    and (old self).has_no_holders(id)
    and (old self).are_joined_by(joined, id, passes)

  claim @only_spawned(old self)
    and identical(@buckets, old @buckets)
    and identical(@blocked, old @blocked)
  claim if was_ready {
    @is_sound(passes)
      and @serves_no_less(old self, passes)
      and every token in joined { @has_children(token, id) }
  }

  for done, token in joined {
    invariant if was_ready { @has_passed_up_to(old self, joined, done, id, passes) }

    spec before = self
    @pass(token, id)
    proof if was_ready {
      passing_goes_on(old self, before, self, joined, done, id, passes)
    }
  }
}

// Returns false if the fact isn't held.
pub fn Network.retract(edit self, fact: F, passes: pure fn(Test, [F.Value]) -> Bool) -> Bool {
  spec was_in_step = (old self).is_in_step(passes)

  claim result == (old @held).set.has(fact) and @held.has_retracted(old @held, fact)
  claim if was_in_step { @is_in_step(passes) and @follows(old self, passes) }

  proof if was_in_step { agenda_only_has_matches(self, passes) }
  id = @held.id_of(fact) else return false
  @changing = proof_only(some(id))
  proof if was_in_step { retracting_starts(old self, self, passes) }
  @discard_holders(id, passes)
  @update_totals(id, :retracted, passes)
  spec middle = self
  @remove_entries(id, passes)
  spec emptied = self

  // The tokens that were let through go on only now, when they can no longer find the fact.
  @held.remove(id)
  @changing = proof_only(none)
  proof if was_in_step { retracting_ends(emptied, self, id, passes) }
  @propagate(passes)
  proof if was_in_step { agenda_follows_change(old self, middle, self, passes) }
  true
}

// Discards every token that has this fact.
fn Network.discard_holders(edit self, id: Id<Held<F>>, passes: pure fn(Test, [F.Value]) -> Bool) {
  spec was_ready = old @changing == id and (old self).is_at_rest(passes)

  claim @has_facts_of(old self) and @has_no_holders(id)
  claim if was_ready { @is_at_rest(passes) and @shrank_from(old self) }

  while @tokens.any_holder_of(id) is some(token) {
    spec before = self
    proof if was_ready { sound_can_discard(self, passes) }
    @discard_below(token)
    @discard_leaf(token)
    proof if was_ready { discarding_holder_is_sound(before, self, token, passes) }
  }
}

// Takes a fact out of its buckets. Each token that relied on it finds another blocker, or passes.
fn Network.remove_entries(edit self, id: Id<Held<F>>, passes: pure fn(Test, [F.Value]) -> Bool) {
  spec was_ready = (old self).is_unfiling(id, passes)

  claim @only_spawned(old self) and every entry: Id<Entry> { @buckets.fact(entry) != id }
  claim if was_ready { @is_unfiling(id, passes) }

  while @buckets.any_entry_of(id) is some(entry) {
    while (@blocked.first(entry) else @buckets.any_held_back_only_by(entry)) is some(token) {
      invariant @only_spawned(old self) and @buckets.fact(entry) == id
      invariant if was_ready { @is_unfiling(id, passes) }

      @unblock(token, entry, passes)
    }

    spec before = self
    @buckets.remove_entry(entry)
    proof if was_ready { unfiling_is_sound(before, self, entry, passes) }
  }
}

// Finds a token the next blocker after `entry`, or lets it through.
fn Network.unblock(
  edit self,
  token: Id<Token>,
  entry: Id<Entry>,
  passes: pure fn(Test, [F.Value]) -> Bool,
) {
  spec was_ready = (old @buckets).fact(entry) is some(id)
    and (old self).is_unfiling(id, passes)
    and (old self).relies_on(token, entry)

  claim @only_spawned(old self) and @buckets.keeps_entries(old @buckets, none)
  claim if was_ready { @changing is some(id) and @is_unfiling(id, passes) }

  @unlist(token)
  proof if was_ready { unblocking_is_sound(old self, self, token, entry, passes) }

  // The older entries have already been tried, so no token ever tries the same one twice.
  rest = @buckets.entry_after(entry)
  proof if was_ready {
    bucket_has_only_finds(self, token, @buckets.place(entry), rest, passes)
  }

  blocker = @first_fit(@probe_of(token), @tokens.facts_of(token), rest, passes)
  @block_or_pass(token, @buckets.bucket_of(entry), blocker, passes)
}

// Shows each fresh token to its node, until there are none left.
fn Network.propagate(edit self, passes: pure fn(Test, [F.Value]) -> Bool) {
  spec was_ready = (old @plan).totals.is_empty()
    and old @changing is none
    and (old self).is_sound(passes)
    and (old self).serves_all(passes)

  claim @has_facts_of(old self)
  claim if was_ready { @is_in_step(passes) and @grew_from(old self) }

  loop {
    invariant if was_ready {
      @is_sound(passes) and @serves_all(passes) and @grew_from(old self)
    }

    spec before = self
    token = @tokens.pop_fresh() else return

    proof if was_ready { popping_is_sound(before, self, token, passes) }
    match @node_of(token).step {
      :join(_) => @join(token, passes)
      :absent(_) => @try_absence(token, passes)
      :complete(goal) if @plan.totals.has(goal.rule) => @add_candidate(token, goal, passes)
      :complete(goal) => {
        spec popped = self
        @agenda.add(@turn_for(goal, @tokens.facts_of(token)), token)
        proof if was_ready { completing_is_sound(popped, self, token, passes) }
      }
    }
  }
}

// Has a token wait in its bucket, and joins it with the facts there that fit.
fn Network.join(edit self, token: Id<Token>, passes: pure fn(Test, [F.Value]) -> Bool) {
  spec was_ready = (old self).is_ready_for(token, passes) and (old self).is_join(token)

  claim @only_spawned(old self)
  claim if was_ready { @is_sound(passes) and @serves_all(passes) }

  facts = @tokens.facts_of(token)
  bucket = @open_bucket(token, facts)
  proof if was_ready { opening_is_sound(old self, self, passes) }
  spec opened = self
  @buckets.wait(bucket, token)
  proof if was_ready { waiting_is_sound(opened, self, token, passes) }
  var rest = @buckets.first_entry(bucket)
  loop {
    invariant @only_spawned(old self)
    invariant if was_ready { @is_joining(token, rest, passes) }

    spec before = self
    proof if was_ready {
      bucket_has_only_finds(self, token, @buckets.awaited(token), rest, passes)
    }

    entry = @first_fit(@probe_of(token), facts, rest, passes) else break
    @pass(token, @buckets.fact_of(entry))
    next = @buckets.entry_after(entry)
    proof if was_ready {
      joining_goes_on(before, self, token, rest, entry, next, passes)
    }

    rest = next
  }

  proof if was_ready { joining_ends(self, token, rest, passes) }
}

fn Network.try_absence(edit self, token: Id<Token>, passes: pure fn(Test, [F.Value]) -> Bool) {
  spec was_ready = (old self).is_ready_for(token, passes) and (old self).is_absence(token)

  claim @only_spawned(old self)
  claim if was_ready { @is_sound(passes) and @serves_all(passes) }

  facts = @tokens.facts_of(token)
  bucket = @open_bucket(token, facts)
  proof if was_ready { opening_is_sound(old self, self, passes) }
  start = @buckets.first_entry(bucket)
  proof if was_ready {
    bucket_has_only_finds(self, token, @buckets.named(bucket), start, passes)
  }

  blocker = @first_fit(@probe_of(token), facts, start, passes)
  @block_or_pass(token, bucket, blocker, passes)
}

// Finds or makes the bucket that a token looks in.
fn Network.open_bucket(edit self, token: Id<Token>, facts: [Id<Held<F>>]) -> Id<Bucket<F.Value>> {
  claim @has_only_opened(old self)
  claim if @plan.is_usable() and @held.has_all(facts) and facts == @tokens.facts(token) {
    @buckets.named(result) is some(bucket) and @looks_in(token, bucket)
  }

  @buckets.open(@bucket_for(@probe_of(token), facts))
}

fn Network.block_or_pass(
  edit self,
  token: Id<Token>,
  bucket: Id<Bucket<F.Value>>,
  blocker: Id<Entry>?,
  passes: pure fn(Test, [F.Value]) -> Bool,
) {
  spec was_ready = (old self).is_ready_for(token, passes)
    and (old self).is_absence(token)
    and (old @buckets).named(bucket) is some(place)
    and (old self).is_blocker_in(token, place, blocker, passes)

  claim @only_spawned(old self) and @buckets.keeps_entries(old @buckets, none)
  claim every other: Id<Token> {
    if (old self).has(other) {
      @tokens.fact(other) == (old @tokens).fact(other)
    } else {
      @tokens.fact(other) is none
    }
  }

  claim if was_ready { @is_sound(passes) and @serves_all(passes) }

  if blocker is some(entry) {
    @list_as_blocked(token, entry)
    proof if was_ready { blocking_is_sound(old self, self, token, entry, passes) }
  } else {
    @buckets.wait(bucket, token)
    proof if was_ready { waiting_is_sound(old self, self, token, passes) }
    spec waiting = self
    @pass(token, none)
    proof if was_ready { passing_is_sound(waiting, self, token, none, passes) }
    proof if was_ready { unblocked_is_served(waiting, self, token, passes) }
  }
}

fn Network.pass(edit self, token: Id<Token>, fact: Id<Held<F>>?) {
  claim @has_passed(old self, token, fact) and @only_spawned(old self)

  @tokens.spawn(@plan.nodes[@tokens.node_of(token)].next, token, fact)
}

fn Network.discard_below(edit self, token: Id<Token>) {
  claim @has_facts_of(old self) and @tokens.is_leaf(token) and @has(token) == (old self).has(token)
  claim if (old self).can_discard() {
    @is_pruned_from(old self) and @can_discard() and every other: Id<Token> {
      if (old self).has(other) and not @has(other) { (old @tokens).is_below(other, token) }
    }
  }

  while @tokens.leaf_below(token) is some(leaf) {
    // Whatever has gone so far was below this token.
    invariant if (old self).can_discard() {
      @is_pruned_from(old self) and @can_discard() and every other: Id<Token> {
        if (old self).has(other) and not @has(other) { (old @tokens).is_below(other, token) }
      }
    }

    proof leaf_has_nothing_below(@tokens, leaf, leaf)
    @discard_leaf(leaf)
  }
}

fn Network.discard_leaf(edit self, token: Id<Token>) {
  claim @has_facts_of(old self)
  claim every other: Id<Token> { @has(other) == ((old self).has(other) and other != token) }
  claim if (old self).can_discard() { @is_pruned_from(old self) and @can_discard() }

  if @node_of(token).step is :complete(goal) {
    turn = @turn_for(goal, @tokens.facts_of(token))
    proof if @can_discard() { has_own_turn(self, turn, token) }
    @agenda.remove(turn)
    if @plan.totals.has(goal.rule) { @remove_candidate(token) }
  }

  @buckets.stop_waiting(token)
  @unlist(token)
  @tokens.remove_leaf(token)
}

fn Network.probe_of(self, token: Id<Token>) -> read Probe<F, Test> {
  claim @probe(token) is some(probe) and identical(result, probe)

  match @node_of(token).step {
    :join(probe) | :absent(probe) => probe
    :complete(_) => panic("a complete match looks for nothing")
  }
}

fn Network.node_of(self, token: Id<Token>) -> read Node<F, Test> {
  @plan.nodes[@tokens.node_of(token)]
}

fn Network.turn_for(self, goal: Goal, facts: [Id<Held<F>>]) -> Turn {
  claim @is_turn_for(result, goal, facts)

  Turn.new(goal.priority, goal.rule, facts.map(id => @held.at(id).arrival))
}

fn Network.bucket_for(self, probe: Probe<F, Test>, facts: [Id<Held<F>>]) -> Bucket<F.Value> {
  claim if @held.has_all(facts) and @plan.index(probe.kind, probe.wanted_index()) == probe.index {
    is_bucket_for(@plan, result, probe, @held.facts_at(facts))
  }

  key = probe.key.map(((_, source)) => match source {
    :constant(value) => value
    :place(place) => @value_at(facts[place.pattern], place)
  })

  bucket = Bucket { index: probe.index, key }
  proof if @held.has_all(facts) and @plan.index(probe.kind, probe.wanted_index()) == probe.index {
    key_finds_its_bucket(@plan, bucket, probe, @held.facts_at(facts))
  }

  bucket
}

// Searches the rest of a bucket, beginning with `start`.
fn Network.first_fit(
  self,
  probe: Probe<F, Test>,
  facts: [Id<Held<F>>],
  start: Id<Entry>?,
  passes: pure fn(Test, [F.Value]) -> Bool,
) -> Id<Entry>? {
  spec can_tell = @held.has_all(facts) and @only_has_finds(start, probe, facts)

  claim if can_tell and result is some(found) {
    @buckets.is_from(start, found)
      and @buckets.fact(found) is some(id)
      and @accepts(probe, facts, id, passes)
  }

  // It skips none that fits.
  claim if can_tell {
    every other: Id<Entry> {
      if @buckets.is_from(start, other)
          and @buckets.fact(other) is some(id)
          and @accepts(probe, facts, id, passes) {
        @buckets.is_from(result, other)
      }
    }
  }

  var entry = try start
  while not @fits(probe, facts, @buckets.fact_of(entry), passes) {
    invariant entry == start or @buckets.is_from(start, entry)
    invariant if can_tell {
      every other: Id<Entry> {
        if @buckets.is_from(start, other)
            and @buckets.fact(other) is some(id)
            and @accepts(probe, facts, id, passes) {
          @buckets.is_from(entry, other)
        }
      }
    }

    entry = try @buckets.entry_after(entry)
  }

  entry
}

// Whether a fact from the probe's bucket fits the rest of the pattern, and passes its checks.
fn Network.fits(
  self,
  probe: Probe<F, Test>,
  facts: [Id<Held<F>>],
  tried: Id<Held<F>>,
  passes: pure fn(Test, [F.Value]) -> Bool,
) -> Bool {
  claim if @held.has_all(facts)
      and @held.get(tried) is some(held)
      and probe.finds(@held.facts_at(facts), held.fact) {
    result == @accepts(probe, facts, tried, passes)
  }

  fields_fit(@held.at(tried).fact, probe.required_fields, probe.equal_fields)
    and probe.checks.all(check => @passes_check(check, facts, tried, passes))
}

fn fields_fit<F: Fact>(fact: F, required: [F.Field], equal: [(F.Field, F.Field)]) -> Bool {
  claim result == has_fields(fact, required, equal)

  required.all(field => fact.field(field) is not none)
    and equal.all(((left, right)) => fact.field(left) == fact.field(right))
}

fn Network.passes_check(
  self,
  check: PlacedCheck<F, Test>,
  facts: [Id<Held<F>>],
  tried: Id<Held<F>>,
  passes: pure fn(Test, [F.Value]) -> Bool,
) -> Bool {
  claim if @held.has_all(facts) and @held.get(tried) is some(held) {
    result == check.holds(@held.facts_at(facts), held.fact, passes)
  }

  values = check.arguments.map(place => {
    @value_at(if place.pattern < facts.size { facts[place.pattern] } else { tried }, place)
  })

  passes(check.test, values)
}

fn Network.value_at(self, fact: Id<Held<F>>, place: Place<F>) -> F.Value {
  claim @held.get(fact) is some(held) and held.fact.field(place.field) == result

  @held.at(fact).fact.field(place.field) else panic("a fact has the fields that its pattern names")
}

fn Network.buckets_for(self, fact: F) -> List<Bucket<F.Value>> {
  claim every bucket: Bucket<F.Value> { result.has(bucket) == belongs(@plan, fact, bucket) }
  claim are_distinct(result)

  indexes = @plan.indexes.get(fact.kind()) else return []
  var buckets = List<Bucket<F.Value>>()
  for index, id in indexes {
    invariant are_distinct(buckets)
    invariant every bucket: Bucket<F.Value> {
      buckets.has(bucket) == any done: Index<F.Field> {
        indexes.get(done) == bucket.index
          and not _rest.has(done)
          and is_key_in(done, bucket.key, fact)
      }
    }

    if not fields_fit(fact, index.required_fields, index.equal_fields) { continue }
    if index.measure is some(measure) and amount_of(fact, measure) is none { continue }
    fields = index.fields
    key = fields.filter_map(field => fact.field(field))
    prove every values: List<F.Value> {
      are_values_of(values, fields, fact) == (values == key and key.size == fields.size)
    }

    prove @plan.index(fact.kind(), index) == id
    if key.size == fields.size { buckets.push(Bucket { index: id, key }) }
  }

  buckets
}

// Whether a rule, by its position, has a match of these facts on the agenda.
pub spec fn Network.has_on_agenda(self, rule: Int, facts: [F]) -> Bool {
  any turn: Turn {
    turn.rule == rule and @agenda.get(turn) is some(token) and @matched(token) == facts
  }
}

// Whether these facts get through all of a rule's steps now.
pub spec fn Network.finds(
  self,
  rule: Int,
  facts: [F],
  passes: pure fn(Test, [F.Value]) -> Bool,
) -> Bool {
  @plan.completes(rule, facts, @held.set, passes)
}

pub spec fn Network.has_every_match_waiting(
  self,
  passes: pure fn(Test, [F.Value]) -> Bool,
) -> Bool {
  every rule: Size, facts: List<F> { @has_on_agenda(rule, facts) == @finds(rule, facts, passes) }
}

// Whether the agenda has just the matches that hold now, and were either waiting before or are new.
pub spec fn Network.follows(
  self,
  before: Network<F, Test>,
  passes: pure fn(Test, [F.Value]) -> Bool,
) -> Bool {
  opaque
  every rule: Size, facts: List<F> {
    @has_on_agenda(rule, facts)
      == (@finds(rule, facts, passes)
        and (before.has_on_agenda(rule, facts) or not before.finds(rule, facts, passes)))
  }
}

pub spec fn Network.has_marked(self, before: Network<F, Test>, turn: Turn) -> Bool {
  identical(self, Network<F, Test> { ..before, agenda: @agenda })
    and @agenda.get(turn) is none
    and every other: Turn {
      other == turn or @agenda.get(other) == before.agenda.get(other)
    }
}
