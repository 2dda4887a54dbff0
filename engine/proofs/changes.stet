// Terms and lemmas for the stages of adding and retracting a fact.
part of network

spec fn Network.has_no_holders(self, id: Id<Held<F>>) -> Bool {
  every token: Id<Token> { @tokens.fact(token) != id }
}

// Whether a fact's entries are the last in their buckets.
spec fn Network.is_newest(self, id: Id<Held<F>>) -> Bool {
  every entry: Id<Entry>, other: Id<Entry> {
    if @buckets.fact(entry) == id and @buckets.place(other) == @buckets.place(entry) {
      @buckets.rank(other) <= @buckets.rank(entry)
    }
  }
}

spec fn Network.are_joined_by(
  self,
  joined: [Id<Token>],
  id: Id<Held<F>>,
  passes: pure fn(Test, [F.Value]) -> Bool,
) -> Bool {
  are_distinct(joined) and every token: Id<Token> {
    joined.has(token) == (@is_waiting(token) and @is_join(token) and @takes(token, id, passes))
  }
}

spec fn Network.are_stopped_by(
  self,
  stopped: [(Id<Token>, Id<Entry>)],
  id: Id<Held<F>>,
  passes: pure fn(Test, [F.Value]) -> Bool,
) -> Bool {
  (every at, pair in stopped {
    @buckets.fact(pair.1) == id
      and @is_stopped_by(pair.0, pair.1, passes)
      and every earlier in 0..at { stopped[earlier].0 != pair.0 }
  })
    and every token: Id<Token> {
      if @is_waiting(token) and @is_absence(token) and @takes(token, id, passes) {
        any pair in stopped { pair.0 == token }
      }
    }
}

spec fn Network.is_stopped_by(
  self,
  token: Id<Token>,
  entry: Id<Entry>,
  passes: pure fn(Test, [F.Value]) -> Bool,
) -> Bool {
  @is_absence(token)
    and @is_waiting(token)
    and @buckets.awaited(token) == @buckets.place(entry)
    and @buckets.fact(entry) is some(id)
    and @takes(token, id, passes)
}

// Whether `met` has the tokens that take the fact, in these buckets and before `rest` in its own.
spec fn Network.has_met(
  self,
  met: Met,
  buckets: [Bucket<F.Value>],
  rest: Id<Token>?,
  id: Id<Held<F>>,
  passes: pure fn(Test, [F.Value]) -> Bool,
) -> Bool {
  are_distinct(met.joined)
    and (every at, pair in met.stopped {
      @buckets.fact(pair.1) == id
        and @is_stopped_by(pair.0, pair.1, passes)
        and @is_behind(pair.0, buckets, rest)
        and every earlier in 0..at { met.stopped[earlier].0 != pair.0 }
    })
    and (every token in met.joined {
      @is_behind(token, buckets, rest) and @is_join(token) and @takes(token, id, passes)
    })
    and every token: Id<Token> {
      if @is_behind(token, buckets, rest) and @takes(token, id, passes) {
        if @is_join(token) {
          met.joined.has(token)
        } else {
          any pair in met.stopped { pair.0 == token }
        }
      }
    }
}

spec fn Network.is_behind(
  self,
  token: Id<Token>,
  buckets: [Bucket<F.Value>],
  rest: Id<Token>?,
) -> Bool {
  @buckets.awaited(token) is some(bucket)
    and buckets.has(bucket)
    and not @buckets.waits_from(rest, token)
}

// Whether some absences have been blocked and have lost their descendants, and that's all.
spec fn Network.has_only_blocked(self, before: Network<F, Test>) -> Bool {
  @shrank_from(before) and @buckets.keeps_entries(before.buckets, none) and every token: Id<Token> {
    if @has(token) {
      @buckets.awaited(token) == before.buckets.awaited(token)
        or (@is_absence(token) and not @is_waiting(token))
    } else {
      not @is_waiting(token)
    }
  }
}

spec fn Network.is_unfiling(
  self,
  id: Id<Held<F>>,
  passes: pure fn(Test, [F.Value]) -> Bool,
) -> Bool {
  @changing == id and @is_sound(passes) and @serves_all(passes) and @has_no_holders(id)
}

proof fn sound_can_discard<F: Fact, Test: Key + Copy + Owned>(
  network: Network<F, Test>,
  passes: pure fn(Test, [F.Value]) -> Bool,
) {
  require network.is_sound(passes)
  claim network.can_discard()

  unfold network.is_sound(passes)
}

proof fn waiters_look_in_their_buckets<F: Fact, Test: Key + Copy + Owned>(
  network: Network<F, Test>,
  passes: pure fn(Test, [F.Value]) -> Bool,
) {
  require network.is_sound(passes)
  claim every token: Id<Token> {
    if network.buckets.awaited(token) is some(bucket) {
      network.held.has_all(network.tokens.facts(token))
        and network.probe(token) is some(probe)
        and every fact: F {
          belongs(network.plan, fact, bucket) == probe.finds(network.matched(token), fact)
        }
    }
  }
}

// What's left is sound. If all that went was below one token, the others are still served.
proof fn pruning_is_sound<F: Fact, Test: Key + Copy + Owned>(
  before: Network<F, Test>,
  after: Network<F, Test>,
  top: Id<Token>,
  passes: pure fn(Test, [F.Value]) -> Bool,
) {
  require before.is_at_rest(passes),
    after.is_pruned_from(before),
    after.can_discard(),
    after.tokens.is_leaf(top)
  require every token: Id<Token> {
    if before.has(token) and not after.has(token) { before.tokens.is_below(token, top) }
  }

  claim after.is_sound(passes) and after.shrank_from(before) and after.serves_all_but(top, passes)

  pruned_is_sound(before, after, passes)
  prove every parent: Id<Token>?, fact: Id<Held<F>>? {
    if before.has_children(parent, fact)
        and parent != top
        and (parent is none or after.node_at(parent) is not none) {
      after.has_children(parent, fact)
    }
  } by {
    if parent is some(token) { leaf_has_nothing_below(after.tokens, top, token) }
    unfold before.has_children(parent, fact)
    unfold after.has_children(parent, fact)
  }

  prove every token: Id<Token> { token == top or after.serves(token, passes) } by {
    unfold before.serves(token, passes)
    unfold after.serves(token, passes)
  }
}

proof fn pruned_is_sound<F: Fact, Test: Key + Copy + Owned>(
  before: Network<F, Test>,
  after: Network<F, Test>,
  passes: pure fn(Test, [F.Value]) -> Bool,
) {
  require before.is_sound(passes), after.is_pruned_from(before), after.can_discard()
  claim after.is_sound(passes) and after.shrank_from(before)

  unfold before.is_sound(passes)
  prove after.has_right_entries()
  prove every token: Id<Token> { after.has_right_parent(token, passes) }
  prove every token: Id<Token> { after.waits_rightly(token) }
  prove every token: Id<Token> { after.is_blocked_rightly(token, passes) }
}

// A token that holds the changing fact isn't missed, and nor is anything below it.
proof fn discarding_holder_is_sound<F: Fact, Test: Key + Copy + Owned>(
  before: Network<F, Test>,
  after: Network<F, Test>,
  top: Id<Token>,
  passes: pure fn(Test, [F.Value]) -> Bool,
) {
  require before.is_at_rest(passes),
    after.is_pruned_from(before),
    after.can_discard(),
    not after.has(top)
  require before.changing is some(id) and before.tokens.fact(top) == id
  require every token: Id<Token> {
    if before.has(token) and not after.has(token) {
      token == top or before.tokens.is_below(token, top)
    }
  }

  claim after.is_at_rest(passes) and after.shrank_from(before)

  pruned_is_sound(before, after, passes)
  prove every parent: Id<Token>?, fact: Id<Held<F>>? {
    if before.has_children(parent, fact)
        and fact != before.changing
        and (parent is none or after.node_at(parent) is not none) {
      after.has_children(parent, fact)
    }
  } by {
    if parent is some(token) { leaf_has_nothing_below(after.tokens, top, token) }
    unfold before.has_children(parent, fact)
    unfold after.has_children(parent, fact)
  }

  prove every token: Id<Token> { after.serves(token, passes) } by {
    unfold before.serves(token, passes)
    unfold after.serves(token, passes)
  }
}

proof fn stopping_is_sound<F: Fact, Test: Key + Copy + Owned>(
  before: Network<F, Test>,
  after: Network<F, Test>,
  token: Id<Token>,
  passes: pure fn(Test, [F.Value]) -> Bool,
) {
  require identical(after, Network<F, Test> { ..before, buckets: after.buckets })
  require after.buckets.keeps_entries(before.buckets, none),
    after.buckets.keeps_waiters(before.buckets, token)
  require before.is_sound(passes),
    before.serves_all_but(token, passes),
    before.tokens.is_leaf(token)
  require before.is_absence(token), before.is_waiting(token), not after.is_waiting(token)
  require after.buckets.barrier(token) == before.buckets.barrier(token)
  claim after.is_ready_for(token, passes)
  claim before.buckets.awaited(token) is some(bucket) and after.looks_in(token, bucket)

  unfold before.is_sound(passes)
  children_stay(before, after)
  prove after.has_right_entries()
  prove every other: Id<Token> { after.has_right_parent(other, passes) }
  prove every other: Id<Token> { after.is_blocked_rightly(other, passes) }
  prove every other: Id<Token> { other == token or after.serves(other, passes) }
}

proof fn unblocking_is_sound<F: Fact, Test: Key + Copy + Owned>(
  before: Network<F, Test>,
  after: Network<F, Test>,
  token: Id<Token>,
  entry: Id<Entry>,
  passes: pure fn(Test, [F.Value]) -> Bool,
) {
  require after.has_only_relisted(before, token)
  require before.is_sound(passes),
    before.serves_all(passes),
    before.relies_on(token, entry),
    not after.is_blocked(token)
  claim after.is_ready_for(token, passes)
    and after.is_absence(token)
    and after.is_oldest_blocker(token, entry, passes)

  barrier_has_only_blockers(before, token, passes)
  unfold before.is_sound(passes)
  children_stay(before, after)
  prove every other: Id<Token> { after.has_right_parent(other, passes) }
  prove every other: Id<Token> { after.waits_rightly(other) }
  prove every other: Id<Token> { after.is_blocked_rightly(other, passes) }
  prove every other: Id<Token> { other == token or after.serves(other, passes) } by {
    unfold before.serves(other, passes)
    unfold after.serves(other, passes)
  }
}

proof fn unfiling_is_sound<F: Fact, Test: Key + Copy + Owned>(
  before: Network<F, Test>,
  after: Network<F, Test>,
  entry: Id<Entry>,
  passes: pure fn(Test, [F.Value]) -> Bool,
) {
  require identical(after, Network<F, Test> { ..before, buckets: after.buckets }),
    after.buckets.place(entry) is none
  require after.buckets.keeps_entries(before.buckets, entry),
    after.buckets.keeps_waiters(before.buckets, none)
  require before.is_sound(passes), before.changing is some(id) and before.buckets.fact(entry) == id
  require every token: Id<Token> { not before.relies_on(token, entry) }
  claim after.is_sound(passes) and after.serves_no_less(before, passes)

  unfold before.is_sound(passes)
  children_stay(before, after)
  prove after.has_right_entries()
  prove every token: Id<Token> { after.has_right_parent(token, passes) }
  prove every token: Id<Token> { after.waits_rightly(token) }
  prove every token: Id<Token> { after.is_blocked_rightly(token, passes) }
  prove every token: Id<Token> {
    if before.serves(token, passes) { after.serves(token, passes) }
  } by {
    unfold before.serves(token, passes)
    unfold after.serves(token, passes)
  }
}

proof fn filing_is_sound<F: Fact, Test: Key + Copy + Owned>(
  before: Network<F, Test>,
  after: Network<F, Test>,
  id: Id<Held<F>>,
  passes: pure fn(Test, [F.Value]) -> Bool,
) {
  require identical(after, Network<F, Test> { ..before, buckets: after.buckets })
  require before.is_at_rest(passes),
    before.changing == id,
    every entry: Id<Entry> { before.buckets.fact(entry) != id }
  require before.held.get(id) is some(held) and any done: List<Bucket<F.Value>> {
    after.buckets.has_filed(before.buckets, id, done) and every bucket: Bucket<F.Value> {
      done.has(bucket) == belongs(before.plan, held.fact, bucket)
    }
  }

  claim after.is_at_rest(passes) and after.is_filed(id) and after.is_newest(id)

  unfold before.is_sound(passes)
  children_stay(before, after)
  prove after.has_right_entries()
  prove every token: Id<Token> { after.has_right_parent(token, passes) }
  prove every token: Id<Token> { after.waits_rightly(token) }
  prove every token: Id<Token> { after.is_blocked_rightly(token, passes) }
  prove every token: Id<Token> { after.serves(token, passes) } by {
    unfold before.serves(token, passes)
    unfold after.serves(token, passes)
  }
}

// A fact that no token has makes no difference to what any token has matched.
proof fn facts_stay<F: Fact>(more: Facts<F>, fewer: Facts<F>, id: Id<Held<F>>, ids: [Id<Held<F>>]) {
  require more.has_just_one_more(fewer, id), fewer.has_all(ids)
  claim more.has_all(ids) and more.facts_at(ids) == fewer.facts_at(ids)
}

proof fn adding_starts<F: Fact, Test: Key + Copy + Owned>(
  before: Network<F, Test>,
  after: Network<F, Test>,
  id: Id<Held<F>>,
  passes: pure fn(Test, [F.Value]) -> Bool,
) {
  require identical(after, Network<F, Test> {
    ..before,
    held: after.held,
    changing: after.changing,
  })

  require before.is_in_step(passes),
    after.changing == id,
    after.held.has_just_one_more(before.held, id)
  claim after.is_at_rest(passes) and after.shrank_from(before) and after.has_no_holders(id)
  claim every entry: Id<Entry> { after.buckets.fact(entry) != id }

  unfold before.is_sound(passes)
  children_stay(before, after)
  prove every token: Id<Token> {
    if before.has(token) { after.matched(token) == before.matched(token) }
  } by {
    facts_stay(after.held, before.held, id, before.tokens.facts(token))
  }

  prove after.has_right_entries()
  prove after.has_right_turns()
  prove every token: Id<Token> { after.has_right_parent(token, passes) }
  prove every token: Id<Token> { after.waits_rightly(token) }
  prove every token: Id<Token> { after.is_blocked_rightly(token, passes) }
  prove every token: Id<Token> { after.serves(token, passes) } by {
    unfold before.serves(token, passes)
    unfold after.serves(token, passes)
  }
}

spec fn Network.has_blocked_up_to(
  self,
  start: Network<F, Test>,
  stopped: [(Id<Token>, Id<Entry>)],
  done: Int,
  passes: pure fn(Test, [F.Value]) -> Bool,
) -> Bool {
  opaque
  @is_at_rest(passes)
    and @has_only_blocked(start)
    and every at, pair in stopped { @is_waiting(pair.0) == (at >= done and @has(pair.0)) }
}

proof fn blocking_starts<F: Fact, Test: Key + Copy + Owned>(
  start: Network<F, Test>,
  stopped: [(Id<Token>, Id<Entry>)],
  passes: pure fn(Test, [F.Value]) -> Bool,
) {
  require start.is_at_rest(passes),
    start.changing is some(id) and start.are_stopped_by(stopped, id, passes)
  claim start.has_blocked_up_to(start, stopped, 0, passes)
}

proof fn next_is_still_stopped<F: Fact, Test: Key + Copy + Owned>(
  start: Network<F, Test>,
  now: Network<F, Test>,
  stopped: [(Id<Token>, Id<Entry>)],
  done: Int,
  passes: pure fn(Test, [F.Value]) -> Bool,
) {
  require 0 <= done < stopped.size,
    now.has_facts_of(start),
    now.has_blocked_up_to(start, stopped, done, passes)
  require start.is_stopped_by(stopped[done].0, stopped[done].1, passes)
  claim now.is_at_rest(passes)
  claim if now.has(stopped[done].0) { now.is_stopped_by(stopped[done].0, stopped[done].1, passes) }

  unfold now.has_blocked_up_to(start, stopped, done, passes)
}

proof fn blocking_goes_on<F: Fact, Test: Key + Copy + Owned>(
  start: Network<F, Test>,
  before: Network<F, Test>,
  after: Network<F, Test>,
  stopped: [(Id<Token>, Id<Entry>)],
  done: Int,
  passes: pure fn(Test, [F.Value]) -> Bool,
) {
  require 0 <= done < stopped.size, before.has_blocked_up_to(start, stopped, done, passes)
  require every at, pair in stopped {
    every earlier in 0..at { stopped[earlier].0 != pair.0 }
  }

  require if before.has(stopped[done].0) {
    after.is_at_rest(passes)
      and after.has_only_blocked(before)
      and not after.is_waiting(stopped[done].0)
      and after.keeps_places(before, stopped[done].0)
  } else {
    identical(after, before)
  }

  claim after.has_blocked_up_to(start, stopped, done + 1, passes)

  unfold before.has_blocked_up_to(start, stopped, done, passes)
  unfold after.has_blocked_up_to(start, stopped, done + 1, passes)
  prove after.shrank_from(start)
  prove after.has_only_blocked(start)
}

proof fn blocking_ends<F: Fact, Test: Key + Copy + Owned>(
  start: Network<F, Test>,
  now: Network<F, Test>,
  met: Met,
  joined: [Id<Token>],
  passes: pure fn(Test, [F.Value]) -> Bool,
) {
  require now.has_facts_of(start),
    now.has_blocked_up_to(start, met.stopped, met.stopped.size, passes)
  require start.changing is some(id)
    and start.are_stopped_by(met.stopped, id, passes)
    and start.are_joined_by(met.joined, id, passes)
  require are_distinct(joined),
    every token: Id<Token> {
      joined.has(token) == (met.joined.has(token) and now.has(token))
    }

  claim now.is_at_rest(passes) and now.has_only_blocked(start)
  claim now.changing is some(id)
    and now.are_joined_by(joined, id, passes)
    and now.are_stopped_by([], id, passes)

  prove every token: Id<Token> {
    if now.has(token) and now.changing is some(id) {
      now.step(token) == start.step(token)
        and now.takes(token, id, passes) == start.takes(token, id, passes)
    }
  }
}

spec fn Network.has_passed_up_to(
  self,
  start: Network<F, Test>,
  joined: [Id<Token>],
  done: Int,
  id: Id<Held<F>>,
  passes: pure fn(Test, [F.Value]) -> Bool,
) -> Bool {
  opaque
  @is_sound(passes) and @serves_no_less(start, passes) and every at, token in joined {
    @may_pass(token, id, passes)
      and if at < done { @has_children(token, id) } else { @has_no_children(token, id) }
  }
}

proof fn passing_goes_on<F: Fact, Test: Key + Copy + Owned>(
  start: Network<F, Test>,
  before: Network<F, Test>,
  after: Network<F, Test>,
  joined: [Id<Token>],
  done: Int,
  id: Id<Held<F>>,
  passes: pure fn(Test, [F.Value]) -> Bool,
) {
  require 0 <= done < joined.size, are_distinct(joined), before.only_spawned(start)
  require before.has_passed_up_to(start, joined, done, id, passes),
    after.has_passed(before, joined[done], id)
  claim after.has_passed_up_to(start, joined, done + 1, id, passes)

  unfold before.has_passed_up_to(start, joined, done, id, passes)
  passing_is_sound(before, after, joined[done], id, passes)
  passed_over_have_no_more(before, after, joined[done], id)
  prove after.serves_no_less(start, passes)
  prove every token in joined { before.has(token) and after.may_pass(token, id, passes) }
  prove every at in 0..done + 1 { after.has_children(joined[at], id) }
}

proof fn adding_ends<F: Fact, Test: Key + Copy + Owned>(
  before: Network<F, Test>,
  after: Network<F, Test>,
  id: Id<Held<F>>,
  passes: pure fn(Test, [F.Value]) -> Bool,
) {
  require identical(after, Network<F, Test> { ..before, changing: after.changing }),
    before.changing == id,
    after.changing is none
  require before.is_sound(passes),
    before.serves_all(passes),
    before.is_filed(id),
    before.is_newest(id)
  require every token: Id<Token> {
    if before.is_waiting(token) and before.takes(token, id, passes) {
      before.is_join(token) and before.has_children(token, id)
    }
  }

  claim after.is_sound(passes) and after.serves_all(passes)

  children_stay(before, after)
  prove every token: Id<Token> { after.has_right_parent(token, passes) }
  prove every token: Id<Token> { after.is_blocked_rightly(token, passes) }
  prove every token: Id<Token> { after.serves(token, passes) } by {
    unfold before.serves(token, passes)
  }
}

proof fn retracting_starts<F: Fact, Test: Key + Copy + Owned>(
  before: Network<F, Test>,
  after: Network<F, Test>,
  passes: pure fn(Test, [F.Value]) -> Bool,
) {
  require identical(after, Network<F, Test> { ..before, changing: after.changing }),
    before.is_in_step(passes)
  claim after.is_at_rest(passes)

  unfold before.is_sound(passes)
  children_stay(before, after)
  prove after.has_right_entries()
  prove every token: Id<Token> { after.has_right_parent(token, passes) }
  prove every token: Id<Token> { after.is_blocked_rightly(token, passes) }
  prove every token: Id<Token> { after.serves(token, passes) } by {
    unfold before.serves(token, passes)
  }
}

proof fn retracting_ends<F: Fact, Test: Key + Copy + Owned>(
  before: Network<F, Test>,
  after: Network<F, Test>,
  id: Id<Held<F>>,
  passes: pure fn(Test, [F.Value]) -> Bool,
) {
  require identical(after, Network<F, Test> {
    ..before,
    held: after.held,
    changing: after.changing,
  })

  require before.is_unfiling(id, passes),
    after.changing is none,
    before.held.has_just_one_more(after.held, id)
  require every entry: Id<Entry> { before.buckets.fact(entry) != id }
  claim after.is_sound(passes) and after.serves_all(passes) and after.grew_from(before)

  unfold before.is_sound(passes)
  children_stay(before, after)
  prove every token: Id<Token> {
    if before.has(token) { after.held.has_all(before.tokens.facts(token)) }
  } by {
    unheld_fact_is_in_no_token(before.tokens, id, token)
  }

  prove every token: Id<Token> {
    if before.has(token) { after.matched(token) == before.matched(token) }
  } by {
    facts_stay(before.held, after.held, id, before.tokens.facts(token))
  }

  prove after.has_right_entries()
  prove after.has_right_turns()
  prove every token: Id<Token> { after.has_right_parent(token, passes) }
  prove every token: Id<Token> { after.waits_rightly(token) }
  prove every token: Id<Token> { after.is_blocked_rightly(token, passes) }
  prove every token: Id<Token> { after.serves(token, passes) } by {
    unfold before.serves(token, passes)
    unfold after.serves(token, passes)
  }
}
