// What's true of the network between calls, and what's true partway through a change.
//
// It's sound if nothing is there that shouldn't be, and that holds after every small step. A token
// is served if nothing is missing below it. While a fact is `changing`, it may block absences, but
// no waiting token need have seen it yet, or still have its children.
part of network

// A network that has totals is never in step, so the claims that suppose this say nothing of it.
pub spec fn Network.is_in_step(self, passes: pure fn(Test, [F.Value]) -> Bool) -> Bool {
  @plan.totals.is_empty() and @changing is none and @is_at_rest(passes)
}

spec fn Network.is_at_rest(self, passes: pure fn(Test, [F.Value]) -> Bool) -> Bool {
  @is_sound(passes)
    and @serves_all(passes)
    and every token: Id<Token> { not @tokens.is_fresh(token) }
}

spec fn Network.is_sound(self, passes: pure fn(Test, [F.Value]) -> Bool) -> Bool {
  opaque
  @plan.is_usable()
    and @has_right_entries()
    and @has_no_twins()
    and @has_right_turns()
    and every token: Id<Token> {
      @has_right_parent(token, passes)
        and @waits_rightly(token)
        and @is_blocked_rightly(token, passes)
    }
}

// Each fact has one entry in each bucket that it belongs in, and no others.
spec fn Network.has_right_entries(self) -> Bool {
  (every entry: Id<Entry> {
    if @buckets.place(entry) is some(bucket) {
      @buckets.fact(entry) is some(id)
        and @held.get(id) is some(held)
        and belongs(@plan, held.fact, bucket)
    }
  })
    and (every id: Id<Held<F>> { id == @changing or @is_filed(id) })
    and every entry: Id<Entry>, other: Id<Entry> {
      if @buckets.place(entry) is not none
          and @buckets.place(entry) == @buckets.place(other)
          and @buckets.fact(entry) == @buckets.fact(other) {
        entry == other
      }
    }
}

spec fn Network.is_filed(self, id: Id<Held<F>>) -> Bool {
  every bucket: Bucket<F.Value> {
    if @held.get(id) is some(held) and belongs(@plan, held.fact, bucket) {
      any entry: Id<Entry> {
        @buckets.place(entry) == bucket and @buckets.fact(entry) == id
      }
    }
  }
}

spec fn Network.has_no_twins(self) -> Bool {
  opaque
  every token: Id<Token>, other: Id<Token> {
    if @has(token)
        and @tokens.node(token) == @tokens.node(other)
        and @tokens.facts(token) == @tokens.facts(other) {
      token == other
    }
  }
}

spec fn Network.has_right_turns(self) -> Bool {
  every turn: Turn {
    if @agenda.get(turn) is some(token) { @is_turn_of(turn, token) and not @tokens.is_fresh(token) }
  }
}

spec fn Network.has_right_parent(
  self,
  token: Id<Token>,
  passes: pure fn(Test, [F.Value]) -> Bool,
) -> Bool {
  node = @tokens.node(token) else return true
  node < @plan.nodes.size
    and @held.has_all(@tokens.facts(token))
    and @plan.parent(node) == @node_at(@tokens.parent(token))
    and @may_pass(@tokens.parent(token), @tokens.fact(token), passes)
}

// Whether a token may have children that hold this fact. The roots have no parent and no fact.
spec fn Network.may_pass(
  self,
  parent: Id<Token>?,
  fact: Id<Held<F>>?,
  passes: pure fn(Test, [F.Value]) -> Bool,
) -> Bool {
  token = parent else return fact is none
  @is_waiting(token)
    and if fact is some(id) {
      @is_join(token) and @takes(token, id, passes)
    } else {
      @is_absence(token)
    }
}

spec fn Network.waits_rightly(self, token: Id<Token>) -> Bool {
  if @buckets.awaited(token) is some(bucket) {
    @looks_in(token, bucket) and not @tokens.is_fresh(token) and not @is_blocked(token)
  }
}

spec fn Network.is_blocked_rightly(
  self,
  token: Id<Token>,
  passes: pure fn(Test, [F.Value]) -> Bool,
) -> Bool {
  (if @is_blocked(token) { @is_absence(token) and not @tokens.is_fresh(token) })
    and (if @blocked.owner(token) is some(entry) {
      not @is_exact(token) and @is_oldest_blocker(token, entry, passes)
    })
    and if @buckets.barrier(token) is some(bucket) {
      @is_exact(token)
        and @looks_in(token, bucket)
        and any entry: Id<Entry> { @buckets.place(entry) == bucket }
    }
}

spec fn Network.is_oldest_blocker(
  self,
  token: Id<Token>,
  entry: Id<Entry>,
  passes: pure fn(Test, [F.Value]) -> Bool,
) -> Bool {
  @buckets.place(entry) is some(bucket)
    and @looks_in(token, bucket)
    and (@buckets.fact(entry) is some(blocker) and @takes(token, blocker, passes))
    and @takes_none_before(token, bucket, entry, passes)
}

// Whether a walk from `start` would come to every fact in the bucket that the token takes.
spec fn Network.takes_none_before(
  self,
  token: Id<Token>,
  bucket: Bucket<F.Value>,
  start: Id<Entry>?,
  passes: pure fn(Test, [F.Value]) -> Bool,
) -> Bool {
  every entry: Id<Entry> {
    if @buckets.place(entry) == bucket
        and @buckets.fact(entry) is some(id)
        and id != @changing
        and @takes(token, id, passes) {
      @buckets.is_from(start, entry)
    }
  }
}

spec fn Network.serves_all(self, passes: pure fn(Test, [F.Value]) -> Bool) -> Bool {
  @serves_all_but(none, passes)
}

spec fn Network.serves_all_but(
  self,
  except: Id<Token>?,
  passes: pure fn(Test, [F.Value]) -> Bool,
) -> Bool {
  @has_children(none, none) and every token: Id<Token> { token == except or @serves(token, passes) }
}

spec fn Network.serves(self, token: Id<Token>, passes: pure fn(Test, [F.Value]) -> Bool) -> Bool {
  opaque
  if @probe(token) is none or @tokens.is_fresh(token) or @is_blocked(token) { return true }

  @is_waiting(token) and (@is_join(token) or @has_children(token, none)) and every id: Id<Held<F>> {
    if id != @changing and @takes(token, id, passes) {
      @is_join(token) and @has_children(token, id)
    }
  }
}

// Whether each of the next nodes has a child of this token that holds this fact.
spec fn Network.has_children(self, parent: Id<Token>?, fact: Id<Held<F>>?) -> Bool {
  opaque
  every node in 0..@plan.nodes.size {
    if @plan.parent(node) == @node_at(parent) {
      any child: Id<Token> {
        @tokens.node(child) == node
          and @tokens.parent(child) == parent
          and @tokens.fact(child) == fact
      }
    }
  }
}

spec fn Network.has_no_children(self, parent: Id<Token>?, fact: Id<Held<F>>?) -> Bool {
  every child: Id<Token> {
    not (@has(child) and @tokens.parent(child) == parent and @tokens.fact(child) == fact)
  }
}

spec fn Network.is_ready_for(
  self,
  token: Id<Token>,
  passes: pure fn(Test, [F.Value]) -> Bool,
) -> Bool {
  @is_sound(passes)
    and @plan.is_usable()
    and @serves_all_but(token, passes)
    and @is_idle(token)
    and @held.has_all(@tokens.facts(token))
    and (@changing is none or @is_absence(token))
}

// Whether this is a token's oldest blocker, or it has none.
spec fn Network.is_blocker_in(
  self,
  token: Id<Token>,
  bucket: Bucket<F.Value>,
  blocker: Id<Entry>?,
  passes: pure fn(Test, [F.Value]) -> Bool,
) -> Bool {
  if blocker is some(entry) { return @is_oldest_blocker(token, entry, passes) }
  @looks_in(token, bucket) and @takes_none_before(token, bucket, none, passes)
}

spec fn Network.is_joining(
  self,
  token: Id<Token>,
  rest: Id<Entry>?,
  passes: pure fn(Test, [F.Value]) -> Bool,
) -> Bool {
  @is_sound(passes)
    and @serves_all_but(token, passes)
    and @changing is none
    and @is_join(token)
    and (@buckets.awaited(token) is some(bucket) and @looks_in(token, bucket))
    and (if rest is some(next) { @buckets.place(next) == @buckets.awaited(token) })
    and @has_joined_up_to(token, rest, passes)
}

// Whether a join's token has children for just the facts that fit, before `rest` in its bucket.
spec fn Network.has_joined_up_to(
  self,
  token: Id<Token>,
  rest: Id<Entry>?,
  passes: pure fn(Test, [F.Value]) -> Bool,
) -> Bool {
  every entry: Id<Entry> {
    if @buckets.place(entry) is some(bucket)
        and @buckets.awaited(token) == bucket
        and @buckets.fact(entry) is some(id) {
      if @buckets.is_from(rest, entry) {
        @has_no_children(token, id)
      } else {
        not @takes(token, id, passes) or @has_children(token, id)
      }
    }
  }
}

spec fn Network.can_discard(self) -> Bool {
  @plan.is_usable() and @has_no_twins() and @has_right_turns()
}

// Terms for one token.

spec fn Network.has(self, token: Id<Token>) -> Bool { @tokens.node(token) is not none }

spec fn Network.node_at(self, token: Id<Token>?) -> NodeId? { @tokens.node(try token) }

spec fn Network.step(self, token: Id<Token>) -> Step<F, Test>? {
  @plan.step(try @tokens.node(token))
}

spec fn Network.probe(self, token: Id<Token>) -> Probe<F, Test>? { (try @step(token)).probe() }

pub spec fn Network.goal(self, token: Id<Token>) -> Goal? { @plan.goal(try @tokens.node(token)) }

spec fn Network.is_join(self, token: Id<Token>) -> Bool { @step(token) is some(:join(_)) }

spec fn Network.is_absence(self, token: Id<Token>) -> Bool { @step(token) is some(:absent(_)) }

spec fn Network.is_waiting(self, token: Id<Token>) -> Bool { @buckets.awaited(token) is not none }

spec fn Network.is_exact(self, token: Id<Token>) -> Bool {
  @probe(token) is some(probe) and probe.is_exact
}

spec fn Network.is_blocked(self, token: Id<Token>) -> Bool {
  @blocked.owner(token) is not none or @buckets.barrier(token) is not none
}

// Whether a token is listed just where it should be, if this entry is its oldest blocker.
spec fn Network.is_listed_for(self, token: Id<Token>, entry: Id<Entry>) -> Bool {
  if @is_exact(token) {
    @buckets.barrier(token) == @buckets.place(entry) and @blocked.owner(token) is none
  } else {
    @blocked.owner(token) == entry and @buckets.barrier(token) is none
  }
}

// Whether a blocked token has to be looked at again when this entry goes.
spec fn Network.relies_on(self, token: Id<Token>, entry: Id<Entry>) -> Bool {
  @blocked.owner(token) == entry or @buckets.is_held_back_only_by(token, entry)
}

// Whether a token's node is about to deal with it.
spec fn Network.is_idle(self, token: Id<Token>) -> Bool {
  @has(token) and not @tokens.is_fresh(token) and not @is_waiting(token) and not @is_blocked(token)
}

pub spec fn Network.matched(self, token: Id<Token>) -> [F] { @held.facts_at(@tokens.facts(token)) }

// Whether a fact joins with a token, or blocks it.
spec fn Network.takes(
  self,
  token: Id<Token>,
  id: Id<Held<F>>,
  passes: pure fn(Test, [F.Value]) -> Bool,
) -> Bool {
  @probe(token) is some(probe) and @accepts(probe, @tokens.facts(token), id, passes)
}

spec fn Network.looks_in(self, token: Id<Token>, bucket: Bucket<F.Value>) -> Bool {
  @probe(token) is some(probe) and is_bucket_for(@plan, bucket, probe, @matched(token))
}

spec fn Network.is_turn_of(self, turn: Turn, token: Id<Token>) -> Bool {
  @goal(token) is some(goal) and @is_turn_for(turn, goal, @tokens.facts(token))
}

spec fn Network.is_on_agenda(self, token: Id<Token>) -> Bool {
  any turn: Turn { @agenda.get(turn) == token }
}

spec fn Network.has_fired(self, token: Id<Token>) -> Bool {
  @goal(token) is not none and not @tokens.is_fresh(token) and not @is_on_agenda(token)
}

// Terms for what a step leaves alone.

spec fn Network.has_facts_of(self, before: Network<F, Test>) -> Bool {
  identical(@plan, before.plan) and identical(@held, before.held) and @changing == before.changing
}

// Whether the only new tokens are fresh, and none has gone or been seen by its node.
spec fn Network.only_spawned(self, before: Network<F, Test>) -> Bool {
  @has_facts_of(before) and identical(@agenda, before.agenda) and every token: Id<Token> {
    if before.has(token) {
      @tokens.keeps(before.tokens, token)
        and @tokens.is_fresh(token) == before.tokens.is_fresh(token)
    } else {
      not @has(token) or @tokens.is_fresh(token)
    }
  }
}

spec fn Network.has_passed(
  self,
  before: Network<F, Test>,
  token: Id<Token>,
  fact: Id<Held<F>>?,
) -> Bool {
  identical(self, Network<F, Test> { ..before, tokens: @tokens })
    and before.tokens.node(token) is some(id)
    and @plan.nodes.get(id) is some(node)
    and @tokens.has_spawned(before.tokens, node.next, token, fact)
}

spec fn Network.has_only_opened(self, before: Network<F, Test>) -> Bool {
  identical(self, Network<F, Test> { ..before, buckets: @buckets })
    and @buckets.keeps_entries(before.buckets, none)
    and @buckets.keeps_waiters(before.buckets, none)
}

// Whether the only change is where, if anywhere, this token is listed as blocked.
spec fn Network.has_only_relisted(self, before: Network<F, Test>, token: Id<Token>) -> Bool {
  identical(self, Network<F, Test> { ..before, buckets: @buckets, blocked: @blocked })
    and @blocked.only_moved(token, before.blocked)
    and @buckets.keeps_entries(before.buckets, none)
    and @buckets.keeps_waiters(before.buckets, token)
    and @buckets.awaited(token) == before.buckets.awaited(token)
}

// Whether no token has gone, and the same matches have fired.
spec fn Network.grew_from(self, before: Network<F, Test>) -> Bool {
  identical(@plan, before.plan) and every token: Id<Token> {
    @has_fired(token) == before.has_fired(token) and if before.has(token) { @shares(before, token) }
  }
}

// Whether no token is new, and none that's left has fired or been put back on the agenda.
spec fn Network.shrank_from(self, before: Network<F, Test>) -> Bool {
  identical(@plan, before.plan) and every token: Id<Token> {
    if @has(token) {
      @shares(before, token) and @has_fired(token) == before.has_fired(token)
    }
  }
}

spec fn Network.shares(self, other: Network<F, Test>, token: Id<Token>) -> Bool {
  @tokens.keeps(other.tokens, token) and @matched(token) == other.matched(token)
}

// Whether the tokens that are left wait, or are blocked, where they were.
spec fn Network.keeps_places(self, before: Network<F, Test>, except: Id<Token>?) -> Bool {
  @buckets.keeps_entries(before.buckets, none) and every token: Id<Token> {
    if @has(token) and token != except {
      @buckets.awaited(token) == before.buckets.awaited(token)
        and @buckets.barrier(token) == before.buckets.barrier(token)
        and @blocked.owner(token) == before.blocked.owner(token)
    }
  }
}

spec fn Network.serves_no_less(
  self,
  before: Network<F, Test>,
  passes: pure fn(Test, [F.Value]) -> Bool,
) -> Bool {
  (every token: Id<Token> {
    if before.serves(token, passes) { @serves(token, passes) }
  })
    and every parent: Id<Token>?, fact: Id<Held<F>>? {
      if before.has_children(parent, fact)
          and (parent is none or before.node_at(parent) is not none) {
        @has_children(parent, fact)
      }
    }
}

// Whether some tokens have gone without a trace, and nothing else has changed.
spec fn Network.is_pruned_from(self, before: Network<F, Test>) -> Bool {
  @has_facts_of(before)
    and @buckets.keeps_entries(before.buckets, none)
    and (every token: Id<Token> {
      @tokens.is_fresh(token) == before.tokens.is_fresh(token)
        and if before.has(token) and not @has(token) {
          not @is_waiting(token) and not @is_blocked(token)
        } else {
          @tokens.keeps(before.tokens, token)
            and @buckets.awaited(token) == before.buckets.awaited(token)
            and @buckets.barrier(token) == before.buckets.barrier(token)
            and @blocked.owner(token) == before.blocked.owner(token)
        }
    })
    and every turn: Turn {
      if before.agenda.get(turn) is some(token) and @has(token) {
        @agenda.get(turn) == token
      } else {
        @agenda.get(turn) is none
      }
    }
}

// No two matches share a turn, and none has two.
proof fn has_own_turn<F: Fact, Test: Key + Copy + Owned>(
  network: Network<F, Test>,
  turn: Turn,
  token: Id<Token>,
) {
  require network.plan.is_usable(), network.has_no_twins(), network.is_turn_of(turn, token)
  claim every other: Id<Token> {
    if network.is_turn_of(turn, other) { other == token }
  }

  claim every other: Turn {
    if network.is_turn_of(other, token) { other == turn }
  }

  // No two facts have the same age, so tokens with the same turn have the same facts, and would be
  // twins.
  prove every other: Id<Token> {
    if network.is_turn_of(turn, other) {
      network.tokens.facts(other) == network.tokens.facts(token)
    }
  }
}
