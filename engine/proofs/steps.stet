// Lemmas that each small step keeps the network sound, and serves the tokens that it should.
part of network

proof fn spawning_is_sound<F: Fact, Test: Key + Copy + Owned>(
  before: Network<F, Test>,
  after: Network<F, Test>,
  nodes: [NodeId],
  parent: Id<Token>?,
  fact: Id<Held<F>>?,
  passes: pure fn(Test, [F.Value]) -> Bool,
) {
  require identical(after, Network<F, Test> { ..before, tokens: after.tokens })
  require after.tokens.has_spawned(before.tokens, nodes, parent, fact)
  require before.plan.are_children(nodes, before.node_at(parent))
  require before.is_sound(passes),
    before.may_pass(parent, fact, passes),
    before.has_no_children(parent, fact)
  claim after.is_sound(passes)
    and after.has_children(parent, fact)
    and after.serves_no_less(before, passes)

  unfold before.is_sound(passes)
  spawning_makes_no_twins(before, after, nodes, parent, fact, passes)
  prove after.has_right_entries()
  prove after.has_right_turns()
  prove every token: Id<Token> { after.has_right_parent(token, passes) } by {
    cases before.has(token)
  }

  prove every token: Id<Token> { after.waits_rightly(token) }
  prove every token: Id<Token> { after.is_blocked_rightly(token, passes) }
  prove after.is_sound(passes) by { unfold after.is_sound(passes) }
  prove after.has_children(parent, fact) by { unfold after.has_children(parent, fact) }
  prove every above: Id<Token>?, id: Id<Held<F>>? {
    if before.has_children(above, id) and (above is none or before.node_at(above) is not none) {
      after.has_children(above, id)
    }
  } by {
    unfold before.has_children(above, id)
    unfold after.has_children(above, id)
  }

  prove every token: Id<Token> {
    if before.serves(token, passes) { after.serves(token, passes) }
  } by {
    unfold before.serves(token, passes)
    unfold after.serves(token, passes)
  }
}

proof fn spawning_makes_no_twins<F: Fact, Test: Key + Copy + Owned>(
  before: Network<F, Test>,
  after: Network<F, Test>,
  nodes: [NodeId],
  parent: Id<Token>?,
  fact: Id<Held<F>>?,
  passes: pure fn(Test, [F.Value]) -> Bool,
) {
  require after.tokens.has_spawned(before.tokens, nodes, parent, fact)
  require before.plan.are_children(nodes, before.node_at(parent)), before.has_no_twins()
  require every token: Id<Token> { before.has_right_parent(token, passes) }
  require before.may_pass(parent, fact, passes), before.has_no_children(parent, fact)
  require parent is none or before.node_at(parent) is not none
  claim after.has_no_twins()

  unfold before.has_no_twins()
  unfold after.has_no_twins()
  prove every token: Id<Token>, other: Id<Token> {
    if before.has(token)
        and not before.has(other)
        and after.tokens.node(token) == after.tokens.node(other) {
      after.tokens.facts(token) != after.tokens.facts(other)
    }
  } by {
    prove before.has_right_parent(token, passes)
    prove before.node_at(before.tokens.parent(token)) == before.node_at(parent)
    prove (before.tokens.fact(token) is none) == (fact is none)
    prove before.tokens.fact(token) == fact
    if parent is some(above) and before.tokens.parent(token) is some(rival) {
      prove before.tokens.facts(rival) == before.tokens.facts(above)
    }
  }
}

proof fn passing_is_sound<F: Fact, Test: Key + Copy + Owned>(
  before: Network<F, Test>,
  after: Network<F, Test>,
  token: Id<Token>,
  fact: Id<Held<F>>?,
  passes: pure fn(Test, [F.Value]) -> Bool,
) {
  require after.has_passed(before, token, fact), before.is_sound(passes)
  require before.may_pass(token, fact, passes), before.has_no_children(token, fact)
  claim after.is_sound(passes)
    and after.has_children(token, fact)
    and after.serves_no_less(before, passes)

  if before.tokens.node(token) is some(id) {
    spawning_is_sound(before, after, before.plan.nodes[id].next, token, fact, passes)
  }
}

proof fn joining_goes_on<F: Fact, Test: Key + Copy + Owned>(
  before: Network<F, Test>,
  after: Network<F, Test>,
  token: Id<Token>,
  rest: Id<Entry>?,
  entry: Id<Entry>,
  next: Id<Entry>?,
  passes: pure fn(Test, [F.Value]) -> Bool,
) {
  require before.is_joining(token, rest, passes), before.buckets.is_from(rest, entry)
  require before.buckets.fact(entry) is some(id)
    and before.takes(token, id, passes)
    and after.has_passed(before, token, id)
  require every other: Id<Entry> {
    if before.buckets.is_from(rest, other)
        and before.buckets.fact(other) is some(id)
        and before.takes(token, id, passes) {
      before.buckets.is_from(entry, other)
    }
  }

  require if next is some(following) {
    before.buckets.place(following) == before.buckets.place(entry)
  }

  require every other: Id<Entry> {
    before.buckets.is_from(next, other) == (other != entry and before.buckets.is_from(entry, other))
  }

  claim after.is_joining(token, next, passes)

  passing_is_sound(before, after, token, before.buckets.fact(entry), passes)
  prove before.has_right_entries() by { unfold before.is_sound(passes) }
  prove after.has_joined_up_to(token, next, passes) by {
    passed_over_have_no_more(before, after, token, before.buckets.fact(entry))
  }
}

proof fn passed_over_have_no_more<F: Fact, Test: Key + Copy + Owned>(
  before: Network<F, Test>,
  after: Network<F, Test>,
  token: Id<Token>,
  fact: Id<Held<F>>?,
) {
  require after.has_passed(before, token, fact)
  claim every parent: Id<Token>, other: Id<Held<F>> {
    if before.has_no_children(parent, other) and (parent != token or other != fact) {
      after.has_no_children(parent, other)
    }
  }
}

proof fn joining_ends<F: Fact, Test: Key + Copy + Owned>(
  network: Network<F, Test>,
  token: Id<Token>,
  rest: Id<Entry>?,
  passes: pure fn(Test, [F.Value]) -> Bool,
) {
  require network.is_joining(token, rest, passes)
  require every entry: Id<Entry> {
    not (network.buckets.is_from(rest, entry)
      and network.buckets.fact(entry) is some(id)
      and network.takes(token, id, passes))
  }

  claim network.serves_all(passes)

  bucket_has_only_finds(network, token, network.buckets.awaited(token), rest, passes)
}

proof fn popping_is_sound<F: Fact, Test: Key + Copy + Owned>(
  before: Network<F, Test>,
  after: Network<F, Test>,
  popped: Id<Token>?,
  passes: pure fn(Test, [F.Value]) -> Bool,
) {
  require identical(after, Network<F, Test> { ..before, tokens: after.tokens })
  require every token: Id<Token> {
    after.tokens.keeps(before.tokens, token)
      and after.tokens.is_fresh(token) == (before.tokens.is_fresh(token) and popped != token)
  }

  require before.is_sound(passes), before.serves_all(passes), before.changing is none
  claim after.is_sound(passes) and after.serves_all_but(popped, passes)
  claim if popped is some(token) and before.tokens.is_fresh(token) {
    after.is_ready_for(token, passes) and not after.is_on_agenda(token)
  }

  children_stay(before, after)
  prove every any_token: Id<Token> { after.has_right_parent(any_token, passes) }
  prove every any_token: Id<Token> { after.is_blocked_rightly(any_token, passes) }
  prove every token: Id<Token> { popped == token or after.serves(token, passes) }
}

proof fn children_stay<F: Fact, Test: Key + Copy + Owned>(
  before: Network<F, Test>,
  after: Network<F, Test>,
) {
  require identical(after.plan, before.plan),
    every token: Id<Token> { after.tokens.keeps(before.tokens, token) }
  claim after.has_no_twins() == before.has_no_twins()
  claim every parent: Id<Token>?, fact: Id<Held<F>>? {
    after.has_children(parent, fact) == before.has_children(parent, fact)
  }
}

proof fn opening_is_sound<F: Fact, Test: Key + Copy + Owned>(
  before: Network<F, Test>,
  after: Network<F, Test>,
  passes: pure fn(Test, [F.Value]) -> Bool,
) {
  require after.has_only_opened(before), before.is_sound(passes)
  claim after.is_sound(passes) and after.serves_no_less(before, passes)

  unfold before.is_sound(passes)
  children_stay(before, after)
  prove after.has_right_entries()
  prove every any_token: Id<Token> { after.has_right_parent(any_token, passes) }
  prove every any_token: Id<Token> { after.waits_rightly(any_token) }
  prove every any_token: Id<Token> { after.is_blocked_rightly(any_token, passes) }
  prove after.has_right_turns()
  prove after.is_sound(passes) by { unfold after.is_sound(passes) }
  prove every token: Id<Token> {
    if before.serves(token, passes) { after.serves(token, passes) }
  } by {
    unfold before.serves(token, passes)
    unfold after.serves(token, passes)
  }
}

proof fn waiting_is_sound<F: Fact, Test: Key + Copy + Owned>(
  before: Network<F, Test>,
  after: Network<F, Test>,
  token: Id<Token>,
  passes: pure fn(Test, [F.Value]) -> Bool,
) {
  require identical(after, Network<F, Test> { ..before, buckets: after.buckets })
  require after.buckets.keeps_entries(before.buckets, none),
    after.buckets.keeps_waiters(before.buckets, token)
  require before.is_ready_for(token, passes),
    not after.is_blocked(token),
    after.buckets.awaited(token) is some(bucket) and before.looks_in(token, bucket)
  claim after.is_sound(passes)
    and after.serves_all_but(token, passes)
    and after.tokens.is_leaf(token)

  unfold before.is_sound(passes)
  children_stay(before, after)
  prove after.has_right_entries()
  prove every any_token: Id<Token> { after.has_right_parent(any_token, passes) }
  prove every any_token: Id<Token> { after.waits_rightly(any_token) }
  prove every any_token: Id<Token> { after.is_blocked_rightly(any_token, passes) }
  prove after.has_right_turns()
  prove after.is_sound(passes) by { unfold after.is_sound(passes) }
  prove every other: Id<Token> { other == token or after.serves(other, passes) } by {
    unfold before.serves(other, passes)
    unfold after.serves(other, passes)
  }
}

proof fn blocking_is_sound<F: Fact, Test: Key + Copy + Owned>(
  before: Network<F, Test>,
  after: Network<F, Test>,
  token: Id<Token>,
  entry: Id<Entry>,
  passes: pure fn(Test, [F.Value]) -> Bool,
) {
  require after.has_only_relisted(before, token)
  require before.is_ready_for(token, passes), before.is_absence(token)
  require after.is_listed_for(token, entry), before.is_oldest_blocker(token, entry, passes)
  claim after.is_sound(passes) and after.serves_all(passes)

  unfold before.is_sound(passes)
  children_stay(before, after)
  prove after.has_right_entries()
  prove every any_token: Id<Token> { after.has_right_parent(any_token, passes) }
  prove every any_token: Id<Token> { after.waits_rightly(any_token) }
  prove every any_token: Id<Token> { after.is_blocked_rightly(any_token, passes) }
  prove after.has_right_turns()
  prove after.is_sound(passes) by { unfold after.is_sound(passes) }
  prove every other: Id<Token> { after.serves(other, passes) } by {
    unfold before.serves(other, passes)
    unfold after.serves(other, passes)
  }
}

proof fn completing_is_sound<F: Fact, Test: Key + Copy + Owned>(
  before: Network<F, Test>,
  after: Network<F, Test>,
  token: Id<Token>,
  passes: pure fn(Test, [F.Value]) -> Bool,
) {
  require identical(after, Network<F, Test> { ..before, agenda: after.agenda }),
    before.is_ready_for(token, passes)
  require any turn: Turn {
    before.is_turn_of(turn, token) and after.agenda.get(turn) == token and every other: Turn {
      other == turn or after.agenda.get(other) == before.agenda.get(other)
    }
  }

  claim after.is_sound(passes) and after.serves_all(passes)
  claim every other: Id<Token> {
    after.is_on_agenda(other) == (other == token or before.is_on_agenda(other))
  }

  agenda_edit_is_sound(before, after, passes)
  prove every turn: Turn, other: Id<Token> {
    if before.is_turn_of(turn, token) and before.agenda.get(turn) == other { other == token }
  } by {
    has_own_turn(before, turn, token)
  }
}

proof fn agenda_edit_is_sound<F: Fact, Test: Key + Copy + Owned>(
  before: Network<F, Test>,
  after: Network<F, Test>,
  passes: pure fn(Test, [F.Value]) -> Bool,
) {
  require identical(after, Network<F, Test> { ..before, agenda: after.agenda })
  require before.is_sound(passes), after.has_right_turns()
  claim after.is_sound(passes) and after.serves_no_less(before, passes)

  children_stay(before, after)
  prove after.has_right_entries()
  prove every any_token: Id<Token> { after.has_right_parent(any_token, passes) }
  prove every any_token: Id<Token> { after.is_blocked_rightly(any_token, passes) }
  prove every token: Id<Token> {
    if before.serves(token, passes) { after.serves(token, passes) }
  }
}

proof fn unblocked_is_served<F: Fact, Test: Key + Copy + Owned>(
  before: Network<F, Test>,
  after: Network<F, Test>,
  token: Id<Token>,
  passes: pure fn(Test, [F.Value]) -> Bool,
) {
  require before.is_sound(passes),
    after.only_spawned(before),
    identical(after.buckets, before.buckets)
  require before.buckets.awaited(token) is some(bucket)
    and before.takes_none_before(token, bucket, none, passes)
  require after.has_children(token, none)
  claim after.serves(token, passes)

  bucket_has_only_finds(before, token, before.buckets.awaited(token), none, passes)
  unfold before.is_sound(passes)
  unfold after.serves(token, passes)
}

// Any entry in the bucket that holds a token back is a blocker.
proof fn barrier_has_only_blockers<F: Fact, Test: Key + Copy + Owned>(
  network: Network<F, Test>,
  token: Id<Token>,
  passes: pure fn(Test, [F.Value]) -> Bool,
) {
  require network.is_sound(passes)
  claim every entry: Id<Entry> {
    if network.buckets.place(entry) is some(bucket) and network.buckets.barrier(token) == bucket {
      network.buckets.fact(entry) is some(id) and network.takes(token, id, passes)
    }
  }

  unfold network.is_sound(passes)
  if network.buckets.barrier(token) is some(bucket) and network.probe(token) is some(probe) {
    unfold is_bucket_for(network.plan, bucket, probe, network.matched(token))
    exact_probe_accepts_its_finds(probe, network.matched(token), passes)
  }
}

// A token's bucket has every fact that it takes, and only facts that its probe is looking for.
proof fn bucket_has_only_finds<F: Fact, Test: Key + Copy + Owned>(
  network: Network<F, Test>,
  token: Id<Token>,
  place: Bucket<F.Value>?,
  start: Id<Entry>?,
  passes: pure fn(Test, [F.Value]) -> Bool,
) {
  require network.is_sound(passes), place is some(bucket) and network.looks_in(token, bucket)
  require if start is some(first) { network.buckets.place(first) == place }
  claim network.probe(token) is some(probe)
    and network.only_has_finds(start, probe, network.tokens.facts(token))
  claim every id: Id<Held<F>> {
    if id != network.changing and network.takes(token, id, passes) {
      any entry: Id<Entry> {
        network.buckets.place(entry) == place and network.buckets.fact(entry) == id
      }
    }
  }
}
