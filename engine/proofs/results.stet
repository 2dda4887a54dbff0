// Proves that a network that's in step has a token for just the facts that get through to its node,
// and from that, what a change does to the agenda.
part of network

proof fn agenda_follows_change<F: Fact, Test: Key + Copy + Owned>(
  before: Network<F, Test>,
  middle: Network<F, Test>,
  after: Network<F, Test>,
  passes: pure fn(Test, [F.Value]) -> Bool,
) {
  require before.is_in_step(passes), middle.is_at_rest(passes), after.is_in_step(passes)
  require middle.shrank_from(before), after.grew_from(middle)
  require middle.changing is some(id)
    and middle.held.get(id) is some(held)
    and ((identical(middle.held, after.held) and not before.held.set.has(held.fact))
      or (identical(middle.held, before.held) and not after.held.set.has(held.fact)))
  claim after.follows(before, passes)

  prove every rule: Size, facts: List<F> {
    after.has_on_agenda(rule, facts)
      == (after.finds(rule, facts, passes)
        and (before.has_on_agenda(rule, facts) or not before.finds(rule, facts, passes)))
  } by {
    matches_are_tokens(before, rule, facts, passes)
    matches_are_tokens(after, rule, facts, passes)
    if before.finds(rule, facts, passes) and after.finds(rule, facts, passes) {
      found_match_has_token(middle, rule, facts, passes)
    }
  }
}

// A match that holds has one token, and is on the agenda unless that has fired.
proof fn matches_are_tokens<F: Fact, Test: Key + Copy + Owned>(
  network: Network<F, Test>,
  rule: Int,
  facts: [F],
  passes: pure fn(Test, [F.Value]) -> Bool,
) {
  require network.is_in_step(passes)
  claim network.finds(rule, facts, passes)
    == any token: Id<Token> { network.is_token_for(token, rule, facts) }
  claim if network.has_on_agenda(rule, facts) { network.finds(rule, facts, passes) }
  claim if network.finds(rule, facts, passes) {
    every fact in facts { network.held.set.has(fact) }
  }

  claim every token: Id<Token> {
    if network.is_token_for(token, rule, facts) {
      network.has_on_agenda(rule, facts) != network.has_fired(token)
    }
  }

  sound_can_discard(network, passes)
  if network.finds(rule, facts, passes) { found_match_has_token(network, rule, facts, passes) }
  prove every token: Id<Token> {
    if network.is_token_for(token, rule, facts) {
      network.finds(rule, facts, passes) and every fact in facts { network.held.set.has(fact) }
    }
  } by {
    token_got_through(network, token, passes)
    token_has_held_facts(network, token, passes)
  }

  prove every token: Id<Token>, other: Id<Token> {
    if network.is_token_for(token, rule, facts) and network.is_token_for(other, rule, facts) {
      token == other
    }
  } by {
    match_has_one_token(network, token, other, passes)
  }
}

spec fn Network.is_token_for(self, token: Id<Token>, rule: Int, facts: [F]) -> Bool {
  @goal(token) is some(goal) and goal.rule == rule and @matched(token) == facts
}

proof fn token_has_held_facts<F: Fact, Test: Key + Copy + Owned>(
  network: Network<F, Test>,
  token: Id<Token>,
  passes: pure fn(Test, [F.Value]) -> Bool,
) {
  require network.is_sound(passes), network.has(token)
  claim network.held.has_all(network.tokens.facts(token))

  unfold network.is_sound(passes)
}

proof fn match_has_one_token<F: Fact, Test: Key + Copy + Owned>(
  network: Network<F, Test>,
  token: Id<Token>,
  other: Id<Token>,
  passes: pure fn(Test, [F.Value]) -> Bool,
) {
  require network.is_sound(passes),
    network.goal(token) is some(goal)
      and network.is_token_for(other, goal.rule, network.matched(token))
  claim token == other

  sound_can_discard(network, passes)
  token_has_held_facts(network, token, passes)
  token_has_held_facts(network, other, passes)
  unfold network.plan.is_usable()
  unfold network.has_no_twins()
  prove network.tokens.facts(token) == network.tokens.facts(other)
}

spec fn Network.lacks_changing(self, facts: [F]) -> Bool {
  if @changing is some(id) and @held.get(id) is some(held) { not facts.has(held.fact) }
}

proof fn found_match_has_token<F: Fact, Test: Key + Copy + Owned>(
  network: Network<F, Test>,
  rule: Int,
  facts: [F],
  passes: pure fn(Test, [F.Value]) -> Bool,
) {
  require network.is_at_rest(passes),
    network.finds(rule, facts, passes),
    network.lacks_changing(facts)
  claim any token: Id<Token> { network.is_token_for(token, rule, facts) }

  prove every node in 0..network.plan.nodes.size {
    if network.plan.goal(node)?.rule == rule
        and get_through(network.plan.route(node), facts, network.held.set, passes) {
      any token: Id<Token> { network.is_token_for(token, rule, facts) }
    }
  } by {
    route_has_token(network, node, facts, passes)
  }
}

// Nothing is there that shouldn't be.
proof fn token_got_through<F: Fact, Test: Key + Copy + Owned>(
  network: Network<F, Test>,
  token: Id<Token>,
  passes: pure fn(Test, [F.Value]) -> Bool,
) {
  require network.is_in_step(passes), network.has(token)
  decreases network.tokens.ancestors(token).size
  claim network.tokens.node(token) is some(node)
    and node < network.plan.nodes.size
    and get_through(network.plan.route(node), network.matched(token), network.held.set, passes)

  prove network.has_right_parent(token, passes) by { unfold network.is_sound(passes) }

  if network.tokens.parent(token) is some(parent) {
    token_got_through(network, parent, passes)
    child_has_parents_facts(network, token, passes)
    prove network.waits_rightly(parent) by { unfold network.is_sound(passes) }
    prove network.serves(parent, passes)
    unfold network.serves(parent, passes)
    if network.tokens.node(parent) is some(above) and network.plan.step(above) is some(step) {
      one_step_further(
        network.plan.route(above),
        step,
        network.matched(token),
        network.held.set,
        passes,
      )
    }
  } else {
    no_steps(network.plan.route_below(none), network.matched(token), network.held.set, passes)
  }
}

proof fn child_has_parents_facts<F: Fact, Test: Key + Copy + Owned>(
  network: Network<F, Test>,
  token: Id<Token>,
  passes: pure fn(Test, [F.Value]) -> Bool,
) {
  require network.is_sound(passes), network.has(token)
  claim if network.tokens.parent(token) is some(parent) {
    if network.tokens.fact(token) is some(id) {
      network.held.get(id) is some(held)
        and network.matched(token) == network.matched(parent) + [held.fact]
    } else {
      network.matched(token) == network.matched(parent)
    }
  } else {
    network.matched(token) == []
  }

  unfold network.is_sound(passes)
  unfold network.held.facts_at(network.tokens.facts(token))
}

// Nothing is missing, unless it has the fact that's changing.
proof fn route_has_token<F: Fact, Test: Key + Copy + Owned>(
  network: Network<F, Test>,
  node: Int,
  facts: [F],
  passes: pure fn(Test, [F.Value]) -> Bool,
) {
  require network.is_at_rest(passes),
    0 <= node < network.plan.nodes.size,
    network.lacks_changing(facts)
  require get_through(network.plan.route(node), facts, network.held.set, passes)
  decreases node
  claim any token: Id<Token> {
    network.tokens.node(token) == node and network.matched(token) == facts
  }

  if network.plan.parent(node) is some(above) {
    step = network.plan.nodes[above].step
    one_step_further(network.plan.route(above), step, facts, network.held.set, passes)
    earlier = if step is :join(_) { facts[..facts.size - 1] } else { facts }
    route_has_token(network, above, earlier, passes)
    prove every parent: Id<Token> {
      if network.tokens.node(parent) == above and network.matched(parent) == earlier {
        any token: Id<Token> {
          network.tokens.node(token) == node and network.matched(token) == facts
        }
      }
    } by {
      prove network.is_blocked_rightly(parent, passes) by { unfold network.is_sound(passes) }
      barrier_has_only_blockers(network, parent, passes)
      prove network.serves(parent, passes)
      unfold network.serves(parent, passes)
      fact = if step is :join(_) { network.held.id(facts[facts.size - 1]) } else { none }
      prove network.has_children(parent, fact)
      child_is_there(network, parent, fact, node, passes)
    }
  } else {
    no_steps(network.plan.route(node), facts, network.held.set, passes)
    child_is_there(network, none, none, node, passes)
  }
}

proof fn child_is_there<F: Fact, Test: Key + Copy + Owned>(
  network: Network<F, Test>,
  parent: Id<Token>?,
  fact: Id<Held<F>>?,
  node: Int,
  passes: pure fn(Test, [F.Value]) -> Bool,
) {
  require network.is_sound(passes), network.has_children(parent, fact)
  require 0 <= node < network.plan.nodes.size, network.plan.parent(node) == network.node_at(parent)
  claim any token: Id<Token> {
    network.tokens.node(token) == node
      and if parent is some(above) {
        if fact is some(id) {
          network.held.get(id) is some(held)
            and network.matched(token) == network.matched(above) + [held.fact]
        } else {
          network.matched(token) == network.matched(above)
        }
      } else {
        network.matched(token) == []
      }
  }

  unfold network.has_children(parent, fact)
  prove every token: Id<Token> {
    if network.has(token)
        and network.tokens.parent(token) == parent
        and network.tokens.fact(token) == fact {
      if parent is some(above) {
        if fact is some(id) {
          network.held.get(id) is some(held)
            and network.matched(token) == network.matched(above) + [held.fact]
        } else {
          network.matched(token) == network.matched(above)
        }
      } else {
        network.matched(token) == []
      }
    }
  } by {
    child_has_parents_facts(network, token, passes)
  }
}

// Each waiting match has one turn, which has its rule's priority and its facts' ages.
pub proof fn turns_are_matches<F: Fact, Test: Key + Copy + Owned>(
  network: Network<F, Test>,
  passes: pure fn(Test, [F.Value]) -> Bool,
) {
  require network.is_in_step(passes)
  claim every turn: Turn {
    if network.agenda.get(turn) is some(token) {
      network.goal(token) == Goal { rule: turn.rule, priority: turn.priority() }
        and turn.arrivals == network.held.ages_of(network.matched(token))
    }
  }
}

pub proof fn firing_takes_one_match<F: Fact, Test: Key + Copy + Owned>(
  before: Network<F, Test>,
  after: Network<F, Test>,
  turn: Turn,
  passes: pure fn(Test, [F.Value]) -> Bool,
) {
  require before.is_in_step(passes), after.has_marked(before, turn)
  claim after.is_in_step(passes)
  claim if before.agenda.get(turn) is some(token) {
    every rule: Size, facts: List<F> {
      after.has_on_agenda(rule, facts)
        == (before.has_on_agenda(rule, facts)
          and not (rule == turn.rule and facts == before.matched(token)))
    }
  }

  agenda_edit_is_sound(before, after, passes)
  if before.agenda.get(turn) is some(token) {
    has_own_turn(before, turn, token)
    prove every other: Id<Token> {
      if before.is_token_for(other, turn.rule, before.matched(token)) { other == token }
    } by {
      match_has_one_token(before, token, other, passes)
    }
  }
}

pub proof fn agenda_only_has_matches<F: Fact, Test: Key + Copy + Owned>(
  network: Network<F, Test>,
  passes: pure fn(Test, [F.Value]) -> Bool,
) {
  require network.is_in_step(passes)
  claim network.follows(network, passes)
  claim if every token: Id<Token> { not network.has_fired(token) } {
    network.has_every_match_waiting(passes)
  }

  prove every rule: Size, facts: List<F> {
    if network.has_on_agenda(rule, facts) {
      network.finds(rule, facts, passes)
    } else {
      not network.finds(rule, facts, passes) or any token: Id<Token> { network.has_fired(token) }
    }
  } by {
    matches_are_tokens(network, rule, facts, passes)
  }
}
