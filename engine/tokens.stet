// The partial matches, as a forest.
//
// A token is a partial match that has reached a node. When it passes, it gets a child at each of
// the next nodes, and if that was a join, the children hold the fact that it was joined with. So a
// token takes the same small space however many facts it has, and when a fact goes, all that
// depended on it can be found without matching anything again.
import ./arena { Arena, Id }
import ./chains { Chains }
import ./plan { NodeId }

pub type Token { node: NodeId }

pub type Tokens<Held> {
  tokens: Arena<Token> = Arena.new(),
  children: Chains<Token, Token> = Chains.new(),
  holders: Chains<Held, Token> = Chains.new(),
  // These have been made, but their nodes haven't seen them yet.
  fresh: List<Id<Token>> = [],
  // Indexed by id.
  lineages: ProofOnly<List<Lineage<Held>>> = proof_only([]),
}
  claim every token: Id<Token> { @follows_parent(token) }
  claim every at, token in @fresh {
    @node(token) is not none and every earlier in 0..at { @fresh[earlier] != token }
  }

// What a walk from the root down to a token would find.
spec data Lineage<Held> { ancestors: List<Id<Token>>, facts: List<Id<Held>> }

pub fn Tokens.new() -> Tokens<Held> {
  claim every token: Id<Token> { result.node(token) is none }

  Tokens {}
}

pub fn Tokens.size(self) -> Int { @tokens.size() }

pub fn Tokens.has(self, token: Id<Token>) -> Bool {
  claim result == (@node(token) is not none)

  @tokens.has(token)
}

pub fn Tokens.node_of(self, token: Id<Token>) -> NodeId {
  claim @node(token) == result

  @tokens.at(token).node
}

// Makes a fresh token at each of the nodes.
pub fn Tokens.spawn(edit self, nodes: [NodeId], parent: Id<Token>?, fact: Id<Held>?) {
  claim @has_spawned(old self, nodes, parent, fact)

  for done, node in nodes {
    invariant @has_spawned(old self, nodes[..done], parent, fact)

    @spawn_one(node, parent, fact)
  }
}

fn Tokens.spawn_one(
  edit self,
  node: NodeId,
  parent: Id<Token>?,
  fact: Id<Held>?,
) -> ignorable Id<Token> {
  claim (old self).node(result) is none and @node(result) == node and @is_fresh(result)
  claim @parent(result) == parent and @fact(result) == fact
  claim every other: Id<Token> {
    other == result or (@keeps(old self, other) and @is_fresh(other) == (old self).is_fresh(other))
  }

  if parent is some(above) and not @has(above) { panic("a token's parent is in use") }
  spec lineage = @lineage_below(parent, fact)
  token = @tokens.add(Token { node })
  if parent is some(above) { @children.append(above, token) }
  if fact is some(held) { @holders.append(held, token) }
  @fresh.push(token)
  @lineages = proof_only(with_lineage(@lineages, token.index, lineage))
  token
}

pub fn Tokens.pop_fresh(edit self) -> Id<Token>? {
  claim if result is some(token) {
    (old self).is_fresh(token) and @node(token) is not none
  } else {
    every token: Id<Token> { not (old self).is_fresh(token) }
  }

  claim every token: Id<Token> {
    @keeps(old self, token) and @is_fresh(token) == ((old self).is_fresh(token) and result != token)
  }

  @fresh.pop()
}

// Returns the facts that a token has matched so far, in the order of its rule's patterns.
pub fn Tokens.facts_of(self, token: Id<Token>) -> List<Id<Held>> {
  claim if @node(token) is not none { result == @facts(token) }

  var facts = List<Id<Held>>(), next = some(token)
  while next is some(current) {
    invariant if @node(token) is not none {
      if next is some(rest) {
        @node(rest) is not none and @facts(token) == @facts(rest) + facts.reversed()
      } else {
        @facts(token) == facts.reversed()
      }
    }

    if @holders.owner_of(current) is some(fact) { facts.push(fact) }
    next = @children.owner_of(current)
  }

  facts.reverse()
  facts
}

pub fn Tokens.any_holder_of(self, fact: Id<Held>) -> Id<Token>? {
  claim if result is some(token) {
    @fact(token) == fact and @node(token) is not none
  } else {
    every token: Id<Token> { @fact(token) != fact }
  }

  @holders.first(fact)
}

// Returns a descendant that has no children, or none if the token has none itself.
pub fn Tokens.leaf_below(self, token: Id<Token>) -> Id<Token>? {
  claim if result is some(leaf) {
    @is_below(leaf, token) and @is_leaf(leaf)
  } else {
    @is_leaf(token)
  }

  var leaf = try @children.first(token)
  while @children.first(leaf) is some(child) { leaf = child }

  leaf
}

pub fn Tokens.remove_leaf(edit self, token: Id<Token>) {
  require @children.first(token) is none, @fresh.is_empty()

  claim (old self).is_leaf(token) and @node(token) is none
  claim every other: Id<Token> {
    (other == token or @keeps(old self, other))
      and not @is_fresh(other)
      and not (old self).is_fresh(other)
  }

  _ = @children.remove(token)
  _ = @holders.remove(token)
  _ = @tokens.remove(token)
}

// This is none if the token isn't in use.
pub spec fn Tokens.node(self, token: Id<Token>) -> NodeId? { @tokens.get(token)?.node }

pub spec fn Tokens.parent(self, token: Id<Token>) -> Id<Token>? { @children.owner(token) }

pub spec fn Tokens.fact(self, token: Id<Token>) -> Id<Held>? { @holders.owner(token) }

pub spec fn Tokens.facts(self, token: Id<Token>) -> [Id<Held>] {
  lineage_at(@lineages, token.index).facts
}

pub spec fn Tokens.ancestors(self, token: Id<Token>) -> [Id<Token>] {
  lineage_at(@lineages, token.index).ancestors
}

pub spec fn Tokens.is_below(self, token: Id<Token>, above: Id<Token>) -> Bool {
  @node(token) is not none and @ancestors(token).has(above)
}

pub spec fn Tokens.is_leaf(self, token: Id<Token>) -> Bool {
  every other: Id<Token> { @parent(other) != token }
}

pub spec fn Tokens.is_fresh(self, token: Id<Token>) -> Bool { @fresh.has(token) }

// Whether a token is as it was, apart from being fresh.
pub spec fn Tokens.keeps(self, before: Tokens<Held>, token: Id<Token>) -> Bool {
  @node(token) == before.node(token)
    and @parent(token) == before.parent(token)
    and @fact(token) == before.fact(token)
    and @facts(token) == before.facts(token)
    and @ancestors(token) == before.ancestors(token)
}

pub spec fn Tokens.has_spawned(
  self,
  before: Tokens<Held>,
  nodes: [NodeId],
  parent: Id<Token>?,
  fact: Id<Held>?,
) -> Bool {
  (every token: Id<Token> {
    if before.node(token) is none and @node(token) is some(node) {
      nodes.has(node) and @parent(token) == parent and @fact(token) == fact and @is_fresh(token)
    } else {
      @keeps(before, token) and @is_fresh(token) == before.is_fresh(token)
    }
  })
    and (every node in nodes {
      any token: Id<Token> { before.node(token) is none and @node(token) == node }
    })
    and if every at, node in nodes {
      every earlier in 0..at { nodes[earlier] != node }
    } {
      every token: Id<Token> {
        every other: Id<Token> {
          if before.node(token) is none
              and before.node(other) is none
              and @node(token) is not none
              and @node(token) == @node(other) {
            token == other
          }
        }
      }
    }
}

// A token has its parent's facts, and then its own if it holds one.
spec fn Tokens.follows_parent(self, token: Id<Token>) -> Bool {
  if @node(token) is none { return @parent(token) is none and @fact(token) is none }
  expected = @lineage_below(@parent(token), @fact(token))
  (if @parent(token) is some(above) { @node(above) is not none })
    and @facts(token) == expected.facts
    and @ancestors(token) == expected.ancestors
}

spec fn Tokens.lineage_below(self, parent: Id<Token>?, fact: Id<Held>?) -> Lineage<Held> {
  own: List<Id<Held>> = if fact is some(held) { [held] } else { [] }
  above = parent else return Lineage { ancestors: [], facts: own }
  Lineage { ancestors: @ancestors(above) + [above], facts: @facts(above) + own }
}

spec fn lineage_at<Held>(lineages: [Lineage<Held>], index: Int) -> Lineage<Held> {
  opaque
  lineages.get(index) else Lineage { ancestors: [], facts: [] }
}

spec fn with_lineage<Held>(
  lineages: [Lineage<Held>],
  index: u32,
  lineage: Lineage<Held>,
) -> [Lineage<Held>] {
  opaque

  claim every at: u32 {
    lineage_at(result, at) == if at == index { lineage } else { lineage_at(lineages, at) }
  }

  range_list(0, max(lineages.size, index + 1))
    .map(at => if at == index { lineage } else { lineage_at(lineages, at) })
}

pub proof fn leaf_has_nothing_below<Held>(tokens: Tokens<Held>, leaf: Id<Token>, token: Id<Token>) {
  require tokens.is_leaf(leaf)
  decreases tokens.ancestors(token).size
  claim not tokens.is_below(token, leaf)

  if tokens.parent(token) is some(above) { leaf_has_nothing_below(tokens, leaf, above) }
}

pub proof fn unheld_fact_is_in_no_token<Held>(
  tokens: Tokens<Held>,
  fact: Id<Held>,
  token: Id<Token>,
) {
  require every other: Id<Token> { tokens.fact(other) != fact }
  decreases tokens.ancestors(token).size
  claim tokens.node(token) is none or not tokens.facts(token).has(fact)

  if tokens.parent(token) is some(above) { unheld_fact_is_in_no_token(tokens, fact, above) }
}
