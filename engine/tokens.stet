// The partial matches, as a forest.
//
// A token is a partial match that has reached a node. When it passes, it gets a child at each of
// the next nodes, and if that was a join, the children hold the fact that it was joined with. So a
// token takes the same small space however many facts it has, and when a fact goes, all that
// depended on it can be found without matching anything again.
import ./arena { Arena, Id }
import ./chains { Chains }
import ./plan { NodeId }

pub type Token { node: NodeId }

pub type Tokens<Held> {
  tokens: Arena<Token> = Arena.new(),
  children: Chains<Token, Token> = Chains.new(),
  holders: Chains<Held, Token> = Chains.new(),
  // These have been made, but their nodes haven't seen them yet.
  fresh: List<Id<Token>> = [],
}

pub fn Tokens.new() -> Tokens<Held> { Tokens {} }

pub fn Tokens.size(self) -> Int { @tokens.size() }

pub fn Tokens.has(self, token: Id<Token>) -> Bool { @tokens.has(token) }

pub fn Tokens.node_of(self, token: Id<Token>) -> NodeId { @tokens.at(token).node }

// Makes a fresh token at each of the nodes.
pub fn Tokens.spawn(edit self, nodes: [NodeId], parent: Id<Token>?, fact: Id<Held>?) {
  for node in nodes {
    token = @tokens.add(Token { node })
    if parent is some(above) { @children.append(above, token) }
    if fact is some(held) { @holders.append(held, token) }
    @fresh.push(token)
  }
}

pub fn Tokens.pop_fresh(edit self) -> Id<Token>? { @fresh.pop() }

// Returns the facts that a token has matched so far, in the order of its rule's patterns.
pub fn Tokens.facts_of(self, token: Id<Token>) -> List<Id<Held>> {
  var facts = List<Id<Held>>(), next = some(token)
  while next is some(current) {
    if @holders.owner_of(current) is some(fact) { facts.push(fact) }
    next = @children.owner_of(current)
  }

  facts.reverse()
  facts
}

pub fn Tokens.any_holder_of(self, fact: Id<Held>) -> Id<Token>? { @holders.first(fact) }

// Returns a descendant that has no children, or none if the token has none itself.
pub fn Tokens.leaf_below(self, token: Id<Token>) -> Id<Token>? {
  var leaf = try @children.first(token)
  while @children.first(leaf) is some(child) { leaf = child }
  leaf
}

pub fn Tokens.remove_leaf(edit self, token: Id<Token>) {
  require @children.first(token) is none, @fresh.is_empty()

  _ = @children.remove(token)
  _ = @holders.remove(token)
  _ = @tokens.remove(token)
}
