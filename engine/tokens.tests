test "a token's facts are those of its ancestors, and leaves are removed first" {
  var tokens = Tokens<Int>.new()
  tokens.spawn([0], none, none)
  root = try tokens.pop_fresh()
  tokens.spawn([1], root, Id { index: 8 })
  joined = try tokens.pop_fresh()
  tokens.spawn([2], joined, none)
  unblocked = try tokens.pop_fresh()
  tokens.spawn([3], unblocked, Id { index: 4 })
  leaf = try tokens.pop_fresh()
  expect tokens.facts_of(leaf).map(fact => fact.index) == [8, 4] and tokens.node_of(leaf) == 3
  expect tokens.any_holder_of(Id { index: 4 }) == leaf and tokens.leaf_below(root) == leaf

  tokens.remove_leaf(leaf)
  expect not tokens.has(leaf) and tokens.size() == 3
  expect tokens.any_holder_of(Id { index: 4 }) is none and tokens.leaf_below(root) == unblocked
}
