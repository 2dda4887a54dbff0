import ../tests/world { ItemRule, check, no, passes, rule }

// Lists the nodes in the order they were made, with a ? for each of a node's checks.
fn outline(rules: [ItemRule]) -> Text {
  names = compile(rules, passes).nodes.map(node => match node.step {
    :join(probe) => "join{"?".repeat(probe.checks.size)}"
    :absent(probe) => "absent{"?".repeat(probe.checks.size)}"
    :complete(goal) => "{rules[goal.rule].name}"
  })

  names.join(" ")
}

test "rules that begin alike share nodes, whatever their variables are called" {
  expect outline([rule("r", ["a p", "b p"]), rule("s", ["a q", "b q", "c q"])])
    == "join join r join s"
  expect outline([rule("r", ["a p", "b p"]), rule("s", ["a p", "b q"])]) == "join join r join s"
  expect outline([rule("r", ["a p", "b p"]), rule("s", ["c p", "b p"])])
    == "join join r join join s"
}

test "rules share a node only if their tests' tags hold the same values" {
  first = rule("r", ["a p"], [check(:other_than(:number(1)), "p")])
  same = rule("s", ["a q"], [check(:other_than(:number(1)), "q")])
  other = rule("t", ["a p"], [check(:other_than(:word("1")), "p")])
  expect outline([first, same, other]) == "join? r s join? t"
}

test "checks and absences come as soon as their variables are known" {
  checks = [check(:rising, "q p"), check(:even_sum, "p")].list()
  absences = [no("c own", [check(:rising, "q own")]), no("c p"), no("c 0")].list()
  expect outline([rule("r", ["a p", "b q", "c s"], checks, absences)])
    == "absent join? absent join? absent? join r"
}

test "a check with no arguments is settled at the start" {
  expect outline([rule("r", [], [check(:even_sum, "")]), rule("s", [], [check(:odd_sum, "")])])
    == "r"
}

test "patterns that look up the same fields share an index" {
  plan = compile([rule("r", ["a 1 p", "a p q"]), rule("s", ["a 2", "b 2"])], passes)
  expect plan.index_count == 2 and plan.indexes[:a].keys() == [Index { fields: [:x] }]
}

test "only an absence with no checks has an index that covers its whole pattern" {
  absences =
    [no("a own own"), no("a p"), no("a p *"), no("a p own", [check(:even_sum, "own")])].list()
  plan = compile([rule("r", ["b p", "a p *"], absences: absences)], passes)
  expect plan.indexes[:a].keys() == [
    Index { fields: [], required_fields: [:x], equal_fields: [(:x, :y)] },
    Index { fields: [:x] },
    Index { fields: [:x], required_fields: [:y] },
  ]
}
