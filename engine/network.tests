import ../tests/generate { Generator, short }
import ../tests/world { Item, ItemRule, Test, a, b, c, check, count, no, passes, rule, sum }
import ./plan { compile }
import ./rules { Check }

fn network_for(rule: ItemRule) -> Network<Item, Test> {
  Network.new(compile([rule], passes), passes)
}

fn Network.matches(self) -> List<List<F>> {
  @agenda.in_order().map(token => @match_of(token).1.map(held => held.fact))
}

fn Network.totals(self) -> List<List<Int>> { @agenda.in_order().map(token => @totals_of(token)) }

test "patterns are joined by their shared variables, whichever fact comes first" {
  var network = network_for(rule("r", ["a p", "b p"]))
  for item in [a(1), b(2), b(1), a(2), a(3)] { _ = network.add(item, :given, passes) }
  expect network.matches() == [[a(1), b(1)], [a(2), b(2)]]
  _ = network.retract(b(1), passes)
  expect network.matches() == [[a(2), b(2)]]
}

test "a fact that fits two patterns makes each match once" {
  var network = network_for(rule("r", ["a p", "a q"]))
  for item in [a(1), a(2)] { _ = network.add(item, :given, passes) }
  expect network.matches() == [[a(1), a(1)], [a(1), a(2)], [a(2), a(1)], [a(2), a(2)]]
  expect network.tokens.size() == 1 + 2 + 4
}

test "an absence holds only when its last blocker has gone" {
  var network = network_for(rule("r", ["a p"], absences: [no("b p")]))
  for item in [a(1), b(1, 1), b(1, 2), b(2)] { _ = network.add(item, :given, passes) }
  (first, second) = each((b(1, 1), b(1, 2)), (b(1, 2), b(1, 1)))
  _ = network.retract(first, passes)
  expect network.matches().is_empty()
  _ = network.retract(second, passes)
  expect network.matches() == [[a(1)]]
}

test "an absence with a check finds the largest" {
  var network = network_for(rule("r", ["a p"], absences: [no("a q", [check(:rising, "p q")])]))
  for item in [a(2), a(9), a(5)] { _ = network.add(item, :given, passes) }
  expect network.matches() == [[a(9)]]
  _ = network.retract(a(9), passes)
  expect network.matches() == [[a(5)]]
}

test "facts that have come and gone leave nothing behind" {
  var network = network_for(rule("r", ["a p", "b p q"], absences: [no("c q")]))
  items = [a(1), b(1, 2), c(2), b(1, 3), a(4), c(5)]
  for item in items { _ = network.add(item, :given, passes) }
  for item in items { _ = network.retract(item, passes) }
  expect network.tokens.size() == 1
    and network.buckets.size() == 1
    and network.held.oldest_first().is_empty()
}

// The claims allow an empty bucket to stay open, which would only waste memory.
test "whatever the rules, a network that has lost its facts is as small as a new one" (seed: u64) {
  var generator = Generator.new(seed)
  rules = if each(false, true) { generator.rules_with_totals() } else { generator.rules(short) }
  unused = Network.new(compile(rules, passes), passes)
  var network = copy unused, items = List.filled_by(12, _ => generator.item())
  for item in items { _ = network.add(item, :given, passes) }
  generator.rng.shuffle(edit items)
  for item in items { _ = network.retract(item, passes) }
  expect network.tokens.size() == unused.tokens.size()
  expect network.buckets.size() == unused.buckets.size()
  expect network.candidates.size == unused.candidates.size
    and network.running_totals.size == unused.running_totals.size
}

test "a total selects its facts by the match's variables, whichever come first" {
  totals =
    [count("n", "b p"), sum("s", "b p"), sum("above", "b p q", [check(:rising, "p q")])].list()
  var network = network_for(rule("r", ["a p"], totals: totals))
  var items = [b(1, 5), b(1, -2), b(1), b(2, 9)].list()
  items.insert(each(0..=4), a(1))
  for item in items + [a(3)] { _ = network.add(item, :given, passes) }
  expect network.totals() == [[3, 3, 5], [0, 0, 0]]
  _ = network.retract(b(1, 5), passes)
  expect network.totals() == [[2, -2, 0], [0, 0, 0]]
}

test "a fact that fills a pattern is also in each total once" {
  var network = network_for(rule("r", ["a p"], totals: [count("n", "a"), count("m", "a")]))
  for item in [a(1), a(2), a(3)] { _ = network.add(item, :given, passes) }
  _ = network.retract(a(2), passes)
  expect network.totals() == [[2, 2], [2, 2]]
}

test "a match waits only while the checks on its totals pass" {
  var network = network_for(rule("r", ["a p"], [check(:rising, "p n")], totals: [count("n", "b")]))
  for item in [a(0), a(1), a(2), b(1), b(2)] { _ = network.add(item, :given, passes) }
  expect network.matches() == [[a(0)], [a(1)]]
  _ = network.retract(b(1), passes)
  expect network.matches() == [[a(0)]]
}

test "a sum that fits is exact, even if some of its facts wouldn't fit without the rest" {
  checks = each(List<Check<Test>>(), [check(:even_sum, "")])
  var network = network_for(rule("r", ["a"], totals: [sum("s", "b", checks)]))
  largest = Int.max_value()
  for item in [b(1, largest), b(2, largest), b(3, -largest), a(1)] {
    _ = network.add(item, :given, passes)
  }

  expect network.totals() == [[largest]]
}
