import ./tests/world {
  Action, ItemRule, Refused, Value, a, act, b, c, check, no, passes, pattern, rule, sum,
}

test "an engine isn't made from an invalid rule" {
  expect Engine.new([rule("r", ["a p"], absences: [no("b q")])], passes) fails InvalidRule {
    rule: "r",
    problem: :lone_variable("q"),
  }
}

test "facts are a set" {
  var engine = Engine.new([rule("r", ["a p"])], passes)
  expect engine.add(a(1), passes) and not engine.add(a(1), passes)
  expect engine.has(a(1)) and engine.agenda_size() == 1
  expect engine.retract(a(1), passes) and not engine.retract(a(1), passes)
  expect not engine.has(a(1)) and engine.agenda_size() == 0
}

test "a match has its facts and its variables" {
  var engine = Engine.new([rule("r", ["a p q", "b q *"])], passes)
  for item in [b(2), b(2, 0), a(1, 2)] { engine.add(item, passes) }
  variables = Map<Text, Value>.of_pairs([("p", :number(1)), ("q", :number(2))])
  expect engine.agenda() == [Match { rule: "r", facts: [a(1, 2), b(2, 0)], variables }]
}

test "a rule with only an absence matches from the start" {
  var engine = Engine.new([rule("r", [], absences: [no("a")])], passes)
  expect engine.agenda_size() == 1
  engine.add(a(1), passes)
  expect engine.agenda_size() == 0
}

test "a match fires once while it holds, and again if its fact goes and returns" {
  var engine = Engine.new([rule("r", ["a p"])], passes)
  engine.add(a(1), passes)
  expect engine.run(9, passes, act) == :finished and engine.firing_count() == 1

  engine.add(a(1), passes)
  engine.add(b(1), passes)
  expect engine.run(9, passes, act) == :finished and engine.firing_count() == 1

  engine.retract(a(1), passes)
  engine.add(a(1), passes)
  expect engine.run(9, passes, act) == :finished and engine.firing_count() == 2
}

test "a match is new again after a blocker has come and gone" {
  var engine = Engine.new([rule("r", ["a p"], absences: [no("b p")])], passes)
  for item in [a(1), a(2)] { engine.add(item, passes) }
  expect engine.run(9, passes, act) == :finished

  engine.add(b(1), passes)
  engine.retract(b(1), passes)
  expect engine.agenda().map(found => found.facts) == [[a(1)]]
}

test "a higher priority fires first, even if it has only just matched" {
  var engine = Engine.new(
    [
      rule("low", ["a p"], action: :count_up(:b)),
      rule("high", ["b p"], priority: 1, action: :count_up(:c)),
    ],
    passes,
  )

  for item in [a(10), a(20)] { engine.add(item, passes) }
  expect engine.run(9, passes, act) == :finished
  expect engine.facts() == [a(10), a(20), b(11), c(12), b(21), c(22)]
}

test "priorities fire from highest to lowest, however far apart they are" {
  priorities = [5, Int.min_value(), -5, 10, 0, Int.max_value(), -10, 1 << 32, 11].list()
  rules = priorities.map(priority => rule("{priority}", ["a"], priority: priority))
  var engine = Engine.new(rules, passes)
  engine.add(a(1), passes)
  expect engine.run(9, passes, act) == :finished
  expect List.filled_by(9, number => engine.firing(number).rule)
    == priorities.sorted().reversed().map(priority => "{priority}")
}

test "two matches of a long rule that differ in any one fact wait, and lapse, apart" {
  size = each(4, 5, 9, 33)
  position = each(0..size)
  patterns = List.filled_by(size, n => pattern("a {n}"))
  var engine = Engine.new([ItemRule { name: "r", patterns, action: :nothing }], passes)
  older = List.filled_by(size, n => a(n))
  var newer = copy older
  newer[position] = a(position, 1)
  for item in older + newer { engine.add(item, passes) }
  expect engine.agenda().map(found => found.facts) == [older, newer]

  engine.retract(older[position], passes)
  expect engine.agenda().map(found => found.facts) == [newer]
  engine.retract(newer[(position + 1) % size], passes)
  expect engine.agenda_size() == 0
}

test "a rule that loops stops at the limit, and resumes" {
  var engine = Engine.new([rule("r", ["a p"], action: each(Action.count_up(:a), :renew))], passes)
  engine.add(a(0), passes)
  expect engine.run(0, passes, act) == :limit_reached and engine.firing_count() == 0
  expect engine.run(3, passes, act) == :limit_reached and engine.firing_count() == 3
  expect engine.run(2, passes, act) == :limit_reached and engine.firing_count() == 5
}

test "a run whose last firing is at the limit has finished" {
  var engine = Engine.new([rule("r", ["a p"])], passes)
  for item in [a(1), a(2)] { engine.add(item, passes) }
  expect engine.run(2, passes, act) == :finished
}

test "a conclusion outlives the fact that led to it" {
  var engine = Engine.new([rule("r", ["a p"], action: :count_up(:b))], passes)
  engine.add(a(1), passes)
  expect engine.run(9, passes, act) == :finished
  engine.retract(a(1), passes)
  expect engine.facts() == [b(2)] and engine.has(b(2)) and not engine.has(a(1))
}

test "an action that fails leaves its match waiting" {
  var engine = Engine.new([rule("r", ["a p"], action: :count_up(:b))], passes)
  for item in [a(1), a(2)] { engine.add(item, passes) }
  expect engine.run(9, passes, (action, found) => {
    if found.variables["p"] == :number(2) { fail Refused { found } }
    act(action, found)
  }) fails Refused { .. }

  expect engine.firing_count() == 1 and engine.agenda().map(found => found.facts) == [[a(2)]]
  expect engine.run(9, passes, act) == :finished and engine.facts() == [a(1), a(2), b(2), b(3)]
}

test "a firing records its rule, its facts and what had to be absent" {
  larger = [check(:rising, "p own")].list()
  var engine = Engine.new(
    [rule("r", ["a p"], absences: [no("c p own", larger)], action: :count_up(:b))],
    passes,
  )

  engine.add(a(1), passes)
  expect engine.run(9, passes, act) == :finished
  expect engine.firing(0) == Firing {
    number: 0,
    rule: "r",
    supports: [Support { fact: a(1), origin: :given }],
    variables: Map<Text, Value>.of_pairs([("p", :number(1))]),
    absences: [no("c 1 own", larger)],
    changes: [:add(b(2))],
  }
}

test "a firing records each total, and keeps its facts after they've gone" {
  larger = [check(:rising, "p own")].list()
  var engine = Engine.new(
    [
      rule("first", ["c"], action: :make([:add(b(1, 7))])),
      rule("r", ["a p"], action: :count_up(:a), totals: [sum("s", "b p own", larger)]),
    ],
    passes,
  )

  for item in [c(0), a(1), b(1, 9), b(1, 0), b(2, 5)] { engine.add(item, passes) }
  _ = engine.run(2, passes, act)
  for item in [b(1, 9), b(1, 7)] { engine.retract(item, passes) }
  steps = try engine.explain(a(18))
  expect steps.map(step => step.rule) == ["first", "r"]
  expect steps[1].variables == Map<Text, Value>.of_pairs([("p", :number(1)), ("s", :number(16))])
  expect steps[1].totals == [
    Tally {
      name: "s",
      value: 16,
      measure: :sum(:y),
      pattern: pattern("b 1 own"),
      checks: larger,
      supports: [
        Support { fact: b(1, 9), origin: :given },
        Support { fact: b(1, 7), origin: :concluded(0) },
      ],
    },
  ]
}

test "a conclusion is traced back through facts that have since been retracted" {
  var engine = Engine.new(
    [rule("first", ["a p"], action: :count_up(:b)), rule("second", ["b p"], action: :count_up(:c))],
    passes,
  )

  for item in [a(1), a(7)] { engine.add(item, passes) }
  expect engine.run(9, passes, act) == :finished
  expect engine.explain(a(1)) == some([])
  before = try engine.explain(c(3))
  expect before.map(step => (step.number, step.supports[0].fact)) == [(0, a(1)), (2, b(2))]

  for item in [a(1), b(2)] { engine.retract(item, passes) }
  expect engine.explain(b(2)) is none and engine.explain(c(3)) == before

  // The fact that returns is a given one, but the conclusion still rests on the earlier one.
  engine.add(b(2), passes)
  expect engine.origin(b(2)) == :given and engine.explain(c(3)) == before
}

test "a fact that's concluded twice keeps its first explanation, so none is circular" {
  var engine = Engine.new(
    [
      rule("forward", ["a 1"], action: :make([:add(b(1))])),
      rule("back", ["b 1"], action: :make([:add(a(1)), :add(b(1))])),
    ],
    passes,
  )

  engine.add(a(1), passes)
  expect engine.run(9, passes, act) == :finished and engine.firing_count() == 2
  expect engine.origin(a(1)) == :given and engine.origin(b(1)) == :concluded(0)
}
