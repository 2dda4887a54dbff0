import ./tests/world { a, b, no, passes, rule }

test "an engine isn't made from an invalid rule" {
  expect Engine.new([rule("r", ["a p"], absences: [no("b q")])], passes) fails InvalidRule {
    rule: "r",
    problem: :lone_variable("q"),
  }
}

test "facts are a set" {
  var engine = Engine.new([rule("r", ["a p"])], passes)
  expect engine.add(a(1), passes) and not engine.add(a(1), passes)
  expect engine.has(a(1)) and engine.agenda_size() == 1
  expect engine.retract(a(1), passes) and not engine.retract(a(1), passes)
  expect not engine.has(a(1)) and engine.agenda_size() == 0
}

test "a match has its facts and its variables" {
  var engine = Engine.new([rule("r", ["a p q", "b q *"])], passes)
  for item in [b(2), b(2, 0), a(1, 2)] { engine.add(item, passes) }
  variables = Map<Text, Int>.of_pairs([("p", 1), ("q", 2)])
  expect engine.agenda() == [Match { rule: "r", facts: [a(1, 2), b(2, 0)], variables }]
}

test "a rule with only an absence matches from the start" {
  var engine = Engine.new([rule("r", [], absences: [no("a")])], passes)
  expect engine.agenda_size() == 1
  engine.add(a(1), passes)
  expect engine.agenda_size() == 0
}
