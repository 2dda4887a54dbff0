// An insurer pays a batch of claims once none of it is pending. test/blockers.stet has large ones.
import ../rete { Absence, Check, Engine, Firing, Pattern, Support }
import ../test/insurer {
  assessor_field, batch_field, claimed, id_field, none_in_batch, paid, pay, pay_unless, pending,
  screen,
}
import ../test/rows { Kind, Row, RowEngine, RowRule, Test, act, passes, pattern }

fn waiting(engine: RowEngine) -> Text {
  engine.agenda().map(found => "{found.rule} {found.variables["id"]}").join(", ")
}

fn payments(engine: RowEngine) -> List<Row> { engine.facts().filter(paper => paper.kind == :paid) }

test "a batch's claims are paid when its last pending fact goes, unless they've gone too" {
  var engine = Engine.new([pay()], passes)
  for paper in [pending(1, 1), pending(2, 1), claimed(1, 1), claimed(2, 1), claimed(3, 2)] {
    engine.add(paper, passes)
  }

  expect engine.run(9, passes, act) == :finished and payments(engine) == [paid(3)]
  for paper in [pending(1, 1), claimed(2, 1)] { engine.retract(paper, passes) }
  expect waiting(engine) == ""
  engine.retract(pending(2, 1), passes)
  expect engine.run(9, passes, act) == :finished and payments(engine) == [paid(3), paid(1)]

  engine.add(pending(4, 1), passes)
  engine.retract(pending(4, 1), passes)
  expect waiting(engine) == "pay 1"
}

test "absences with and without checks can have the same blockers" {
  not_later = Check<Test> { test: :at_most, arguments: ["other", "id"] }
  turn =
    pay_unless("turn", [none_in_batch(:pending, [(id_field, :variable("other"))], [not_later])])
  var engine = Engine.new([pay(), turn], passes)
  for id in 1..=3 {
    for paper in [pending(id, 1), claimed(id, 1)] { engine.add(paper, passes) }
  }

  engine.retract(pending(2, 1), passes)
  expect waiting(engine) == ""
  engine.retract(pending(1, 1), passes)
  expect waiting(engine) == "turn 1, turn 2"
  engine.retract(pending(3, 1), passes)
  expect waiting(engine) == "pay 1, pay 2, pay 3, turn 1, turn 2, turn 3"
}

test "a fact that lacks a field doesn't block an absence that names it" {
  unassigned = pay_unless("unassigned", [none_in_batch(:pending, [(assessor_field, :anything)])])
  var engine = Engine.new([pay(), unassigned], passes)
  for paper in [pending(1, 1, 7), pending(2, 1), claimed(1, 1)] { engine.add(paper, passes) }
  expect waiting(engine) == ""
  engine.retract(pending(1, 1, 7), passes)
  expect waiting(engine) == "unassigned 1"
}

test "a fact whose fields differ doesn't block an absence that has one variable in both" {
  unbiased = pay_unless("unbiased", [
    none_in_batch(:pending, [(id_field, :variable("own")), (assessor_field, :variable("own"))]),
  ])
  var engine = Engine.new([pay(), unbiased], passes)
  for paper in [pending(7, 1, 7), pending(2, 1, 7), claimed(1, 1)] { engine.add(paper, passes) }
  expect waiting(engine) == ""
  engine.retract(pending(7, 1, 7), passes)
  expect waiting(engine) == "unbiased 1"
}

test "an explanation gives the absence, and leaves out the firing that retracted its blocker" {
  var engine = Engine.new([screen(), pay()], passes)
  for paper in [pending(1, 1), claimed(1, 1)] { engine.add(paper, passes) }
  expect engine.run(9, passes, act) == :finished
  steps = try engine.explain(paid(1))
  expect steps == [
    Firing {
      number: 1,
      rule: "pay",
      supports: [Support { fact: claimed(1, 1), origin: :given }],
      variables: Map<Text, Int>.of_pairs([("id", 1), ("batch", 1)]),
      absences: [
        Absence { pattern: Pattern { kind: :pending, fields: [(batch_field, :equals(1))] } },
      ],
      changes: [:add(paid(1))],
    },
  ]
}

test "the order of two absences changes no firing, and each record keeps that order" {
  stages = each([Kind.running, :pending], [Kind.pending, :running])
  finish = RowRule {
    name: "finish",
    priority: 20,
    patterns: [pattern(:running, ["id", "batch"])],
    action: :retract_first,
  }

  begin = RowRule {
    name: "begin",
    priority: 10,
    patterns: [pattern(:pending, ["id", "batch"])],
    action: :turn_into(:running),
  }

  pay_last = pay_unless("pay", stages.map(stage => none_in_batch(stage)))
  var engine = Engine.new([finish, begin, pay_last], passes)
  for paper in [pending(1, 1), claimed(1, 1), pending(2, 1), claimed(2, 1)] {
    engine.add(paper, passes)
  }

  expect engine.run(9, passes, act) == :finished
  firings = List.filled_by(engine.firing_count(), number => engine.firing(number))
  expect firings.map(firing => "{firing.rule} {firing.variables["id"]}").join(", ")
    == "begin 1, finish 1, begin 2, finish 2, pay 1, pay 2"
  for payment in firings[4..] {
    expect payment.absences.map(absence => absence.pattern.kind) == stages.list()
  }
}
