// An insurer pays a batch of claims once none of it is pending. test/blockers.stet has large ones.
import ../rete { Absence, Change, Check, Engine, Fact, Firing, Match, Pattern, Rule, Support, Term }

type Kind = pending | claim | paid
type Field = id | batch | assessor
data Paper { kind: Kind, id: Int, batch: Int? = none, assessor: Int? = none }

Paper is Fact {
  fn kind(self) -> Kind { @kind }

  fn field(self, name: Field) -> Int? {
    match name {
      :id => @id
      :batch => @batch
      :assessor => @assessor
    }
  }
}

fn pending(id: Int, batch: Int, assessor: Int? = none) -> Paper {
  Paper { kind: :pending, id, batch, assessor }
}

fn claimed(id: Int, batch: Int) -> Paper { Paper { kind: :claim, id, batch } }
fn paid(id: Int) -> Paper { Paper { kind: :paid, id } }

type Test = at_most
type Action = screen | pay
type Insurer = Engine<Paper, Test, Action>
type PaperRule = Rule<Paper, Test, Action>

fn passes(_test: Test, values: [Int]) -> Bool { values[0] <= values[1] }

fn act(action: Action, found: Match<Paper>) -> List<Change<Paper>> {
  match action {
    :screen => [:retract(found.facts[0])]
    :pay => [:add(paid(found.variables["id"]))]
  }
}

fn in_batch(kind: Kind, fields: List<(Field, Term<Int>)> = []) -> Pattern<Paper> {
  Pattern { kind, fields: fields + [(:batch, :variable("batch"))] }
}

fn screen() -> PaperRule {
  Rule {
    name: "screen",
    priority: 10,
    patterns: [in_batch(:pending, [(:id, :variable("id"))])],
    action: :screen,
  }
}

fn pay_unless(name: Str, pattern: Pattern<Paper>, checks: List<Check<Test>> = []) -> PaperRule {
  Rule {
    name,
    patterns: [in_batch(:claim, [(:id, :variable("id"))])],
    absences: [Absence { pattern, checks }],
    action: :pay,
  }
}

fn pay() -> PaperRule { pay_unless("pay", in_batch(:pending)) }

fn waiting(engine: Insurer) -> Text {
  engine.agenda().map(found => "{found.rule} {found.facts[0].id}").join(", ")
}

fn payments(engine: Insurer) -> List<Paper> { engine.facts().filter(paper => paper.kind == :paid) }

test "a batch's claims are paid when its last pending fact goes, unless they've gone too" {
  var engine = Engine.new([pay()], passes)
  for paper in [pending(1, 1), pending(2, 1), claimed(1, 1), claimed(2, 1), claimed(3, 2)] {
    engine.add(paper, passes)
  }

  expect engine.run(9, passes, act) == :finished and payments(engine) == [paid(3)]
  for paper in [pending(1, 1), claimed(2, 1)] { engine.retract(paper, passes) }
  expect waiting(engine) == ""
  engine.retract(pending(2, 1), passes)
  expect engine.run(9, passes, act) == :finished and payments(engine) == [paid(3), paid(1)]

  engine.add(pending(4, 1), passes)
  engine.retract(pending(4, 1), passes)
  expect waiting(engine) == "pay 1"
}

test "absences with and without checks can have the same blockers" {
  turn = pay_unless("turn", in_batch(:pending, [(:id, :variable("other"))]), [
    Check { test: :at_most, arguments: ["other", "id"] },
  ])
  var engine = Engine.new([pay(), turn], passes)
  for id in 1..=3 {
    for paper in [pending(id, 1), claimed(id, 1)] { engine.add(paper, passes) }
  }

  engine.retract(pending(2, 1), passes)
  expect waiting(engine) == ""
  engine.retract(pending(1, 1), passes)
  expect waiting(engine) == "turn 1, turn 2"
  engine.retract(pending(3, 1), passes)
  expect waiting(engine) == "pay 1, pay 2, pay 3, turn 1, turn 2, turn 3"
}

test "a fact that lacks a field doesn't block an absence that names it" {
  unassigned = pay_unless("unassigned", in_batch(:pending, [(:assessor, :anything)]))
  var engine = Engine.new([pay(), unassigned], passes)
  for paper in [pending(1, 1, 7), pending(2, 1), claimed(1, 1)] { engine.add(paper, passes) }
  expect waiting(engine) == ""
  engine.retract(pending(1, 1, 7), passes)
  expect waiting(engine) == "unassigned 1"
}

test "a fact whose fields differ doesn't block an absence that has one variable in both" {
  unbiased = pay_unless("unbiased", in_batch(:pending, [
    (:id, :variable("own")),
    (:assessor, :variable("own")),
  ]))
  var engine = Engine.new([pay(), unbiased], passes)
  for paper in [pending(7, 1, 7), pending(2, 1, 7), claimed(1, 1)] { engine.add(paper, passes) }
  expect waiting(engine) == ""
  engine.retract(pending(7, 1, 7), passes)
  expect waiting(engine) == "unbiased 1"
}

test "an explanation gives the absence, and leaves out the firing that retracted its blocker" {
  var engine = Engine.new([screen(), pay()], passes)
  for paper in [pending(1, 1), claimed(1, 1)] { engine.add(paper, passes) }
  expect engine.run(9, passes, act) == :finished
  steps = try engine.explain(paid(1))
  expect steps == [
    Firing {
      number: 1,
      rule: "pay",
      supports: [Support { fact: claimed(1, 1), origin: :given }],
      variables: Map<Text, Int>.of_pairs([("id", 1), ("batch", 1)]),
      absences: [Absence { pattern: Pattern { kind: :pending, fields: [(:batch, :equals(1))] } }],
      changes: [:add(paid(1))],
    },
  ]
}
