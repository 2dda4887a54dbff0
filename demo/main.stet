// An insurer screens claims. It pays those that raise no flag, up to each policy's cover in all,
// and says why it held the others.
import rete { Absence, Change, Check, Engine, Fact, Firing, Match, Pattern, Rule, Total }

type Record =
  | filed(Claim)
  | policy(Policy)
  | inspected(Int)
  | flagged(Int, Reason)
  | held(Int)
  | paid(Payment)

data Claim { id: Int, policy: Int, dollars: Int, day: Int }
data Policy { id: Int, cover: Int }
data Payment { claim: Int, policy: Int, dollars: Int }
type Reason = no_policy | over_cover | soon_after_another

// The engine reads a Record through these. If your fields differ in type, return a variant.
type Kind = filed | policy | inspected | flagged | held | paid
type Field = id | policy | dollars | day

Record is Fact {
  fn kind(self) -> Kind {
    match self {
      :filed(_) => :filed
      :policy(_) => :policy
      :inspected(_) => :inspected
      :flagged(_, _) => :flagged
      :held(_) => :held
      :paid(_) => :paid
    }
  }

  fn field(self, name: Field) -> Int? {
    match (self, name) {
      (:filed(filed), :id) => filed.id
      (:filed(filed), :policy) => filed.policy
      (:filed(filed), :dollars) => filed.dollars
      (:filed(filed), :day) => filed.day
      (:policy(policy), :id) => policy.id
      (:policy(policy), :dollars) => policy.cover
      (:paid(payment), :id) => payment.claim
      (:paid(payment), :policy) => payment.policy
      (:paid(payment), :dollars) => payment.dollars
      (:inspected(id) | :flagged(id, _) | :held(id), :id) => id
      else => none
    }
  }

  // Totals need these.
  fn value_from_int(number: Int) -> Int? { number }
  fn value_to_int(value: Int) -> Int? { value }
}

// Rules name their tests and actions by these tags, and `passes` and `act` say what they mean.
type Test = over_cover | within_cover | different | within_days_after(Int)
type Action = flag(Reason) | hold | pay

fn passes(test: Test, values: [Int]) -> Bool {
  match (test, values) {
    (:over_cover, [spent, sum, cover]) => spent + sum > cover
    (:within_cover, [spent, sum, cover]) => spent + sum <= cover
    (:different, [left, right]) => left != right
    (:within_days_after(days), [later, earlier]) => earlier <= later <= earlier + days
    else => panic("each check has the arguments that its test takes")
  }
}

fn act(action: Action, found: Match<Record>) -> List<Change<Record>> {
  id = found.variables["claim"]
  match action {
    :flag(reason) => [:add(:flagged(id, reason))]
    :hold => [:add(:held(id))]
    :pay => [
      :add(:paid(Payment {
        claim: id,
        policy: found.variables["policy"],
        dollars: found.variables["sum"],
      })),
    ]
  }
}

// Makes a pattern in which each of these fields is a variable.
fn pattern(kind: Kind, variables: [(Field, Str)]) -> Pattern<Record> {
  Pattern { kind, fields: variables.map(((field, name)) => (field, :variable(name))) }
}

fn screening_rules() -> List<Rule<Record, Test, Action>> {
  filed = pattern(:filed, [(:id, "claim"), (:policy, "policy"), (:dollars, "sum"), (:day, "day")])
  policy = pattern(:policy, [(:id, "policy"), (:dollars, "cover")])
  flagged = pattern(:flagged, [(:id, "claim")])
  unpaid = Absence<Record, Test> { pattern: pattern(:paid, [(:id, "claim")]) }
  spent = Total<Record, Test> {
    name: "spent",
    measure: :sum(:dollars),
    pattern: pattern(:paid, [(:policy, "policy")]),
  }

  [
    Rule {
      name: "no such policy",
      priority: 10,
      patterns: [filed],
      absences: [Absence { pattern: pattern(:policy, [(:id, "policy")]) }],
      action: :flag(:no_policy),
    },
    Rule {
      name: "more than the cover",
      priority: 10,
      patterns: [filed, policy],
      checks: [Check { test: :over_cover, arguments: ["spent", "sum", "cover"] }],
      absences: [unpaid],
      totals: [spent],
      action: :flag(:over_cover),
    },
    Rule {
      name: "second claim in a month",
      priority: 10,
      patterns: [
        filed,
        pattern(:filed, [(:id, "other"), (:policy, "policy"), (:day, "other day")]),
      ],
      checks: [
        Check { test: :different, arguments: ["claim", "other"] },
        Check { test: :within_days_after(30), arguments: ["day", "other day"] },
      ],
      absences: [Absence { pattern: pattern(:inspected, [(:id, "claim")]) }],
      action: :flag(:soon_after_another),
    },
    Rule { name: "hold what's flagged", patterns: [flagged], action: :hold },
    // Conclusions are never taken back, so this has to wait until all the flags have been raised.
    Rule {
      name: "pay the rest",
      priority: -10,
      patterns: [filed, policy],
      checks: [Check { test: :within_cover, arguments: ["spent", "sum", "cover"] }],
      absences: [Absence { pattern: flagged }, unpaid],
      totals: [spent],
      action: :pay,
    },
  ]
}

fn print_step(step: Firing<Record, Test>) {
  Console.print("  by the rule \"{step.rule}\"")
  for support in step.supports { Console.print("    from {support.fact}") }
  for absence in step.absences {
    terms = absence.pattern.fields.map(((field, term)) => "{field} {term}")
    Console.print("    and no {absence.pattern.kind} whose {terms.join(" and ")}")
  }

  for total in step.totals {
    Console.print("    with {total.name} {total.value}")
    for support in total.supports { Console.print("      from {support.fact}") }
  }
}

fn main() -> u8 {
  var engine = Engine.new(screening_rules(), passes)
  engine.add(:policy(Policy { id: 70, cover: 5_000 }), passes)
  engine.add(:policy(Policy { id: 71, cover: 2_000 }), passes)
  engine.add(:filed(Claim { id: 1, policy: 70, dollars: 800, day: 10 }), passes)
  engine.add(:filed(Claim { id: 2, policy: 70, dollars: 950, day: 24 }), passes)
  engine.add(:filed(Claim { id: 3, policy: 71, dollars: 9_000, day: 31 }), passes)
  engine.add(:filed(Claim { id: 4, policy: 99, dollars: 120, day: 40 }), passes)
  engine.add(:filed(Claim { id: 5, policy: 70, dollars: 3_000, day: 100 }), passes)
  engine.add(:filed(Claim { id: 6, policy: 70, dollars: 3_000, day: 200 }), passes)
  if engine.run(1_000, passes, act) is :limit_reached {
    Log.line("the rules were still firing after 1,000 steps")
    return 1
  }

  for record in engine.facts() {
    if record is not (:held(_) | :paid(_)) { continue }
    Console.print("{record}")
    for step in engine.explain(record) else panic("the engine holds it") { print_step(step) }
  }

  0
}
