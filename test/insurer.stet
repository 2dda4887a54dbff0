// An insurer that pays a batch of claims once none of it is pending. tests/batches.tests gives it
// small batches, and blockers.stet large ones.
import ../rete { Absence, Check, Pattern, Rule, Term }
import ./rows { Field, Kind, Row, RowRule, Test, pattern }

pub const id_field = Field.first
pub const batch_field = Field.second
pub const assessor_field = Field.third

pub fn pending(id: Int, batch: Int = 1, assessor: Int? = none) -> Row {
  Row { kind: :pending, first: id, second: batch, third: assessor }
}

pub fn claimed(id: Int, batch: Int = 1) -> Row { Row { kind: :claim, first: id, second: batch } }

pub fn paid(id: Int) -> Row { Row { kind: :paid, first: id } }

pub fn screen() -> RowRule {
  Rule {
    name: "screen",
    priority: 10,
    patterns: [pattern(:pending, ["id", "batch"])],
    action: :retract_first,
  }
}

pub fn pay() -> RowRule { pay_unless("pay", [none_in_batch(:pending)]) }

pub fn pay_unless(name: Str, take absences: List<Absence<Row, Test>>) -> RowRule {
  Rule { name, patterns: [pattern(:claim, ["id", "batch"])], absences, action: :conclude(:paid) }
}

// Holds while the claim's batch has no fact of this kind that also fits these fields and checks.
pub fn none_in_batch(
  kind: Kind,
  fields: List<(Field, Term<Int>)> = [],
  checks: List<Check<Test>> = [],
) -> Absence<Row, Test> {
  Absence {
    pattern: Pattern { kind, fields: fields + [(batch_field, :variable("batch"))] },
    checks,
  }
}
