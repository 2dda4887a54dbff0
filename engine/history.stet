// The record of firings, numbered from 0. One firing is a cause of another if it added a fact that
// the other matched or counted.
//
// tracing.stet follows those causes back, and forgetting.stet removes the firings that explain
// nothing. Each builds on this file, and not on the other.
part tracing, forgetting

import ./citations { Citations }
import ./facts { Facts, Origin, Support }
import ./ledger { Ledger }
import ./rules { Change, Fact }

// A count's or a sum's value at a firing, and the facts that went into it, oldest first.
pub data RecordedTotal<F> { value: Int, supports: List<Support<F>> }

// `rule` is a position in the engine's list.
pub data Record<F> {
  rule: Size,
  supports: List<Support<F>>,
  totals: List<RecordedTotal<F>> = [],
  changes: List<Change<F>>,
}

pub type History<F: Key + Owned> {
  pub readonly records: Ledger<Record<F>> = Ledger.new(),
  // What forgetting.stet keeps from one call to the next.
  pub readonly books: Books<F> = Books {},
}
  // No explanation is circular.
  claim every number: Size {
    if @records.get(number) is some(record) { record.only_has_causes_before(number) }
  }
  // The books are in step with the records.
  claim @books.horizon <= @books.citations_end <= @records.count
  claim are_citations_in(@books.citations, @records, @books.citations_end)

pub fn History.new() -> History<F> { History {} }

// Returns the firing's number.
pub fn History.add(edit self, take record: Record<F>) -> Size {
  require come_before(record.supports, @records.count)
  require record.totals.all(total => come_before(total.supports, @records.count))

  claim result == (old @records).count and @records.count == result + 1
  claim @records.extends(old @records) and identical(@records.get(result), some(old record))

  @records.add(record)
}

fn come_before<F>(supports: [Support<F>], number: Size) -> Bool {
  claim result == every support in supports {
    if support.origin is :concluded(cause) { cause < number }
  }

  supports.all(support => match support.origin {
    :given => true
    :concluded(cause) => cause < number
  })
}

// Lists the firings that added the facts which this one matched or counted. It reuses the caller's
// list, since a trace may ask this of millions of firings.
fn Record.list_causes(self, edit causes: List<Size>) {
  claim every number: Size { causes.has(number) == @has_cause(number) }

  causes.clear()
  add_causes(edit causes, @supports)
  for total in @totals { add_causes(edit causes, total.supports) }
}

fn add_causes<F>(edit causes: List<Size>, supports: [Support<F>]) {
  claim every number: Size {
    causes.has(number) == ((old causes).has(number) or any_comes_from(supports, number))
  }

  for support in supports {
    if support.origin is :concluded(cause) { causes.push(cause) }
  }
}

pub fn Record.values(self) -> List<Int> { @totals.map(total => total.value) }

pub spec fn Record.facts(self) -> [F] { @supports.map(support => support.fact) }

// Whether a firing added one of the facts that this one matched or counted.
spec fn Record.has_cause(self, number: Int) -> Bool {
  opaque
  any_comes_from(@supports, number)
    or any total in @totals { any_comes_from(total.supports, number) }
}

spec fn any_comes_from<F>(supports: [Support<F>], number: Int) -> Bool {
  any support in supports { support.origin is :concluded(cause) and cause == number }
}

spec fn Record.only_has_causes_before(self, number: Int) -> Bool {
  every cause: Size {
    if @has_cause(cause) { cause < number }
  }
}

spec fn History.is_cause_of(self, earlier: Int, later: Int) -> Bool {
  @records.get(later) is some(record) and record.has_cause(earlier)
}
