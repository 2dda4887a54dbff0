// The record of firings, numbered from 0, and of which firings led to which.
import ./citations { Citations }
import ./facts { Facts }
import ./ledger { Ledger }
import ./rules { Change, Fact }

// How a fact came to be held: the user added it, or the firing with this number did.
pub type Origin = given | concluded(Size)

// A fact as it was when a firing relied on it, even if it has since been retracted.
pub data Support<F> { fact: F, origin: Origin }

// A total's value at a firing, and the facts that went into it, oldest first.
pub data Counted<F> { value: Int, supports: List<Support<F>> }

// `rule` is a position in the engine's list.
pub data Record<F> {
  rule: Size,
  supports: List<Support<F>>,
  totals: List<Counted<F>> = [],
  changes: List<Change<F>>,
}

// All but `records` are for `forget_before`, and stay empty until it's called.
pub type History<F: Owned> {
  pub readonly records: Ledger<Record<F>> = Ledger.new(),
  // Those of the firings on record whose numbers are below `counted`.
  citations: Citations<Size> = Citations.new(),
  counted: Size = 0,
  // A firing below this is only on record because it was still needed.
  horizon: Size = 0,
  // Such firings, which have since lost a fact that they added, and may no longer be needed.
  in_doubt: Set<Size> = Set(),
}
  // No explanation is circular.
  claim every number: Size {
    if @records.get(number) is some(record) { record.only_cites_before(number) }
  }
  claim @horizon <= @counted <= @records.count
  claim are_citations_in(@citations, @records, @counted)

pub fn History.new() -> History<F> { History {} }

// Returns the firing's number.
pub fn History.add(edit self, take record: Record<F>) -> Size {
  require come_before(record.supports, @records.count)
  require record.totals.all(total => come_before(total.supports, @records.count))

  claim result == (old @records).count and @records.count == result + 1
  claim @records.extends(old @records) and identical(@records.get(result), some(old record))

  @records.add(record)
}

fn come_before<F>(supports: [Support<F>], number: Size) -> Bool {
  claim result == every support in supports {
    if support.origin is :concluded(cause) { cause < number }
  }

  supports.all(support => match support.origin {
    :given => true
    :concluded(cause) => cause < number
  })
}

// Lists the firings that added the facts which this one matched or counted. It reuses the caller's
// list, since a trace may ask this of millions of firings.
fn Record.list_causes(self, edit causes: List<Size>) {
  claim every number: Size { causes.has(number) == @cites(number) }

  causes.clear()
  add_causes(edit causes, @supports)
  for total in @totals { add_causes(edit causes, total.supports) }
}

fn add_causes<F>(edit causes: List<Size>, supports: [Support<F>]) {
  claim every number: Size {
    causes.has(number) == ((old causes).has(number) or cite(supports, number))
  }

  for support in supports {
    if support.origin is :concluded(cause) { causes.push(cause) }
  }
}

fn Record.causes(self) -> Set<Size> {
  claim every number: Size { result.has(number) == @cites(number) }

  var causes = List<Size>()
  @list_causes(edit causes)
  Set.of(causes)
}

// Forgets the firings before `end`, apart from those that a held fact comes from and those that led
// to a firing that stays. Returns how many it forgot. It doesn't look again at a firing that it has
// spared, until that loses a fact or the last firing that cited it.
pub fn History.forget_before<F: Fact + Owned>(edit self, end: Size, held: Facts<F>) -> Size {
  require end <= @records.count

  claim @has_only_forgotten(old self, end) and result == (old @records).size - @records.size
  claim if (old self).accounts_for(held) {
    @accounts_for(held)
      and every number in 0..end { not @records.has(number) or @needs(number, held) }
  }

  @count_citations()
  var candidates = @in_doubt.keys().filter(number => number < end)
  @in_doubt.retain(number => number >= end)
  @in_doubt.shrink_to_fit()
  for number in @horizon..end { candidates.push(number) }
  @horizon = max(@horizon, end)

  var forgotten = 0
  while candidates.pop() is some(number) {
    invariant @horizon <= @counted and @counted == @records.count
    invariant are_citations_in(@citations, @records, @counted)
    invariant every candidate in candidates { candidate < end }
    invariant @has_only_forgotten(old self, end)
      and forgotten == (old @records).size - @records.size
    invariant if (old self).accounts_for(held) {
      @has_origins_of(held) and every other in 0..@horizon {
        not @records.has(other)
          or @needs(other, held)
          or @in_doubt.has(other)
          or candidates.has(other)
      }
    }

    record = @records.get(number) else continue
    if @citations.is_cited(number) or record.has_held_fact(number, held) { continue }
    @citations.remove_all(number, @records.remove(number).causes(), edit candidates)
    forgotten += 1
  }

  if @records.tidy() { @citations.shrink_to_fit() }
  forgotten
}

fn History.count_citations(edit self) {
  claim @counted == @records.count
  claim identical(self, History { ..old self, citations: @citations, counted: @counted })

  for number in @counted..@records.count {
    invariant are_citations_in(@citations, @records, number)

    @citations.add_all(number, @records.at(number).causes())
  }

  @counted = @records.count
}

// Whether a fact that's held comes from this firing, which has this number.
fn Record.has_held_fact<F: Fact + Owned>(self, number: Size, held: Facts<F>) -> Bool {
  claim result == any fact: F {
    @changes.has(:add(fact)) and held.find(fact)?.origin == :concluded(number)
  }

  @changes.any(change => change is :add(fact) and held.origin(fact) == :concluded(number))
}

// Call this before a fact is retracted. An engine that has never forgotten doesn't look it up.
pub fn History.note_retraction<F: Fact + Owned>(edit self, fact: F, held: Facts<F>) {
  claim identical(@records, old @records)
  claim if (old self).accounts_for(held) {
    every after: Facts<F> {
      if after.has_retracted(held, fact) { @accounts_for(after) }
    }
  }

  if @horizon > 0 and held.origin(fact) is some(:concluded(number)) and number < @horizon {
    @in_doubt.add(number)
  }
}

// Returns a firing and all those that led to it, earliest first.
pub fn History.trace(self, last: Size) -> List<Size> {
  require @records.has(last)

  claim result.is_sorted() and result.has(last) and every number in result { number <= last }

  // No step is repeated.
  claim has_no_repeats(result)

  // No step is missing.
  claim every number in result { @has_causes_in(number, result) }

  // Nothing unrelated is included.
  claim every number in result {
    number == last or any later in result { @cites(later, number) }
  }

  claim @is_trace(result, last)

  var found: List<Size> = [last], seen = Set<Size>(), causes = List<Size>(), done = 0
  while done < found.size {
    invariant done <= found.size and @is_part_of_trace(found, last)
    invariant every number in seen { found.has(number) }
    invariant were_seen_once(found, seen, last)
    invariant every at in 0..done { @has_causes_in(found[at], found) }

    current = found[done]
    @records.at(current).list_causes(edit causes)
    for cause in causes {
      invariant were_seen_once(found, seen, last) and @is_part_of_trace(found, last)

      if seen.add(cause) { found.push(cause) }
    }

    done += 1
  }

  found.sort()
  found
}

pub fn Record.values(self) -> List<Int> { @totals.map(total => total.value) }

pub spec fn Record.facts(self) -> [F] { @supports.map(support => support.fact) }

// Whether a firing added one of the facts that this one matched or counted.
spec fn Record.cites(self, number: Int) -> Bool {
  opaque
  cite(@supports, number) or any total in @totals { cite(total.supports, number) }
}

spec fn cite<F>(supports: [Support<F>], number: Int) -> Bool {
  any support in supports { support.origin is :concluded(cause) and cause == number }
}

spec fn Record.only_cites_before(self, number: Int) -> Bool {
  every cause: Size {
    if @cites(cause) { cause < number }
  }
}

spec fn are_citations_in<F: Owned>(
  citations: Citations<Size>,
  records: Ledger<Record<F>>,
  end: Int,
) -> Bool {
  opaque
  citations.is_exact() and every later: Size, cause: Size {
    citations.has(later, cause)
      == (later < end and records.get(later) is some(record) and record.cites(cause))
  }
}

// Whether the only change is that some firings before `end` have gone, and none that's left cites
// one of them.
pub spec fn History.has_only_forgotten(self, before: History<F>, end: Int) -> Bool {
  @records.count == before.records.count and every number: Size {
    identical(@records.get(number), before.records.get(number))
      or (number < end and not @records.has(number) and not @is_cause(number))
  }
}

// Whether a held fact comes from this firing, or it led straight to one that's on record.
pub spec fn History.needs<F: Fact + Owned>(self, number: Size, held: Facts<F>) -> Bool {
  @is_cause(number) or any fact: F { held.find(fact)?.origin == :concluded(number) }
}

spec fn History.is_cause(self, number: Size) -> Bool {
  any later: Size { @cites(later, number) }
}

// Whether the firing that concluded each held fact is on record.
pub spec fn History.has_origins_of<F: Fact + Owned>(self, held: Facts<F>) -> Bool {
  every fact: F {
    if held.find(fact) is some(found) { @has_source_of(fact, found.origin) }
  }
}

pub spec fn History.has_source_of<F: Fact + Owned>(self, fact: F, origin: Origin) -> Bool {
  :concluded(number) = origin else return true
  @records.get(number) is some(record) and record.changes.has(:add(fact))
}

// That, and each firing that was spared is still needed, or else is due to be looked at again.
pub spec fn History.accounts_for<F: Fact + Owned>(self, held: Facts<F>) -> Bool {
  opaque
  @has_origins_of(held) and every number in 0..@horizon {
    not @records.has(number) or @needs(number, held) or @in_doubt.has(number)
  }
}

// Sums up the claims of `trace`.
pub spec fn History.is_trace(self, numbers: [Size], last: Size) -> Bool {
  opaque
  numbers.is_sorted()
    and has_no_repeats(numbers)
    and numbers.has(last)
    and every number in numbers {
      number <= last
        and @has_causes_in(number, numbers)
        and (number == last or any later in numbers { @cites(later, number) })
    }
}

spec fn has_no_repeats(numbers: [Size]) -> Bool {
  every number: Size { numbers.count(other => other == number) <= 1 }
}

spec fn History.cites(self, later: Int, earlier: Int) -> Bool {
  @records.get(later) is some(record) and record.cites(earlier)
}

spec fn History.has_causes_in(self, number: Int, numbers: [Size]) -> Bool {
  @records.get(number) is some(record) and every cause: Size {
    if record.cites(cause) { numbers.has(cause) }
  }
}

spec fn History.is_part_of_trace(self, numbers: [Size], last: Int) -> Bool {
  numbers.size > 0 and numbers[0] == last and every number in numbers {
    number <= last and (number == last or any later in numbers { @cites(later, number) })
  }
}

spec fn were_seen_once(found: [Size], seen: Set<Size>, last: Size) -> Bool {
  every number: Size {
    found.count(other => other == number) <= if number == last or seen.has(number) { 1 } else { 0 }
  }
}
