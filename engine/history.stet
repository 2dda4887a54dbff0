// The record of firings, numbered from 0, and of which firings led to which.
import ./citations { Citations }
import ./facts { Facts, Origin, Support }
import ./ledger { Ledger }
import ./rules { Change, Fact }

// A total's value at a firing, and the facts that went into it, oldest first.
pub data Counted<F> { value: Int, supports: List<Support<F>> }

// `rule` is a position in the engine's list.
pub data Record<F> {
  rule: Size,
  supports: List<Support<F>>,
  totals: List<Counted<F>> = [],
  changes: List<Change<F>>,
}

// All but `records` are for `forget_before`, and stay empty until it's called.
pub type History<F: Key + Owned> {
  pub readonly records: Ledger<Record<F>> = Ledger.new(),
  // Those of the firings on record whose numbers are below `citations_end`.
  citations: Citations<Size> = Citations.new(),
  citations_end: Size = 0,
  // A firing below this is only on record because it was still needed.
  pub readonly horizon: Size = 0,
  // The held facts that come from each of those.
  conclusions: Citations<F> = Citations.new(),
  // Such firings, which have since lost the last of those facts, and may no longer be needed.
  in_doubt: Heap<Size> = Heap(),
}
  // No explanation is circular.
  claim every number: Size {
    if @records.get(number) is some(record) { record.only_has_causes_before(number) }
  }
  claim @horizon <= @citations_end <= @records.count
  claim are_citations_in(@citations, @records, @citations_end)
  claim is_heap(@in_doubt.items(), is_earlier)

fn is_earlier(number: Size, other: Size) -> Bool { number < other }

pub fn History.new() -> History<F> { History {} }

// Returns the firing's number.
pub fn History.add(edit self, take record: Record<F>) -> Size {
  require come_before(record.supports, @records.count)
  require record.totals.all(total => come_before(total.supports, @records.count))

  claim result == (old @records).count and @records.count == result + 1
  claim @records.extends(old @records) and identical(@records.get(result), some(old record))

  @records.add(record)
}

fn come_before<F>(supports: [Support<F>], number: Size) -> Bool {
  claim result == every support in supports {
    if support.origin is :concluded(cause) { cause < number }
  }

  supports.all(support => match support.origin {
    :given => true
    :concluded(cause) => cause < number
  })
}

// Lists the firings that added the facts which this one matched or counted. It reuses the caller's
// list, since a trace may ask this of millions of firings.
fn Record.list_causes(self, edit causes: List<Size>) {
  claim every number: Size { causes.has(number) == @has_cause(number) }

  causes.clear()
  add_causes(edit causes, @supports)
  for total in @totals { add_causes(edit causes, total.supports) }
}

fn add_causes<F>(edit causes: List<Size>, supports: [Support<F>]) {
  claim every number: Size {
    causes.has(number) == ((old causes).has(number) or any_comes_from(supports, number))
  }

  for support in supports {
    if support.origin is :concluded(cause) { causes.push(cause) }
  }
}

fn Record.causes(self) -> Set<Size> {
  claim every number: Size { result.has(number) == @has_cause(number) }

  var causes = List<Size>()
  @list_causes(edit causes)
  Set.of(causes)
}

// Forgets the firings before `end`, apart from those that a held fact comes from and those that led
// to a firing that stays. Returns how many it forgot. It doesn't look again at a firing that it has
// spared, until that loses its last held fact or the last firing that cited it.
pub fn History.forget_before<F: Fact + Owned>(edit self, end: Size, held: Facts<F>) -> Size {
  require end <= @records.count

  claim @has_only_forgotten(old self, end) and result == (old @records).size - @records.size
  claim if (old self).accounts_for(held) {
    @accounts_for(held) and every number in 0..end {
      not @records.has(number) or @explains_something(number, held)
    }
  }

  @count_citations(proof_only(held))
  var due = @list_due(end, held), forgotten = 0
  while due.pop() is some(number) {
    invariant end <= @horizon and @citations_end == @records.count
    invariant every each in due { each < end }
    invariant @has_only_forgotten(old self, end)
      and forgotten == (old @records).size - @records.size
    invariant every other in @in_doubt.items() { other >= end }
    invariant if (old self).accounts_for(held) { @accounts_for_all_but(due, held) }

    if @forget_if_uncited(number, edit due, proof_only(held)) { forgotten += 1 }
  }

  @tidy(proof_only(held))
  proof if (old self).accounts_for(held) { cited_firings_explain_something(self, held) }
  forgotten
}

// Returns the firings before `end` that are in doubt, or that no call has looked at yet.
fn History.list_due<F: Fact + Owned>(edit self, end: Size, held: Facts<F>) -> List<Size> {
  require end <= @citations_end

  claim identical(@records, old @records)
    and @citations_end == old @citations_end
    and end <= @horizon
  claim every number in result { number < end }
  claim every number in @in_doubt.items() { number >= end }
  claim if (old self).accounts_for(held) { @accounts_for_all_but(result, held) }

  var due = pop_before(edit @in_doubt, end)
  spec doubted = due
  for number in @horizon..end {
    invariant every other: Size {
      due.has(other) == (doubted.has(other) or @horizon <= other < number)
    }

    due.push(number)
  }

  @count_conclusions(end, held)
  due
}

// Says whether it forgot this firing. It adds to `due` each that this was the last to cite.
fn History.forget_if_uncited<F: Fact + Owned>(
  edit self,
  number: Size,
  edit due: List<Size>,
  held: ProofOnly<Facts<F>>,
) -> Bool {
  require number < @horizon, @citations_end == @records.count

  claim identical(self, History { ..old self, records: @records, citations: @citations })
  claim @has_only_forgotten(old self, number + 1)
  claim @records.size == (old @records).size - Int(result)
  claim every each in due { (old due).has(each) or each < number }
  claim if (old self).accounts_for_all_but(old due + [number], held) {
    @accounts_for_all_but(due, held)
  }

  if not @records.has(number) or @is_cited(number) { return false }
  @citations.remove_causes(number, @records.remove(number).causes(), edit due)
  true
}

fn History.tidy<F: Fact + Owned>(edit self, held: ProofOnly<Facts<F>>) {
  claim @records.count == (old @records).count and @records.size == (old @records).size
  claim every number: Int { identical(@records.get(number), (old @records).get(number)) }
  claim @horizon == old @horizon and @in_doubt.items() == (old @in_doubt).items()
  claim if (old self).accounts_for(held) { @accounts_for(held) }

  if @records.tidy() {
    @citations.shrink_to_fit()
    @conclusions.shrink_to_fit()
    @in_doubt.shrink_to_fit()
  }
}

// Whether a later firing or a held fact relies on this firing, which is below the horizon.
fn History.is_cited(self, number: Size) -> Bool {
  @citations.is_cited(number) or @conclusions.is_cited(number)
}

// Removes and returns the numbers below `end`, without visiting the others.
fn pop_before(edit numbers: Heap<Size>, end: Size) -> List<Size> {
  claim every number in result { number < end }
  claim every number in (old numbers).items() { result.has(number) or numbers.items().has(number) }
  claim if is_heap((old numbers).items(), is_earlier) {
    is_heap(numbers.items(), is_earlier) and every number in numbers.items() { number >= end }
  }

  var popped = List<Size>()
  while numbers.peek() is some(first) and first < end {
    popped.push(first)
    numbers.pop(is_earlier)
  }

  popped
}

fn History.count_citations<F: Fact + Owned>(edit self, held: ProofOnly<Facts<F>>) {
  claim @citations_end == @records.count
  claim identical(self, History {
    ..old self,
    citations: @citations,
    citations_end: @citations_end,
  })

  claim if (old self).accounts_for(held) { @accounts_for(held) }

  for number in @citations_end..@records.count {
    invariant are_citations_in(@citations, @records, number)

    @citations.add_causes(number, @records.at(number).causes())
  }

  @citations_end = @records.count
  prove every number: Size {
    if (old @citations).is_cited(number) { @citations.is_cited(number) }
  }
}

// Moves the horizon up to `end`. That's the only time that a firing's changes are looked through.
fn History.count_conclusions<F: Fact + Owned>(edit self, end: Size, held: Facts<F>) {
  require end <= @citations_end

  spec was_ready =
    are_origins_in(old @records, held) and are_conclusions_in(old @conclusions, held, old @horizon)

  claim @horizon == max(old @horizon, end)
  claim identical(self, History { ..old self, conclusions: @conclusions, horizon: @horizon })
  claim if was_ready { are_conclusions_in(@conclusions, held, @horizon) }

  for number in @horizon..end {
    invariant if was_ready { are_conclusions_in(@conclusions, held, number) }

    @conclusions.add_citers(@records.at(number).held_facts(number, held), number)
  }

  @horizon = max(@horizon, end)
}

// Returns the held facts that come from this firing, which has this number.
fn Record.held_facts<F: Fact + Owned>(self, number: Size, held: Facts<F>) -> Set<F> {
  claim every fact: F {
    result.has(fact) == (@changes.has(:add(fact)) and held.find(fact)?.origin == :concluded(number))
  }

  var facts = Set<F>()
  for change in @changes {
    if change is :add(fact) and held.origin(fact) == :concluded(number) { facts.add(fact) }
  }

  facts
}

// Call this before a fact is retracted. An engine that has never forgotten doesn't look it up.
pub fn History.note_retraction<F: Fact + Owned>(edit self, fact: F, held: Facts<F>) {
  claim identical(@records, old @records) and @horizon == old @horizon
  claim if (old self).accounts_for(held) {
    every after: Facts<F> {
      if after.has_retracted(held, fact) { @accounts_for(after) }
    }
  }

  if @horizon > 0 and held.origin(fact) is some(:concluded(number)) and number < @horizon {
    if @conclusions.remove(fact, number) { @in_doubt.push(number, is_earlier) }
  }
}

// Returns a firing and all those that led to it, earliest first.
pub fn History.trace(self, last: Size) -> List<Size> {
  require @records.has(last)

  claim result.is_sorted() and result.has(last) and every number in result { number <= last }

  // No step is repeated.
  claim has_no_repeats(result)

  // No step is missing.
  claim every number in result { @has_causes_in(number, result) }

  // Nothing unrelated is included.
  claim every number in result {
    number == last or any later in result { @is_cause_of(number, later) }
  }

  claim @is_trace(result, last)

  var found: List<Size> = [last], seen = Set<Size>(), causes = List<Size>(), done = 0
  while done < found.size {
    invariant done <= found.size and @is_part_of_trace(found, last)
    invariant every number in seen { found.has(number) }
    invariant were_seen_once(found, seen, last)
    invariant every at in 0..done { @has_causes_in(found[at], found) }

    current = found[done]
    @records.at(current).list_causes(edit causes)
    for cause in causes {
      invariant were_seen_once(found, seen, last) and @is_part_of_trace(found, last)

      if seen.add(cause) { found.push(cause) }
    }

    done += 1
  }

  found.sort()
  found
}

pub fn Record.values(self) -> List<Int> { @totals.map(total => total.value) }

pub spec fn Record.facts(self) -> [F] { @supports.map(support => support.fact) }

// Whether a firing added one of the facts that this one matched or counted.
spec fn Record.has_cause(self, number: Int) -> Bool {
  opaque
  any_comes_from(@supports, number)
    or any total in @totals { any_comes_from(total.supports, number) }
}

spec fn any_comes_from<F>(supports: [Support<F>], number: Int) -> Bool {
  any support in supports { support.origin is :concluded(cause) and cause == number }
}

spec fn Record.only_has_causes_before(self, number: Int) -> Bool {
  every cause: Size {
    if @has_cause(cause) { cause < number }
  }
}

spec fn are_citations_in<F: Owned>(
  citations: Citations<Size>,
  records: Ledger<Record<F>>,
  end: Int,
) -> Bool {
  opaque
  citations.has_right_counts() and every later: Size, cause: Size {
    citations.has(later, cause)
      == (later < end and records.get(later) is some(record) and record.has_cause(cause))
  }
}

spec fn are_conclusions_in<F: Fact + Owned>(
  conclusions: Citations<F>,
  held: Facts<F>,
  end: Int,
) -> Bool {
  opaque
  conclusions.has_right_counts() and every fact: F, number: Size {
    conclusions.has(fact, number)
      == (number < end and held.find(fact)?.origin == :concluded(number))
  }
}

// Whether the only change is that some firings before `end` have gone, and none of them is a cause
// of one that's left.
pub spec fn History.has_only_forgotten(self, before: History<F>, end: Int) -> Bool {
  @records.count == before.records.count and every number: Size {
    identical(@records.get(number), before.records.get(number))
      or (number < end and not @records.has(number) and not @is_cause_of_any(number))
  }
}

// Whether a held fact comes from this firing, or it led straight to one that's on record.
pub spec fn History.explains_something<F: Fact + Owned>(
  self,
  number: Size,
  held: Facts<F>,
) -> Bool {
  @is_cause_of_any(number) or any fact: F { held.find(fact)?.origin == :concluded(number) }
}

spec fn History.is_cause_of_any(self, number: Size) -> Bool {
  any later: Size { @is_cause_of(number, later) }
}

// Whether the firing that concluded each held fact is on record.
spec fn are_origins_in<F: Fact + Owned>(records: Ledger<Record<F>>, held: Facts<F>) -> Bool {
  opaque
  every fact: F {
    if held.find(fact)?.origin is some(:concluded(number)) {
      records.get(number) is some(record) and record.changes.has(:add(fact))
    }
  }
}

// That, and each firing that was spared has its held facts counted, and is still needed or else is
// due to be looked at again.
pub spec fn History.accounts_for<F: Fact + Owned>(self, held: Facts<F>) -> Bool {
  opaque
  @accounts_for_all_but([], held)
}

// The same, partway through forgetting, when the firings in `due` are also due to be looked at.
spec fn History.accounts_for_all_but<F: Fact + Owned>(self, due: [Size], held: Facts<F>) -> Bool {
  opaque
  are_origins_in(@records, held)
    and are_conclusions_in(@conclusions, held, @horizon)
    and every number in 0..@horizon {
      not @records.has(number)
        or @is_cited(number)
        or @in_doubt.items().has(number)
        or due.has(number)
    }
}

// A new fact has to be given, or come from a firing that no call has looked at yet.
pub proof fn adding_is_accounted_for<F: Fact + Owned>(
  history: History<F>,
  before: Facts<F>,
  after: Facts<F>,
  fact: F,
  origin: Origin,
) {
  require history.accounts_for(before), after.has_added(before, fact, origin)
  require if origin is :concluded(number) {
    number >= history.horizon
      and history.records.get(number) is some(record)
      and record.changes.has(:add(fact))
  }

  claim history.accounts_for(after)

  prove every other: F {
    after.find(other)?.origin == before.find(other)?.origin
      or (other == fact and before.find(other) is none and after.find(other)?.origin == origin)
  }
}

proof fn cited_firings_explain_something<F: Fact + Owned>(history: History<F>, held: Facts<F>) {
  require are_conclusions_in(history.conclusions, held, history.horizon)
  claim every number: Size {
    if history.is_cited(number) { history.explains_something(number, held) }
  }
}

// Sums up the claims of `trace`.
pub spec fn History.is_trace(self, numbers: [Size], last: Size) -> Bool {
  opaque
  numbers.is_sorted()
    and has_no_repeats(numbers)
    and numbers.has(last)
    and every number in numbers {
      number <= last
        and @has_causes_in(number, numbers)
        and (number == last or any later in numbers { @is_cause_of(number, later) })
    }
}

spec fn has_no_repeats(numbers: [Size]) -> Bool {
  every number: Size { numbers.count(other => other == number) <= 1 }
}

spec fn History.is_cause_of(self, earlier: Int, later: Int) -> Bool {
  @records.get(later) is some(record) and record.has_cause(earlier)
}

spec fn History.has_causes_in(self, number: Int, numbers: [Size]) -> Bool {
  @records.get(number) is some(record) and every cause: Size {
    if record.has_cause(cause) { numbers.has(cause) }
  }
}

spec fn History.is_part_of_trace(self, numbers: [Size], last: Int) -> Bool {
  numbers.size > 0 and numbers[0] == last and every number in numbers {
    number <= last and (number == last or any later in numbers { @is_cause_of(number, later) })
  }
}

spec fn were_seen_once(found: [Size], seen: Set<Size>, last: Size) -> Bool {
  every number: Size {
    found.count(other => other == number) <= if number == last or seen.has(number) { 1 } else { 0 }
  }
}
