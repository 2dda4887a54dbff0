// Forgets old firings, and spares those that still explain something.
//
// A firing is cited by each later one that it's a cause of, and by each held fact that comes from
// it. It can go once nothing cites it. To find such firings without searching all that it has
// spared, `forget_before` keeps books, and each call does this:
// 1. It adds the causes of each new firing to `citations`, which moves `citations_end` to the end.
// 2. It moves `horizon` up to its own number, and adds to `conclusions` the held facts that come
//    from the firings that it passes. So below the horizon, those two have all that cites a firing.
// 3. It looks at each firing that's due, and forgets it if nothing cites it. The firings that the
//    horizon has just passed are due, and so are those in `in_doubt` that are below its number.
//    Forgetting one takes back its citations, and a cause that loses its last is then due too.
//
// Between calls, a spared firing can only lose citations through a retraction. `note_retraction`
// takes that fact out of `conclusions`, and puts the firing in `in_doubt` if that was its last. So
// each firing on record below the horizon is cited or in doubt, which `accounts_for` says exactly.
part of history

// These stay empty until `forget_before` is called.
pub type Books<F: Key + Owned> {
  // The causes of each firing on record whose number is below `citations_end`.
  citations: Citations<Size> = Citations.new(),
  citations_end: Size = 0,
  // The highest number that has been forgotten before. Each firing on record below it was spared.
  pub readonly horizon: Size = 0,
  // The held facts that come from the spared firings.
  conclusions: Citations<F> = Citations.new(),
  // The spared firings that have lost their last held fact, and haven't been looked at since.
  in_doubt: Heap<Size> = Heap(),
}
  claim is_heap(@in_doubt.items(), is_earlier)

fn is_earlier(number: Size, other: Size) -> Bool { number < other }

// Forgets the firings before `end`, apart from those that a held fact comes from and those that led
// to a firing that stays. Returns how many it forgot. It doesn't look again at a firing that it has
// spared, until that loses its last held fact or the last firing that cited it.
pub fn History.forget_before<F: Fact + Owned>(edit self, end: Size, held: Facts<F>) -> Size {
  require end <= @records.count

  claim @has_only_forgotten(old self, end) and result == (old @records).size - @records.size
  claim if (old self).accounts_for(held) {
    @accounts_for(held) and every number in 0..end {
      not @records.has(number) or @explains_something(number, held)
    }
  }

  @count_citations(proof_only(held))
  var due = @list_due(end, held), forgotten = 0
  while due.pop() is some(number) {
    invariant end <= @books.horizon and @books.citations_end == @records.count
    invariant every each in due { each < end }
    invariant @has_only_forgotten(old self, end)
      and forgotten == (old @records).size - @records.size
    invariant every other in @books.in_doubt.items() { other >= end }
    invariant if (old self).accounts_for(held) { @accounts_for_all_but(due, held) }

    if @forget_if_uncited(number, edit due, proof_only(held)) { forgotten += 1 }
  }

  @tidy(proof_only(held))
  proof if (old self).accounts_for(held) { cited_firings_explain_something(self, held) }
  forgotten
}

fn History.count_citations<F: Fact + Owned>(edit self, held: ProofOnly<Facts<F>>) {
  claim @books.citations_end == @records.count
  claim identical(@records, old @records)
  claim identical(@books, Books {
    ..old @books,
    citations: @books.citations,
    citations_end: @books.citations_end,
  })

  claim if (old self).accounts_for(held) { @accounts_for(held) }

  for number in @books.citations_end..@records.count {
    invariant are_citations_in(@books.citations, @records, number)

    @books.citations.add_causes(number, @records.at(number).causes())
  }

  @books.citations_end = @records.count
  prove every number: Size {
    if (old @books.citations).is_cited(number) { @books.citations.is_cited(number) }
  }
}

fn Record.causes(self) -> Set<Size> {
  claim every number: Size { result.has(number) == @has_cause(number) }

  var causes = List<Size>()
  @list_causes(edit causes)
  Set.of(causes)
}

// Returns the firings before `end` that are in doubt, or that no call has looked at yet.
fn History.list_due<F: Fact + Owned>(edit self, end: Size, held: Facts<F>) -> List<Size> {
  require end <= @books.citations_end

  claim identical(@records, old @records)
    and @books.citations_end == old @books.citations_end
    and end <= @books.horizon
  claim every number in result { number < end }
  claim every number in @books.in_doubt.items() { number >= end }
  claim if (old self).accounts_for(held) { @accounts_for_all_but(result, held) }

  var due = pop_before(edit @books.in_doubt, end)
  spec doubted = due
  for number in @books.horizon..end {
    invariant every other: Size {
      due.has(other) == (doubted.has(other) or @books.horizon <= other < number)
    }

    due.push(number)
  }

  @count_conclusions(end, held)
  due
}

// Removes and returns the numbers below `end`, without visiting the others.
fn pop_before(edit numbers: Heap<Size>, end: Size) -> List<Size> {
  claim every number in result { number < end }
  claim every number in (old numbers).items() { result.has(number) or numbers.items().has(number) }
  claim if is_heap((old numbers).items(), is_earlier) {
    is_heap(numbers.items(), is_earlier) and every number in numbers.items() { number >= end }
  }

  var popped = List<Size>()
  while numbers.peek() is some(first) and first < end {
    popped.push(first)
    numbers.pop(is_earlier)
  }

  popped
}

// Moves the horizon up to `end`. That's the only time that a firing's changes are looked through.
fn History.count_conclusions<F: Fact + Owned>(edit self, end: Size, held: Facts<F>) {
  require end <= @books.citations_end

  spec was_ready = are_origins_in(old @records, held)
    and are_conclusions_in(old @books.conclusions, held, old @books.horizon)

  claim @books.horizon == max(old @books.horizon, end)
  claim identical(@records, old @records)
  claim identical(@books, Books {
    ..old @books,
    conclusions: @books.conclusions,
    horizon: @books.horizon,
  })

  claim if was_ready { are_conclusions_in(@books.conclusions, held, @books.horizon) }

  for number in @books.horizon..end {
    invariant if was_ready { are_conclusions_in(@books.conclusions, held, number) }

    @books.conclusions.add_citers(@records.at(number).held_facts(number, held), number)
  }

  @books.horizon = max(@books.horizon, end)
}

// Returns the held facts that come from this firing, which has this number.
fn Record.held_facts<F: Fact + Owned>(self, number: Size, held: Facts<F>) -> Set<F> {
  claim every fact: F {
    result.has(fact) == (@changes.has(:add(fact)) and held.find(fact)?.origin == :concluded(number))
  }

  var facts = Set<F>()
  for change in @changes {
    if change is :add(fact) and held.origin(fact) == :concluded(number) { facts.add(fact) }
  }

  facts
}

// Says whether it forgot this firing. It adds to `due` each that this was the last to cite.
fn History.forget_if_uncited<F: Fact + Owned>(
  edit self,
  number: Size,
  edit due: List<Size>,
  held: ProofOnly<Facts<F>>,
) -> Bool {
  require number < @books.horizon, @books.citations_end == @records.count

  claim identical(@books, Books { ..old @books, citations: @books.citations })
  claim @has_only_forgotten(old self, number + 1)
  claim @records.size == (old @records).size - Int(result)
  claim every each in due { (old due).has(each) or each < number }
  claim if (old self).accounts_for_all_but(old due + [number], held) {
    @accounts_for_all_but(due, held)
  }

  if not @records.has(number) or @is_cited(number) { return false }
  @books.citations.remove_causes(number, @records.remove(number).causes(), edit due)
  true
}

// Whether a later firing or a held fact relies on this firing, which is below the horizon.
fn History.is_cited(self, number: Size) -> Bool {
  @books.citations.is_cited(number) or @books.conclusions.is_cited(number)
}

fn History.tidy<F: Fact + Owned>(edit self, held: ProofOnly<Facts<F>>) {
  claim @records.count == (old @records).count and @records.size == (old @records).size
  claim every number: Int { identical(@records.get(number), (old @records).get(number)) }
  claim @books.horizon == old @books.horizon
    and @books.in_doubt.items() == (old @books.in_doubt).items()
  claim if (old self).accounts_for(held) { @accounts_for(held) }

  if @records.tidy() {
    @books.citations.shrink_to_fit()
    @books.conclusions.shrink_to_fit()
    @books.in_doubt.shrink_to_fit()
  }
}

// Call this before a fact is retracted. An engine that has never forgotten doesn't look it up.
pub fn History.note_retraction<F: Fact + Owned>(edit self, fact: F, held: Facts<F>) {
  claim identical(@records, old @records) and @books.horizon == old @books.horizon
  claim if (old self).accounts_for(held) {
    every after: Facts<F> {
      if after.has_retracted(held, fact) { @accounts_for(after) }
    }
  }

  if @books.horizon > 0
      and held.origin(fact) is some(:concluded(number))
      and number < @books.horizon {
    if @books.conclusions.remove(fact, number) { @books.in_doubt.push(number, is_earlier) }
  }
}

spec fn are_citations_in<F: Owned>(
  citations: Citations<Size>,
  records: Ledger<Record<F>>,
  end: Int,
) -> Bool {
  opaque
  citations.has_right_counts() and every later: Size, cause: Size {
    citations.has(later, cause)
      == (later < end and records.get(later) is some(record) and record.has_cause(cause))
  }
}

spec fn are_conclusions_in<F: Fact + Owned>(
  conclusions: Citations<F>,
  held: Facts<F>,
  end: Int,
) -> Bool {
  opaque
  conclusions.has_right_counts() and every fact: F, number: Size {
    conclusions.has(fact, number)
      == (number < end and held.find(fact)?.origin == :concluded(number))
  }
}

// Whether the only change is that some firings before `end` have gone, and none of them is a cause
// of one that's left.
pub spec fn History.has_only_forgotten(self, before: History<F>, end: Int) -> Bool {
  @records.count == before.records.count and every number: Size {
    identical(@records.get(number), before.records.get(number))
      or (number < end and not @records.has(number) and not @is_cause_of_any(number))
  }
}

// Whether a held fact comes from this firing, or it led straight to one that's on record.
pub spec fn History.explains_something<F: Fact + Owned>(
  self,
  number: Size,
  held: Facts<F>,
) -> Bool {
  @is_cause_of_any(number) or any fact: F { held.find(fact)?.origin == :concluded(number) }
}

spec fn History.is_cause_of_any(self, number: Size) -> Bool {
  any later: Size { @is_cause_of(number, later) }
}

// Whether the firing that concluded each held fact is on record.
spec fn are_origins_in<F: Fact + Owned>(records: Ledger<Record<F>>, held: Facts<F>) -> Bool {
  opaque
  every fact: F {
    if held.find(fact)?.origin is some(:concluded(number)) {
      records.get(number) is some(record) and record.changes.has(:add(fact))
    }
  }
}

// That, and each firing that was spared has its held facts counted, and is cited or else in doubt.
pub spec fn History.accounts_for<F: Fact + Owned>(self, held: Facts<F>) -> Bool {
  opaque
  @accounts_for_all_but([], held)
}

// The same, partway through forgetting, when a firing may be in `due` instead.
spec fn History.accounts_for_all_but<F: Fact + Owned>(self, due: [Size], held: Facts<F>) -> Bool {
  opaque
  are_origins_in(@records, held)
    and are_conclusions_in(@books.conclusions, held, @books.horizon)
    and every number in 0..@books.horizon {
      not @records.has(number)
        or @is_cited(number)
        or @books.in_doubt.items().has(number)
        or due.has(number)
    }
}

// A new fact has to be given, or come from a firing that no call has looked at yet.
pub proof fn adding_is_accounted_for<F: Fact + Owned>(
  history: History<F>,
  before: Facts<F>,
  after: Facts<F>,
  fact: F,
  origin: Origin,
) {
  require history.accounts_for(before), after.has_added(before, fact, origin)
  require if origin is :concluded(number) {
    number >= history.books.horizon
      and history.records.get(number) is some(record)
      and record.changes.has(:add(fact))
  }

  claim history.accounts_for(after)

  prove every other: F {
    after.find(other)?.origin == before.find(other)?.origin
      or (other == fact and before.find(other) is none and after.find(other)?.origin == origin)
  }
}

proof fn cited_firings_explain_something<F: Fact + Owned>(history: History<F>, held: Facts<F>) {
  require are_conclusions_in(history.books.conclusions, held, history.books.horizon)
  claim every number: Size {
    if history.is_cited(number) { history.explains_something(number, held) }
  }
}
