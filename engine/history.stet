// The record of every firing, numbered from 0, and of which firings led to which.
import ./rules { Change }

// How a fact came to be held: the user added it, or the firing with this number did.
pub type Origin = given | concluded(Size)

// A fact as it was when a firing relied on it, even if it has since been retracted.
pub data Support<F> { fact: F, origin: Origin }

// `rule` is a position in the engine's list.
pub data Record<F> { rule: Size, supports: List<Support<F>>, changes: List<Change<F>> }

pub type History<F: Owned> { pub readonly records: List<Record<F>> = [] }
  // No explanation is circular.
  claim every number, record in @records { record.only_cites_before(number) }

pub fn History.new() -> History<F> { History {} }

// Returns the firing's number.
pub fn History.add(edit self, take record: Record<F>) -> Size {
  require record.supports.all(support => match support.origin {
    :given => true
    :concluded(cause) => cause < @records.size
  })

  claim result == old @records.size and identical(@records, old @records + [old record])

  @records.push(record)
  @records.size - 1
}

// Returns a firing and all those that led to it, earliest first.
pub fn History.trace(self, last: Size) -> List<Size> {
  require last < @records.size

  claim result.is_sorted() and result.has(last) and every number in result { number <= last }

  // No step is repeated.
  claim has_no_repeats(result)

  // No step is missing.
  claim every number in result { @has_causes_in(number, result) }

  // Nothing unrelated is included.
  claim every number in result {
    number == last or any later in result { @cites(later, number) }
  }

  claim @is_trace(result, last)

  var found: List<Size> = [last], seen = Set<Size>(), done = 0
  while done < found.size {
    invariant done <= found.size and @is_part_of_trace(found, last)
    invariant every number in seen { found.has(number) }
    invariant were_seen_once(found, seen, last)
    invariant every at in 0..done { @has_causes_in(found[at], found) }

    current = found[done]
    supports = @records[current].supports
    for tried, support in supports {
      invariant were_seen_once(found, seen, last) and @is_part_of_trace(found, last)
      invariant every at in 0..tried {
        if supports[at].origin is :concluded(cause) { found.has(cause) }
      }

      if support.origin is :concluded(cause) and seen.add(cause) { found.push(cause) }
    }

    done += 1
  }

  found.sort()
  found
}

pub spec fn Record.facts(self) -> [F] { @supports.map(support => support.fact) }

spec fn Record.only_cites_before(self, number: Int) -> Bool {
  every support in @supports {
    if support.origin is :concluded(cause) { cause < number }
  }
}

// Sums up the claims of `trace`.
pub spec fn History.is_trace(self, numbers: [Size], last: Size) -> Bool {
  opaque
  numbers.is_sorted()
    and has_no_repeats(numbers)
    and numbers.has(last)
    and every number in numbers {
      number <= last
        and @has_causes_in(number, numbers)
        and (number == last or any later in numbers { @cites(later, number) })
    }
}

spec fn has_no_repeats(numbers: [Size]) -> Bool {
  every number: Size { numbers.count(other => other == number) <= 1 }
}

spec fn History.cites(self, later: Int, earlier: Int) -> Bool {
  @records.get(later) is some(record)
    and any support in record.supports { support.origin is :concluded(cause) and cause == earlier }
}

spec fn History.has_causes_in(self, number: Int, numbers: [Size]) -> Bool {
  @records.get(number) is some(record) and every support in record.supports {
    if support.origin is :concluded(cause) { numbers.has(cause) }
  }
}

spec fn History.is_part_of_trace(self, numbers: [Size], last: Int) -> Bool {
  numbers.size > 0 and numbers[0] == last and every number in numbers {
    number <= last and (number == last or any later in numbers { @cites(later, number) })
  }
}

spec fn were_seen_once(found: [Size], seen: Set<Size>, last: Size) -> Bool {
  every number: Size {
    found.count(other => other == number) <= if number == last or seen.has(number) { 1 } else { 0 }
  }
}
