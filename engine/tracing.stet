// Finds all of the firings that led to one, by following each one's causes back.
part of history

// Returns a firing and all those that led to it, earliest first.
pub fn History.trace(self, last: Size) -> List<Size> {
  require @records.has(last)

  claim @is_trace(result, last)

  var found: List<Size> = [last], seen = Set<Size>(), causes = List<Size>(), done = 0
  while done < found.size {
    invariant done <= found.size and @is_part_of_trace(found, last)
    invariant every number in seen { found.has(number) }
    invariant were_seen_once(found, seen, last)
    invariant every at in 0..done { @has_causes_in(found[at], found) }

    current = found[done]
    @records.at(current).list_causes(edit causes)
    for cause in causes {
      invariant were_seen_once(found, seen, last) and @is_part_of_trace(found, last)

      if seen.add(cause) { found.push(cause) }
    }

    done += 1
  }

  found.sort()
  found
}

// Whether these are `last` and the firings that led to it, earliest first. No step is repeated or
// missing, and nothing unrelated is included.
pub spec fn History.is_trace(self, numbers: [Size], last: Size) -> Bool {
  opaque
  numbers.is_sorted()
    and has_no_repeats(numbers)
    and numbers.has(last)
    and every number in numbers {
      number <= last
        and @has_causes_in(number, numbers)
        and (number == last or any later in numbers { @is_cause_of(number, later) })
    }
}

spec fn has_no_repeats(numbers: [Size]) -> Bool {
  every number: Size { numbers.count(other => other == number) <= 1 }
}

spec fn History.has_causes_in(self, number: Int, numbers: [Size]) -> Bool {
  @records.get(number) is some(record) and every cause: Size {
    if record.has_cause(cause) { numbers.has(cause) }
  }
}

spec fn History.is_part_of_trace(self, numbers: [Size], last: Int) -> Bool {
  numbers.size > 0 and numbers[0] == last and every number in numbers {
    number <= last and (number == last or any later in numbers { @is_cause_of(number, later) })
  }
}

spec fn were_seen_once(found: [Size], seen: Set<Size>, last: Size) -> Bool {
  every number: Size {
    found.count(other => other == number) <= if number == last or seen.has(number) { 1 } else { 0 }
  }
}
