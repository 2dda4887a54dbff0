// Values that are numbered from 0 as they're added. Any may be removed, and no number is reused.

// A value starts in `recent`, where removing it leaves a hole. `tidy` moves it to `older`.
pub type Ledger<T: Owned> {
  // Counts the values ever added, which gives the next one's number.
  pub readonly count: Size = 0,
  // Counts those that are left.
  pub readonly size: Size = 0,
  older: Map<Size, T> = Map(),
  recent: List<T?> = [],
  removed_since_tidy: Size = 0,
}
  claim @recent.size <= @count and every number, _ in @older { number < @count - @recent.size }

pub fn Ledger.new() -> Ledger<T> {
  claim result.count == 0

  Ledger {}
}

// The number of the first slot in `recent`.
fn Ledger.start(self) -> Int { @count - @recent.size }

pub fn Ledger.get(self, number: Int) -> read T? {
  if number < 0 or number >= @count { return none }
  if number < @start() { return @older.get(number) }
  if @recent[number - @start()] is some(value) { value } else { none }
}

pub fn Ledger.has(self, number: Int) -> Bool { @get(number) is not none }

pub fn Ledger.at(self, number: Size) -> read T { @get(number) else panic("the number is in use") }

// Returns the value's number.
pub fn Ledger.add(edit self, take value: T) -> Size {
  claim result == (old self).count and @count == result + 1 and @extends(old self)
  claim identical(@get(result), some(old value))

  @recent.push(some(value))
  @count += 1
  @size += 1
  @count - 1
}

pub fn Ledger.remove(edit self, number: Size) -> T {
  claim identical((old self).get(number), some(result)) and not @has(number)
  claim @count == (old self).count and @size == (old self).size - 1
  claim every other: Int {
    other == number or identical(@get(other), (old self).get(other))
  }

  slot = number - @start()
  value = if slot < 0 { @older.swap_remove(number) } else { @recent[slot].take() }
  @size -= 1
  @removed_since_tidy += 1
  value else panic("the number is in use")
}

// Gives back the room that removed values took, and says whether it did. That visits every value,
// so it waits until those removals outnumber them.
pub fn Ledger.tidy(edit self) -> ignorable Bool {
  claim @count == (old self).count and @size == (old self).size
  claim every number: Int { identical(@get(number), (old self).get(number)) }

  if @removed_since_tidy <= @size { return false }
  start = @start()
  slots = @recent.take()
  for at, slot in take slots {
    invariant every number: Size {
      identical(@older.get(number), if number < start + at { (old self).get(number) } else { none })
    }

    if take slot is some(value) { @older[start + at] = value }
  }

  @older.shrink_to_fit()
  @removed_since_tidy = 0
  true
}

pub spec fn Ledger.last(self) -> T? { @get(@count - 1) }

// Whether values have been added since `before`, and nothing else has happened.
pub spec fn Ledger.extends(self, before: Ledger<T>) -> Bool {
  opaque
  before.count <= @count and every number in 0..@count {
    if number < before.count { identical(@get(number), before.get(number)) } else { @has(number) }
  }
}
