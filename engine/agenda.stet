// The matches that are waiting to fire, in the order they will.
import sorted { SortedMap }

// A match's place in line: by priority, then by its rule's position, and then by when each of its
// facts arrived. No two matches have the same turn, and it doesn't depend on when or in what order
// the network found them.
pub type Turn { reversed_priority: Int, pub readonly rule: Size, pub readonly arrivals: List<Int> }

Turn is Ordered

pub fn Turn.new(priority: Int, rule: Size, take arrivals: List<Int>) -> Turn {
  claim result.priority() == priority and result.rule == rule and result.arrivals == old arrivals

  // Plain negation would overflow for the lowest Int.
  Turn { reversed_priority: -1 - priority, rule, arrivals }
}

pub spec fn Turn.priority(self) -> Int { -1 - @reversed_priority }

pub spec fn Turn.comes_before(self, other: Turn) -> Bool {
  if @priority() != other.priority() { return @priority() > other.priority() }
  if @rule != other.rule { @rule < other.rule } else { @arrivals < other.arrivals }
}

pub type Agenda<T: Owned> { waiting: SortedMap<Turn, T> }
  claim @waiting.is_valid()

pub spec fn Agenda.get(self, turn: Turn) -> T? {
  opaque
  @waiting.get(turn)
}

// Lists the turns that are taken, earliest first.
pub spec fn Agenda.turns(self) -> [Turn] {
  opaque

  claim every turn: Turn { result.has(turn) == (@get(turn) is not none) }
  claim every at, turn in result {
    every earlier in 0..at { result[earlier].comes_before(turn) }
  }

  @waiting.entries().map(entry => entry.key)
}

pub fn Agenda.new() -> Agenda<T> {
  claim every turn: Turn { result.get(turn) is none }

  Agenda { waiting: SortedMap.new() }
}

pub fn Agenda.size(self) -> Size {
  claim result == @turns().size

  @waiting.size
}

pub fn Agenda.add(edit self, take turn: Turn, take item: T) {
  claim identical(@get(old turn), some(old item))
  claim every other: Turn {
    other == old turn or identical(@get(other), (old self).get(other))
  }

  _ = @waiting.put(turn, item)
}

// Does nothing if the turn has already been taken.
pub fn Agenda.remove(edit self, turn: Turn) {
  claim @get(turn) is none
  claim every other: Turn {
    other == turn or identical(@get(other), (old self).get(other))
  }

  _ = @waiting.remove(turn)
}

pub fn Agenda.in_order<T: Owned + Copy>(self) -> List<T> {
  claim result.size == @turns().size
  claim every at, turn in @turns() { identical(@get(turn), some(result[at])) }

  @waiting.values()
}

pub fn Agenda.first(self) -> read sorted.Entry<Turn, T>? {
  claim (result is none) == (@turns().size == 0)
  claim if result is some(first) {
    first.key == @turns()[0] and identical(@get(first.key), some(first.value))
  }

  claim if result is some(first) {
    every other in @turns() { other == first.key or first.key.comes_before(other) }
  }

  @waiting.first()
}
