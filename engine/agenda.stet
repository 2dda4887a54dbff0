// The matches that are waiting to fire, in the order they will.
import sorted { SortedMap }

// A match's place in line: by priority, then by its rule's position, and then by when each of its
// facts arrived. No two matches have the same turn, and it doesn't depend on when or in what order
// the network found them.
pub type Turn { reversed_priority: Int, rule: Size, arrivals: List<Int> }

Turn is Ordered

pub fn Turn.new(priority: Int, rule: Size, take arrivals: List<Int>) -> Turn {
  claim result.priority() == priority and result.rule == rule and result.arrivals == old arrivals

  // Plain negation would overflow for the lowest Int.
  Turn { reversed_priority: -1 - priority, rule, arrivals }
}

spec fn Turn.priority(self) -> Int { -1 - @reversed_priority }

pub type Agenda<T: Owned> { waiting: SortedMap<Turn, T> }
  claim @waiting.is_valid()

pub fn Agenda.new() -> Agenda<T> { Agenda { waiting: SortedMap.new() } }

pub fn Agenda.size(self) -> Size { @waiting.size }

pub fn Agenda.add(edit self, take turn: Turn, take item: T) { _ = @waiting.put(turn, item) }

// Does nothing if the turn has already been taken.
pub fn Agenda.remove(edit self, turn: Turn) { _ = @waiting.remove(turn) }

pub fn Agenda.in_order<T: Owned + Copy>(self) -> List<T> { @waiting.values() }

pub fn Agenda.first(self) -> read sorted.Entry<Turn, T>? {
  spec all = @waiting.entries()

  claim (result is none) == (all.size == 0)
  claim if result is some(first) {
    (any other in all { identical(other, first) }) and every other in all {
      first.key.priority() > other.key.priority()
        or (first.key.priority() == other.key.priority() and first.key.rule <= other.key.rule)
    }
  }

  @waiting.first()
}
