// Storage for the network's records, which come and go by the million and refer to each other.

// An id is reused once its value has been removed, so none may be kept past that.
pub data Id<T> { index: u32 }

pub type Arena<T: Owned> { slots: List<T?> = [], vacant: List<Id<T>> = [] }
  // So no id is given out while it's in use.
  claim every at, id in @vacant {
    id.index < @slots.size
      and @slots[id.index] is none
      and every earlier in 0..at { @vacant[earlier] != id }
  }

pub spec fn Arena.get(self, id: Id<T>) -> T? {
  opaque
  if id.index < @slots.size { @slots[id.index] } else { none }
}

pub fn Arena.new() -> Arena<T> {
  claim every id: Id<T> { result.get(id) is none }

  Arena {}
}

pub fn Arena.size(self) -> Int { @slots.size - @vacant.size }

pub fn Arena.add(edit self, take value: T) -> Id<T> {
  claim (old self).get(result) is none and identical(@get(result), some(old value))
  claim every other: Id<T> {
    other == result or identical(@get(other), (old self).get(other))
  }

  if @vacant.pop() is some(id) {
    @slots[id.index] = some(value)
    return id
  }

  index = u32.of(@slots.size) else panic("an engine holds at most 2^32 records of each type")
  @slots.push(some(value))
  Id { index }
}

pub fn Arena.has(self, id: Id<T>) -> Bool {
  claim result == (@get(id) is not none)

  @slots[id.index] is not none
}

pub fn Arena.at(self, id: Id<T>) -> read T {
  claim @get(id) is some(value) and identical(result, value)

  @slots[id.index] else panic("the id is in use")
}

pub fn Arena.remove(edit self, id: Id<T>) -> T {
  claim identical((old self).get(id), some(result)) and @get(id) is none
  claim every other: Id<T> { other == id or identical(@get(other), (old self).get(other)) }

  value = @slots[id.index].take() else panic("the id is in use")
  @vacant.push(id)
  value
}
