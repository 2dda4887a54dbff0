// Storage for the network's records, which come and go by the million and refer to each other.

// An id is reused once its value has been removed, so none may be kept past that.
pub data Id<T> { index: u32 }

pub type Arena<T: Owned> { slots: List<T?> = [], vacant: List<Id<T>> = [] }

pub fn Arena.new() -> Arena<T> { Arena {} }

pub fn Arena.size(self) -> Int { @slots.size - @vacant.size }

pub fn Arena.add(edit self, take value: T) -> Id<T> {
  if @vacant.pop() is some(id) {
    @slots[id.index] = some(value)
    return id
  }

  index = u32.of(@slots.size) else panic("an engine holds at most 2^32 records of each type")
  @slots.push(some(value))
  Id { index }
}

pub fn Arena.has(self, id: Id<T>) -> Bool { @slots[id.index] is not none }

pub fn Arena.at(self, id: Id<T>) -> read T { @slots[id.index] else panic("the id is in use") }

pub fn Arena.remove(edit self, id: Id<T>) -> T {
  value = @slots[id.index].take() else panic("the id is in use")
  @vacant.push(id)
  value
}
