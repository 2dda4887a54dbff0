// The hash table in which facts and partial matches meet.
//
// A bucket holds the facts that have the same values in an index's fields, and the partial matches
// that are waiting for such a fact. Every node that uses the index shares its buckets, so a new
// fact is only shown to partial matches that it might fit, however many rules there are.
//
// It also lists the partial matches that it holds back for as long as it has any fact at all. Those
// aren't shown new facts.
import ./arena { Arena, Id }
import ./chains { Chains }
import ./plan { IndexId }

pub data Bucket<Value> { index: IndexId, key: List<Value> }

// A fact has an entry for each bucket that it's in.
pub type Entry {}

pub type Buckets<Value: Key + Copy + Owned, Held, Waiter> {
  ids: Map<Bucket<Value>, Id<Bucket<Value>>> = Map(),
  buckets: Arena<Bucket<Value>> = Arena.new(),
  entries: Arena<Entry> = Arena.new(),
  by_bucket: Chains<Bucket<Value>, Entry> = Chains.new(),
  by_fact: Chains<Held, Entry> = Chains.new(),
  waiting: Chains<Bucket<Value>, Waiter> = Chains.new(),
  held_back: Chains<Bucket<Value>, Waiter> = Chains.new(),
}
  // Equal buckets have one id.
  claim every bucket: Bucket<Value> {
    if @ids.get(bucket) is some(id) { @named(id) == bucket }
  }
  claim every id: Id<Bucket<Value>> {
    if @named(id) is some(bucket) { @ids.get(bucket) == id }
  }

  // No bucket is closed while anything is in it.
  claim every entry: Id<Entry> {
    if @by_bucket.owner(entry) is some(bucket) { @named(bucket) is not none }
  }
  claim every waiter: Id<Waiter> {
    if @waiting.owner(waiter) is some(bucket) { @named(bucket) is not none }
  }
  claim every waiter: Id<Waiter> {
    if @held_back.owner(waiter) is some(bucket) { @named(bucket) is not none }
  }

  // An entry is in both of its lists, or in neither.
  claim every entry: Id<Entry> { (@by_bucket.owner(entry) is none) == (@fact(entry) is none) }

pub fn Buckets.new() -> Buckets<Value, Held, Waiter> {
  claim every entry: Id<Entry> { result.place(entry) is none }
  claim every waiter: Id<Waiter> {
    result.awaited(waiter) is none and result.barrier(waiter) is none
  }

  Buckets {}
}

pub fn Buckets.size(self) -> Int { @buckets.size() }

// Finds or makes a bucket. It lasts until it's left with nothing in it.
pub fn Buckets.open(edit self, take bucket: Bucket<Value>) -> Id<Bucket<Value>> {
  claim @named(result) == old bucket
  claim @keeps_entries(old self, none) and @keeps_waiters(old self, none)

  @ids.get_or_insert_by(bucket, () => @buckets.add(bucket))
}

pub fn Buckets.find(self, bucket: Bucket<Value>) -> Id<Bucket<Value>>? { @ids.get(bucket) }

// A bucket's entries stay in the order they were added.
pub fn Buckets.add_entry(edit self, bucket: Id<Bucket<Value>>, fact: Id<Held>) -> Id<Entry> {
  claim (old self).place(result) is none and @fact(result) == fact
  claim @place(result) == @named(bucket) and @named(bucket) == (old self).named(bucket)
  claim every other: Id<Entry> {
    if (old self).place(other) == @named(bucket) { @rank(other) < @rank(result) }
  }

  claim @keeps_entries(old self, result) and @keeps_waiters(old self, none)

  if not @buckets.has(bucket) { panic("the bucket is open") }
  entry = @entries.add(Entry {})
  @by_bucket.append(bucket, entry)
  @by_fact.append(fact, entry)
  entry
}

pub fn Buckets.remove_entry(edit self, entry: Id<Entry>) {
  claim @place(entry) is none and @keeps_entries(old self, entry) and @keeps_waiters(old self, none)

  bucket = @bucket_of(entry)
  _ = @by_bucket.remove(entry)
  _ = @by_fact.remove(entry)
  _ = @entries.remove(entry)
  @close_if_empty(bucket)
}

pub fn Buckets.first_entry(self, bucket: Id<Bucket<Value>>) -> Id<Entry>? {
  claim if result is some(first) { @place(first) is some(place) and @named(bucket) == place }
  claim every entry: Id<Entry> {
    if @place(entry) is some(place) and @named(bucket) == place { @is_from(result, entry) }
  }

  @by_bucket.first(bucket)
}

pub fn Buckets.entry_after(self, entry: Id<Entry>) -> Id<Entry>? {
  claim @place(entry) is not none
  claim if result is some(next) { @place(next) == @place(entry) and @rank(entry) < @rank(next) }
  claim every other: Id<Entry> {
    @is_from(result, other) == (other != entry and @is_from(entry, other))
  }

  @by_bucket.after(entry)
}

pub fn Buckets.any_entry_of(self, fact: Id<Held>) -> Id<Entry>? {
  claim if result is some(entry) {
    @fact(entry) == fact
  } else {
    every entry: Id<Entry> { @fact(entry) != fact }
  }

  @by_fact.first(fact)
}

pub fn Buckets.bucket_of(self, entry: Id<Entry>) -> Id<Bucket<Value>> {
  claim @place(entry) is some(place) and @named(result) == place

  @by_bucket.owner_of(entry) else panic("an entry is in a bucket")
}

pub fn Buckets.fact_of(self, entry: Id<Entry>) -> Id<Held> {
  claim @fact(entry) == result

  @by_fact.owner_of(entry) else panic("an entry is for a fact")
}

pub fn Buckets.wait(edit self, bucket: Id<Bucket<Value>>, waiter: Id<Waiter>) {
  claim (old self).awaited(waiter) is none and @awaited(waiter) is not none
  claim @awaited(waiter) == @named(bucket) and @barrier(waiter) == (old self).barrier(waiter)
  claim every id: Id<Bucket<Value>> { @named(id) == (old self).named(id) }
  claim @keeps_entries(old self, none) and @keeps_waiters(old self, waiter)

  if not @buckets.has(bucket) { panic("the bucket is open") }
  @waiting.append(bucket, waiter)
}

// Does nothing if it isn't waiting.
pub fn Buckets.stop_waiting(edit self, waiter: Id<Waiter>) {
  claim @awaited(waiter) is none
    and @barrier(waiter) == (old self).barrier(waiter)
    and @keeps_entries(old self, none)
    and @keeps_waiters(old self, waiter)

  if @waiting.remove(waiter) is some(bucket) { @close_if_empty(bucket) }
}

pub fn Buckets.first_waiter(self, bucket: Id<Bucket<Value>>) -> Id<Waiter>? {
  claim if result is some(first) { @awaited(first) is some(place) and @named(bucket) == place }
  claim every waiter: Id<Waiter> {
    if @awaited(waiter) is some(place) and @named(bucket) == place { @waits_from(result, waiter) }
  }

  @waiting.first(bucket)
}

pub fn Buckets.waiter_after(self, waiter: Id<Waiter>) -> Id<Waiter>? {
  claim if result is some(next) { @awaited(next) == @awaited(waiter) }
  claim every other: Id<Waiter> {
    @waits_from(result, other) == (other != waiter and @waits_from(waiter, other))
  }

  @waiting.after(waiter)
}

// Lists a waiter as held back by this entry's whole bucket.
pub fn Buckets.hold_back(edit self, entry: Id<Entry>, waiter: Id<Waiter>) {
  claim @barrier(waiter) == @place(entry) and @awaited(waiter) == (old self).awaited(waiter)
  claim @keeps_entries(old self, none) and @keeps_waiters(old self, waiter)

  @held_back.append(@bucket_of(entry), waiter)
}

// Does nothing if it isn't held back. It has to be released before its bucket's last entry goes.
pub fn Buckets.release(edit self, waiter: Id<Waiter>) {
  claim @barrier(waiter) is none and @awaited(waiter) == (old self).awaited(waiter)
  claim @keeps_entries(old self, none) and @keeps_waiters(old self, waiter)

  _ = @held_back.remove(waiter)
}

// Returns a waiter that this entry's bucket holds back, unless the bucket has another entry.
pub fn Buckets.any_held_back_only_by(self, entry: Id<Entry>) -> Id<Waiter>? {
  claim if result is some(waiter) {
    @is_held_back_only_by(waiter, entry)
  } else {
    every waiter: Id<Waiter> { not @is_held_back_only_by(waiter, entry) }
  }

  bucket = @bucket_of(entry)
  waiter = try @held_back.first(bucket)
  if @first_entry(bucket) == entry and @entry_after(entry) is none { waiter } else { none }
}

fn Buckets.close_if_empty(edit self, bucket: Id<Bucket<Value>>) {
  claim @keeps_entries(old self, none) and @keeps_waiters(old self, none)

  if @by_bucket.first(bucket) is none
      and @waiting.first(bucket) is none
      and @held_back.first(bucket) is none {
    @ids.swap_remove(@buckets.remove(bucket))
  }
}

// The claims name a bucket by its index and key, since its id changes if it's closed and reopened.
pub spec fn Buckets.named(self, id: Id<Bucket<Value>>) -> Bucket<Value>? { @buckets.get(id) }

pub spec fn Buckets.place(self, entry: Id<Entry>) -> Bucket<Value>? {
  @named(try @by_bucket.owner(entry))
}

pub spec fn Buckets.fact(self, entry: Id<Entry>) -> Id<Held>? { @by_fact.owner(entry) }

pub spec fn Buckets.rank(self, entry: Id<Entry>) -> Int { @by_bucket.rank(entry) }

pub spec fn Buckets.awaited(self, waiter: Id<Waiter>) -> Bucket<Value>? {
  @named(try @waiting.owner(waiter))
}

// The bucket that holds a waiter back.
pub spec fn Buckets.barrier(self, waiter: Id<Waiter>) -> Bucket<Value>? {
  @named(try @held_back.owner(waiter))
}

pub spec fn Buckets.is_held_back_only_by(self, waiter: Id<Waiter>, entry: Id<Entry>) -> Bool {
  @place(entry) is some(bucket) and @barrier(waiter) == bucket and every other: Id<Entry> {
    if @place(other) == bucket { other == entry }
  }
}

// Whether a walk along a bucket, beginning with `start`, would come to this entry.
pub spec fn Buckets.is_from(self, start: Id<Entry>?, entry: Id<Entry>) -> Bool {
  start is some(first)
    and @place(entry) is not none
    and @place(entry) == @place(first)
    and @rank(first) <= @rank(entry)
}

pub spec fn Buckets.waits_from(self, start: Id<Waiter>?, waiter: Id<Waiter>) -> Bool {
  start is some(first)
    and @awaited(waiter) is not none
    and @awaited(waiter) == @awaited(first)
    and @waiting.rank(first) <= @waiting.rank(waiter)
}

// Whether the only change is a new entry for this fact, at the end of each of these buckets.
pub spec fn Buckets.has_filed(
  self,
  before: Buckets<Value, Held, Waiter>,
  fact: Id<Held>,
  buckets: [Bucket<Value>],
) -> Bool {
  @keeps_waiters(before, none)
    and (every entry: Id<Entry> {
      if before.place(entry) is none and @place(entry) is some(bucket) {
        buckets.has(bucket) and @fact(entry) == fact and every other: Id<Entry> {
          if @place(other) == bucket and other != entry {
            before.place(other) == bucket and @rank(other) < @rank(entry)
          }
        }
      } else {
        @place(entry) == before.place(entry)
          and @fact(entry) == before.fact(entry)
          and (@place(entry) is none or @rank(entry) == before.rank(entry))
      }
    })
    and every bucket in buckets {
      any entry: Id<Entry> { @place(entry) == bucket and @fact(entry) == fact }
    }
}

pub spec fn Buckets.keeps_entries(
  self,
  before: Buckets<Value, Held, Waiter>,
  except: Id<Entry>?,
) -> Bool {
  every entry: Id<Entry> {
    entry == except
      or (@place(entry) == before.place(entry)
        and @fact(entry) == before.fact(entry)
        and @rank(entry) == before.rank(entry))
  }
}

pub spec fn Buckets.keeps_waiters(
  self,
  before: Buckets<Value, Held, Waiter>,
  except: Id<Waiter>?,
) -> Bool {
  every waiter: Id<Waiter> {
    waiter == except
      or (@awaited(waiter) == before.awaited(waiter) and @barrier(waiter) == before.barrier(waiter))
  }
}
