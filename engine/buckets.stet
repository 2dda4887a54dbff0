// The hash table in which facts and partial matches meet.
//
// A bucket holds the facts that have the same values in an index's fields, and the partial matches
// that are waiting for such a fact. Every node that uses the index shares its buckets, so a new
// fact is only shown to partial matches that it might fit, however many rules there are.
import ./arena { Arena, Id }
import ./chains { Chains }
import ./plan { IndexId }

pub data Bucket<Value> { index: IndexId, key: List<Value> }

// A fact has an entry for each bucket that it's in.
pub type Entry {}

pub type Buckets<Value: Key + Copy + Owned, Held, Waiter> {
  ids: Map<Bucket<Value>, Id<Bucket<Value>>> = Map(),
  buckets: Arena<Bucket<Value>> = Arena.new(),
  entries: Arena<Entry> = Arena.new(),
  by_bucket: Chains<Bucket<Value>, Entry> = Chains.new(),
  by_fact: Chains<Held, Entry> = Chains.new(),
  pub readonly waiting: Chains<Bucket<Value>, Waiter> = Chains.new(),
}

pub fn Buckets.new() -> Buckets<Value, Held, Waiter> { Buckets {} }

pub fn Buckets.size(self) -> Int { @buckets.size() }

// Finds or makes a bucket. It lasts until it's left with no entries and no waiters.
pub fn Buckets.open(edit self, take bucket: Bucket<Value>) -> Id<Bucket<Value>> {
  @ids.get_or_insert_by(bucket, () => @buckets.add(bucket))
}

// A bucket's entries stay in the order they were added.
pub fn Buckets.add_entry(edit self, bucket: Id<Bucket<Value>>, fact: Id<Held>) -> Id<Entry> {
  entry = @entries.add(Entry {})
  @by_bucket.append(bucket, entry)
  @by_fact.append(fact, entry)
  entry
}

pub fn Buckets.remove_entry(edit self, entry: Id<Entry>) {
  bucket = @bucket_of(entry)
  _ = @by_bucket.remove(entry)
  _ = @by_fact.remove(entry)
  _ = @entries.remove(entry)
  @close_if_empty(bucket)
}

pub fn Buckets.first_entry(self, bucket: Id<Bucket<Value>>) -> Id<Entry>? {
  @by_bucket.first(bucket)
}

pub fn Buckets.entry_after(self, entry: Id<Entry>) -> Id<Entry>? { @by_bucket.after(entry) }

pub fn Buckets.any_entry_of(self, fact: Id<Held>) -> Id<Entry>? { @by_fact.first(fact) }

pub fn Buckets.bucket_of(self, entry: Id<Entry>) -> Id<Bucket<Value>> {
  @by_bucket.owner_of(entry) else panic("an entry is in a bucket")
}

pub fn Buckets.fact_of(self, entry: Id<Entry>) -> Id<Held> {
  @by_fact.owner_of(entry) else panic("an entry is for a fact")
}

pub fn Buckets.wait(edit self, bucket: Id<Bucket<Value>>, waiter: Id<Waiter>) {
  @waiting.append(bucket, waiter)
}

// Does nothing if it isn't waiting.
pub fn Buckets.stop_waiting(edit self, waiter: Id<Waiter>) {
  if @waiting.remove(waiter) is some(bucket) { @close_if_empty(bucket) }
}

fn Buckets.close_if_empty(edit self, bucket: Id<Bucket<Value>>) {
  if @by_bucket.first(bucket) is none and @waiting.first(bucket) is none {
    @ids.swap_remove(@buckets.remove(bucket))
  }
}
