test "a bucket is found by its index and its key" {
  var buckets = Buckets<Int, Int, Int>.new()
  bucket = buckets.open(Bucket { index: 0, key: [7] })
  expect buckets.open(Bucket { index: 0, key: [7] }) == bucket
  expect buckets.open(Bucket { index: 0, key: [8] }) != bucket
  expect buckets.open(Bucket { index: 1, key: [7] }) != bucket
}

test "a bucket lasts until its last entry and its last waiter have gone" {
  var buckets = Buckets<Int, Int, Int>.new()
  bucket = buckets.open(Bucket { index: 0, key: [7] })
  older = buckets.add_entry(bucket, Id { index: 5 })
  newer = buckets.add_entry(bucket, Id { index: 2 })
  expect buckets.first_entry(bucket) == older and buckets.entry_after(older) == newer
  expect buckets.fact_of(newer).index == 2 and buckets.any_entry_of(Id { index: 5 }) == older

  buckets.wait(bucket, Id { index: 0 })
  buckets.remove_entry(older)
  is_waiter_first = each(true, false)
  if is_waiter_first { buckets.stop_waiting(Id { index: 0 }) } else { buckets.remove_entry(newer) }
  expect buckets.size() == 1
  if is_waiter_first { buckets.remove_entry(newer) } else { buckets.stop_waiting(Id { index: 0 }) }
  expect buckets.size() == 0 and buckets.ids.is_empty() and buckets.entries.size() == 0
}

test "a waiter that's held back only comes up for its bucket's last entry" {
  var buckets = Buckets<Int, Int, Int>.new()
  bucket = buckets.open(Bucket { index: 0, key: [7] })
  older = buckets.add_entry(bucket, Id { index: 5 })
  waiter = Id<Int> { index: 3 }
  buckets.hold_back(older, waiter)
  newer = buckets.add_entry(bucket, Id { index: 2 })
  (first, last) = each((older, newer), (newer, older))
  expect buckets.first_waiter(bucket) is none and buckets.any_held_back_only_by(first) is none

  buckets.remove_entry(first)
  expect buckets.any_held_back_only_by(last) == waiter
  buckets.release(waiter)
  expect buckets.any_held_back_only_by(last) is none
  buckets.remove_entry(last)
  expect buckets.size() == 0
}
