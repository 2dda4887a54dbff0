// Checks the loads' answers, varies their order, and times them.
part of large

data WrongCount { expected: Int, found: Int }

fn confirm(found: Int, expected: Int) {
  if found != expected { fail WrongCount { expected, found } }
}

type Order = oldest_first | newest_first | from_both_ends | shuffled

// Lists the ids from 1 to `count`.
fn Order.ids(self, count: Size) -> List<Int> {
  var ids = List.filled_by(count, n => match self {
    :oldest_first | :shuffled => n + 1
    :newest_first => count - n
    :from_both_ends => if n % 2 == 0 { n / 2 + 1 } else { count - n / 2 }
  })

  var rng = random.new(1)
  if self == :shuffled { rng.shuffle(edit ids) }
  ids
}

fn time_of<E>(load: fn() fails E) -> Duration fails E {
  start = Clock.monotonic()
  load()
  Clock.monotonic() - start
}

fn timed<E>(title: Str, load: fn() fails E) fails E {
  Console.print("{time_of(load).ms()} ms: {title}")
}

data TooSlow { title: Text, took: Duration, limit: Duration }

// A busy machine can hold up any one run, so a load gets three tries.
fn confirm_time<E>(title: Str, limit: Duration, load: fn() fails E) {
  for tries in 1..=3 {
    took = time_of(load)
    Console.print("{took.ms()} ms: {title}")
    if took < limit { return }
    if tries == 3 { fail TooSlow { title, took, limit } }
  }
}

// A load that has two sizes should take about as long with both large as it does with each large in
// turn, on any machine. If its work grows with their product, it takes a hundred times that or
// more.
fn confirm_costs_add<E>(title: Str, load: fn(Size, Size) fails E) {
  apart = time_of(() => load(10_000, 1)) + time_of(() => load(1, 10_000))
  confirm_time(title, apart * 5, () => load(10_000, 10_000))
}

// Adds some thousands of facts, runs after each, and forgets after each thousand. It returns how
// many firings each of those calls forgot. It fails if that takes over `limit_percent` of the time
// for a copy that never forgets. The two take turns, so that a busy machine slows both alike.
fn race_a_keeper(
  title: Str,
  edit engine: RowEngine,
  thousands: Size,
  fact_at: fn(Int) -> Row,
  limit_percent: Int,
) -> List<Size> {
  var keeper = copy engine, forgotten = List<Size>(), plain = 0s, took = 0s
  for done in 0..thousands {
    facts = List.filled_by(1_000, at => fact_at(done * 1_000 + at))
    plain += time_of(() => {
      for fact in facts { add_and_run(edit keeper, fact) }
    })

    took += time_of(() => {
      for fact in facts { add_and_run(edit engine, fact) }
      forgotten.push(forget_all(edit engine))
    })
  }

  Console.print("{took.ms()} ms: {title}, against {plain.ms()} ms without forgetting")
  limit = plain * limit_percent / 100
  if took > limit { fail TooSlow { title, took, limit } }
  forgotten
}
