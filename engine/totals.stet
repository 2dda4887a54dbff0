// Keeps totals in step with the facts, and the matches that depend on them on the agenda.
//
// A total, which is a count or a sum, has a type for each stage:
// - `Total`, in rules.stet, is what a rule asks for.
// - `PlannedTotals`, in plan.stet, is how one rule's totals find their facts, and are checked.
// - `RunningTotal`, here, is the value now for all of the facts in one bucket. A `Candidate` has
//   the values for one match, which differ from that if a total has checks of its own.
// - `RecordedTotal`, in history.stet, is the value at a firing, and the facts that went into it.
// - `Tally`, in matches.stet, is what a caller reads: a Total together with its RecordedTotal.
//
// A token at the end of a rule that has totals is only a candidate. It's a match while the checks
// that use those totals pass. A total that changes keeps its candidate, and so doesn't make the
// match new.
part of network

type Candidate<F: Fact> {
  goal: Goal,
  facts: List<Id<Held<F>>>,
  // These are wide so that a total only overflows if its value does, in whatever order it's added.
  totals: List<i128>,
  // Whether its checks passed when they were last tried. If so, it's waiting or has fired.
  holds: Bool = false,
}

// The total of all the facts in a bucket, and the candidates' totals that select from them. A
// bucket that has none has a total of 0.
type RunningTotal { value: i128 = 0, watchers: Set<Watcher> = Set() }

// `at` is the total's position in its rule.
data Watcher { token: Id<Token>, at: Size }

type Direction = added | retracted

// Returns the current values of a match's totals, in its rule's order.
pub fn Network.totals_of(self, token: Id<Token>) -> List<Int> {
  candidate = @candidates.get(token) else return []
  candidate.totals.map(narrowed)
}

// Returns the same values, each with the facts that go into it.
pub fn Network.totals_to_record(
  self,
  token: Id<Token>,
  passes: pure fn(Test, [F.Value]) -> Bool,
) -> List<RecordedTotal<F>> {
  claim result.map(total => total.value) == @totals_of(token)

  candidate = @candidates.get(token) else return []
  values = @totals_of(token)
  List.filled_by(values.size, at => {
    probe = @plan.totals[candidate.goal.rule].probes[at]
    supports = @selected_by(probe, candidate.facts, passes).map(id => @held.at(id).as_support())
    RecordedTotal<F> { value: values[at], supports }
  })
}

fn narrowed(total: i128) -> Int { Int.of(total) else panic("a sum has overflowed") }

// Updates each total that a fact is in. It has to come after a change has discarded its tokens, and
// before it makes any candidate, since a new one's totals are already up to date.
fn Network.update_totals(
  edit self,
  id: Id<Held<F>>,
  direction: Direction,
  passes: pure fn(Test, [F.Value]) -> Bool,
) {
  claim @has_facts_of(old self) and if @plan.totals.is_empty() { identical(self, old self) }

  if @plan.totals.is_empty() { return }
  var touched = List<Id<Token>>()
  for bucket in @buckets_for(@held.at(id).fact) {
    if not @plan.measures.has(bucket.index) { continue }
    amount = @amount_in(bucket, id)
    change = if direction == :added { amount } else { -amount }
    @running_totals.get_or_insert(bucket, RunningTotal {}).value += change
    for watcher in @running_totals[bucket].watchers {
      probe = @plan.totals[@candidates[watcher.token].goal.rule].probes[watcher.at]
      if probe.is_exact or @fits(probe, @candidates[watcher.token].facts, id, passes) {
        @candidates[watcher.token].totals[watcher.at] += change
        touched.push(watcher.token)
      }
    }

    close_if_unused(edit @running_totals, bucket)
  }

  // No check is tried until every total has changed, so nothing lapses partway.
  for token in touched { @review(token, passes) }
}

fn Network.add_candidate(
  edit self,
  token: Id<Token>,
  goal: Goal,
  passes: pure fn(Test, [F.Value]) -> Bool,
) {
  claim @has_facts_of(old self)

  facts = @tokens.facts_of(token)
  var totals = List<i128>()
  for at, probe in @plan.totals[goal.rule].probes {
    bucket = @bucket_for(probe, facts)
    @running_totals.get_or_insert(bucket, RunningTotal {}).watchers.add(Watcher { token, at })
    totals.push(
      if probe.is_exact {
        @running_totals[bucket].value
      } else {
        @selected_by(probe, facts, passes).sum(id => @amount_in(bucket, id))
      }
    )
  }

  @candidates[token] = Candidate { goal, facts, totals }
  @review(token, passes)
}

fn Network.remove_candidate(edit self, token: Id<Token>) {
  claim identical(self, Network<F, Test> {
    ..old self,
    candidates: @candidates,
    running_totals: @running_totals,
  })

  candidate = @candidates.swap_remove(token) else panic("the token is a candidate")
  for at, probe in @plan.totals[candidate.goal.rule].probes {
    bucket = @bucket_for(probe, candidate.facts)
    @running_totals[bucket].watchers.swap_remove(Watcher { token, at })
    close_if_unused(edit @running_totals, bucket)
  }
}

fn close_if_unused<Name: Key + Owned>(edit running_totals: Map<Name, RunningTotal>, bucket: Name) {
  running = running_totals[bucket]
  if running.value == 0 and running.watchers.is_empty() { running_totals.swap_remove(bucket) }
}

// Tries a candidate's checks again. Its match lapses or is new only if that changes the answer.
fn Network.review(edit self, token: Id<Token>, passes: pure fn(Test, [F.Value]) -> Bool) {
  candidate = @candidates[token]
  holds = @plan.totals[candidate.goal.rule].checks.all(check => {
    passes(check.test, check.arguments.map(argument => match argument {
      :place(place) => @value_at(candidate.facts[place.pattern], place)
      :total(at) => total_as_value<F>(narrowed(candidate.totals[at]))
    }))
  })

  if holds == candidate.holds { return }
  turn = @turn_for(candidate.goal, candidate.facts)
  if holds { @agenda.add(turn, token) } else { @agenda.remove(turn) }
  @candidates[token].holds = holds
}

// Returns the facts that are in a total, oldest first.
fn Network.selected_by(
  self,
  probe: Probe<F, Test>,
  facts: [Id<Held<F>>],
  passes: pure fn(Test, [F.Value]) -> Bool,
) -> List<Id<Held<F>>> {
  bucket = @buckets.find(@bucket_for(probe, facts)) else return []
  var selected = List<Id<Held<F>>>(), rest = @buckets.first_entry(bucket)
  while @first_fit(probe, facts, rest, passes) is some(entry) {
    selected.push(@buckets.fact_of(entry))
    rest = @buckets.entry_after(entry)
  }

  selected
}

fn Network.amount_in(self, bucket: Bucket<F.Value>, id: Id<Held<F>>) -> i128 {
  amount_of(@held.at(id).fact, @plan.measures[bucket.index])
    else panic("a total's index only has facts with amounts")
}
