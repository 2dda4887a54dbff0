// Keeps totals in step with the facts, and the matches that depend on them on the agenda.
//
// A token at the end of a rule that has totals is only a candidate. It's a match while the checks
// that use those totals pass. A total that changes keeps its candidate, and so doesn't make the
// match new.
part of network

type Candidate<F: Fact> {
  goal: Goal,
  facts: List<Id<Held<F>>>,
  // These are wide so that a total only overflows if its value does, in whatever order it's added.
  totals: List<i128>,
  // Whether its checks passed when they were last tried. If so, it's waiting or has fired.
  holds: Bool = false,
}

// The total of all the facts in a bucket, and the candidates' totals that select from them. A
// bucket that has no group has a total of 0.
type Group { total: i128 = 0, watchers: Set<Watcher> = Set() }

// `at` is the total's position in its rule.
data Watcher { token: Id<Token>, at: Size }

type Direction = added | retracted

// Returns the current values of a match's totals, in its rule's order.
pub fn Network.totals_of(self, token: Id<Token>) -> List<Int> {
  candidate = @candidates.get(token) else return []
  candidate.totals.map(narrowed)
}

// Returns the same values, each with the facts that go into it.
pub fn Network.counted_by(
  self,
  token: Id<Token>,
  passes: pure fn(Test, [F.Value]) -> Bool,
) -> List<Counted<F>> {
  claim result.map(total => total.value) == @totals_of(token)

  candidate = @candidates.get(token) else return []
  values = @totals_of(token)
  List.filled_by(values.size, at => {
    probe = @plan.countings[candidate.goal.rule].probes[at]
    supports = @selected_by(probe, candidate.facts, passes).map(id => @held.at(id).as_support())
    Counted<F> { value: values[at], supports }
  })
}

fn narrowed(total: i128) -> Int { Int.of(total) else panic("a sum has overflowed") }

// Updates each total that a fact is in. It has to come after a change has discarded its tokens, and
// before it makes any candidate, since a new one's totals are already up to date.
fn Network.recount(
  edit self,
  id: Id<Held<F>>,
  direction: Direction,
  passes: pure fn(Test, [F.Value]) -> Bool,
) {
  claim @has_facts_of(old self) and if @plan.countings.is_empty() { identical(self, old self) }

  if @plan.countings.is_empty() { return }
  var touched = List<Id<Token>>()
  for bucket in @buckets_for(@held.at(id).fact) {
    if not @plan.measures.has(bucket.index) { continue }
    amount = @amount_in(bucket, id)
    change = if direction == :added { amount } else { -amount }
    @groups.get_or_insert(bucket, Group {}).total += change
    for watcher in @groups[bucket].watchers {
      probe = @plan.countings[@candidates[watcher.token].goal.rule].probes[watcher.at]
      if probe.is_exact or @fits(probe, @candidates[watcher.token].facts, id, passes) {
        @candidates[watcher.token].totals[watcher.at] += change
        touched.push(watcher.token)
      }
    }

    close_if_unused(edit @groups, bucket)
  }

  // No check is tried until every total has changed, so nothing lapses partway.
  for token in touched { @review(token, passes) }
}

fn Network.add_candidate(
  edit self,
  token: Id<Token>,
  goal: Goal,
  passes: pure fn(Test, [F.Value]) -> Bool,
) {
  claim @has_facts_of(old self)

  facts = @tokens.facts_of(token)
  var totals = List<i128>()
  for at, probe in @plan.countings[goal.rule].probes {
    bucket = @bucket_for(probe, facts)
    @groups.get_or_insert(bucket, Group {}).watchers.add(Watcher { token, at })
    totals.push(
      if probe.is_exact {
        @groups[bucket].total
      } else {
        @selected_by(probe, facts, passes).sum(id => @amount_in(bucket, id))
      }
    )
  }

  @candidates[token] = Candidate { goal, facts, totals }
  @review(token, passes)
}

fn Network.remove_candidate(edit self, token: Id<Token>) {
  claim identical(self, Network<F, Test> { ..old self, candidates: @candidates, groups: @groups })

  candidate = @candidates.swap_remove(token) else panic("the token is a candidate")
  for at, probe in @plan.countings[candidate.goal.rule].probes {
    bucket = @bucket_for(probe, candidate.facts)
    @groups[bucket].watchers.swap_remove(Watcher { token, at })
    close_if_unused(edit @groups, bucket)
  }
}

fn close_if_unused<Name: Key + Owned>(edit groups: Map<Name, Group>, bucket: Name) {
  group = groups[bucket]
  if group.total == 0 and group.watchers.is_empty() { groups.swap_remove(bucket) }
}

// Tries a candidate's checks again. Its match lapses or is new only if that changes the answer.
fn Network.review(edit self, token: Id<Token>, passes: pure fn(Test, [F.Value]) -> Bool) {
  candidate = @candidates[token]
  holds = @plan.countings[candidate.goal.rule].checks.all(check => {
    passes(check.test, check.arguments.map(argument => match argument {
      :place(place) => @value_at(candidate.facts[place.pattern], place)
      :total(at) => total_as_value<F>(narrowed(candidate.totals[at]))
    }))
  })

  if holds == candidate.holds { return }
  turn = @turn_for(candidate.goal, candidate.facts)
  if holds { @agenda.add(turn, token) } else { @agenda.remove(turn) }
  @candidates[token].holds = holds
}

// Returns the facts that are in a total, oldest first.
fn Network.selected_by(
  self,
  probe: Probe<F, Test>,
  facts: [Id<Held<F>>],
  passes: pure fn(Test, [F.Value]) -> Bool,
) -> List<Id<Held<F>>> {
  bucket = @buckets.find(@bucket_for(probe, facts)) else return []
  var selected = List<Id<Held<F>>>(), rest = @buckets.first_entry(bucket)
  while @first_fit(probe, facts, rest, passes) is some(entry) {
    selected.push(@buckets.fact_of(entry))
    rest = @buckets.entry_after(entry)
  }

  selected
}

fn Network.amount_in(self, bucket: Bucket<F.Value>, id: Id<Held<F>>) -> i128 {
  amount_of(@held.at(id).fact, @plan.measures[bucket.index])
    else panic("a total's index only has facts with amounts")
}
