// The set of facts that are held, each with an id, an origin and an age.
import ./arena { Arena, Id }
import ./rules { Fact }

// How a fact came to be held: the user added it, or the firing with this number did.
pub type Origin = given | concluded(Size)

// `arrival` counts the facts that were added before this one.
pub data Held<F: Fact> { fact: F, origin: Origin, arrival: Int }

// A fact as it was when a firing relied on it, even if it has since been retracted.
pub data Support<F> { fact: F, origin: Origin }

pub fn Held.as_support(self) -> Support<F> { Support { fact: @fact, origin: @origin } }

pub type Facts<F: Fact> {
  ids: Map<F, Id<Held<F>>> = Map(),
  held: Arena<Held<F>> = Arena.new(),
  arrivals: Int = 0,
  pub readonly set: ProofOnly<SpecSet<F>> = proof_only(SpecSet<F>()),
}
  claim every fact: F {
    if @id(fact) is some(id) {
      @set.has(fact) and @get(id)?.fact == fact
    } else {
      not @set.has(fact)
    }
  }
  claim every id: Id<Held<F>> {
    if @get(id) is some(held) { @id(held.fact) == id and held.arrival < @arrivals }
  }
  // No two are the same age.
  claim every id: Id<Held<F>> {
    every other: Id<Held<F>> {
      if @get(id) is some(held) and @get(other)?.arrival == held.arrival { id == other }
    }
  }

pub fn Facts.new() -> Facts<F> {
  claim every fact: F { result.id(fact) is none }

  Facts {}
}

pub fn Facts.id_of(self, fact: F) -> Id<Held<F>>? {
  claim result == @id(fact)

  @ids.get(fact)
}

pub fn Facts.at(self, id: Id<Held<F>>) -> read Held<F> {
  claim @get(id) == result

  @held.at(id)
}

pub fn Facts.origin(self, fact: F) -> Origin? {
  claim result == @find(fact)?.origin

  @at(try @id_of(fact)).origin
}

// Returns none if the fact is already held.
pub fn Facts.add(edit self, take fact: F, origin: Origin) -> Id<Held<F>>? {
  claim (result is none) == (old @set).has(old fact)
  claim if result is some(id) {
    @has_just_one_more(old self, id)
      and identical(@set, (old @set).with_key(old fact))
      and @get(id) is some(held)
      and held.fact == old fact
      and held.origin == origin
      and every other: Id<Held<F>> {
        if (old self).get(other) is some(older) { older.arrival < held.arrival }
      }
  } else {
    identical(self, old self)
  }

  if @ids.has(fact) { return none }
  id = @held.add(Held { fact, origin, arrival: @arrivals })
  @arrivals += 1
  @set = proof_only(@set.with_key(fact))
  @ids.put(fact, id)
  id
}

pub fn Facts.remove(edit self, id: Id<Held<F>>) {
  claim (old self).has_just_one_more(self, id)
  claim (old self).get(id) is some(held) and identical(@set, (old @set).without(held.fact))

  held = @held.remove(id)
  @ids.swap_remove(held.fact)
  @set = proof_only(@set.without(held.fact))
}

pub fn Facts.oldest_first(self) -> List<F> {
  claim every fact: F { result.has(fact) == @set.has(fact) }
  claim every at, fact in result {
    every earlier in 0..at {
      @find(result[earlier]) is some(older)
        and @find(fact) is some(held)
        and older.arrival < held.arrival
    }
  }

  var ages = @ids.values().map(id => (@held.at(id).arrival, id))
  prove every at, age in ages {
    @get(age.1)?.arrival == age.0 and every earlier in 0..at { ages[earlier] != age }
  }

  ages.sort_by_int(age => age.0)
  ages.map(age => @held.at(age.1).fact)
}

pub spec fn Facts.id(self, fact: F) -> Id<Held<F>>? { @ids.get(fact) }

pub spec fn Facts.get(self, id: Id<Held<F>>) -> Held<F>? { @held.get(id) }

pub spec fn Facts.find(self, fact: F) -> Held<F>? { @get(try @id(fact)) }

pub spec fn Facts.has_all(self, ids: [Id<Held<F>>]) -> Bool {
  every id in ids { @get(id) is not none }
}

pub spec fn Facts.facts_at(self, ids: [Id<Held<F>>]) -> [F] {
  opaque

  claim if @has_all(ids) {
    result.size == ids.size and every at, id in ids { @get(id)?.fact == result[at] }
  }

  last = ids.last() else return []
  held = @get(last) else return []
  @facts_at(ids[..ids.size - 1]) + [held.fact]
}

// A lower number is an older fact.
pub spec fn Facts.ages_of(self, facts: [F]) -> [Int] {
  facts.map(fact => @find(fact)?.arrival else -1)
}

// Whether this has the facts of `fewer`, with their ids, and one more that has this id.
pub spec fn Facts.has_just_one_more(self, fewer: Facts<F>, id: Id<Held<F>>) -> Bool {
  fewer.get(id) is none
    and @get(id) is not none
    and every other: Id<Held<F>> { other == id or @get(other) == fewer.get(other) }
}

// A fact that was already held is left as it was, and a new one is the newest.
pub spec fn Facts.has_added(self, before: Facts<F>, fact: F, origin: Origin) -> Bool {
  if before.set.has(fact) { return identical(self, before) }
  identical(@set, before.set.with_key(fact))
    and @find(fact) is some(held)
    and held.origin == origin
    and every other: F {
      other == fact
        or (@find(other) == before.find(other)
          and if @find(other) is some(older) { older.arrival < held.arrival })
    }
}

// No other fact is touched, whatever was concluded from this one.
pub spec fn Facts.has_retracted(self, before: Facts<F>, fact: F) -> Bool {
  if not before.set.has(fact) { return identical(self, before) }
  identical(@set, before.set.without(fact))
    and every other: F { other == fact or @find(other) == before.find(other) }
}
