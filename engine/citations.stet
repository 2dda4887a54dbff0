// Counts, for each firing, the things that rely on it. Those are later firings, or held facts.

pub type Citations<Citer: Key> {
  counts: Map<Size, Size> = Map(),
  // Which things those are.
  citers: ProofOnly<SpecMap<Size, SpecSet<Citer>>> = proof_only(SpecMap<Size, SpecSet<Citer>>()),
}

pub fn Citations.new() -> Citations<Citer> {
  claim result.has_right_counts()
    and every citer: Citer, cause: Size { not result.has(citer, cause) }

  Citations {}
}

pub fn Citations.is_cited(self, cause: Size) -> Bool {
  claim if @has_right_counts() { result == @has_citer(cause) }

  prove if @citers_of(cause).keys().first() is some(citer) { @has(citer, cause) }
  @counts.has(cause)
}

fn Citations.add(edit self, citer: Citer, cause: Size) {
  claim if (old self).has_right_counts() and not (old self).has(citer, cause) {
    @has_right_counts() and every other: Citer, each: Size {
      @has(other, each) == ((old self).has(other, each) or (other == citer and each == cause))
    }
  }

  @counts.get_or_insert(cause, 0) += 1
  @citers = proof_only(@citers.with_entry(cause, @citers_of(cause).with_key(citer)))
}

// Returns whether this was the last thing to cite that firing.
pub fn Citations.remove(edit self, citer: Citer, cause: Size) -> Bool {
  claim result == not @is_cited(cause)
  claim every each: Size {
    each == cause or @is_cited(each) == (old self).is_cited(each)
  }

  claim if (old self).has_right_counts() and (old self).has(citer, cause) {
    @has_right_counts() and every other: Citer, each: Size {
      @has(other, each) == ((old self).has(other, each) and not (other == citer and each == cause))
    }
  }

  @citers = proof_only(@citers.with_entry(cause, @citers_of(cause).without(citer)))
  @counts[cause] -= 1
  if @counts[cause] > 0 { return false }
  @counts.swap_remove(cause)
  true
}

pub fn Citations.add_causes(edit self, citer: Citer, causes: Set<Size>) {
  spec was_ready = (old self).has_right_counts()
    and every cause: Size { not (old self).has(citer, cause) }

  claim if was_ready {
    @has_right_counts() and every other: Citer, cause: Size {
      @has(other, cause)
        == if other == citer { causes.has(cause) } else { (old self).has(other, cause) }
    }
  }

  for cause in causes {
    invariant if was_ready {
      @has_right_counts() and every other: Citer, each: Size {
        @has(other, each)
          == if other == citer {
            causes.has(each) and not _rest.has(each)
          } else {
            (old self).has(other, each)
          }
      }
    }

    @add(citer, cause)
  }
}

pub fn Citations.add_citers(edit self, citers: Set<Citer>, cause: Size) {
  spec was_ready = (old self).has_right_counts() and not (old self).has_citer(cause)

  claim if was_ready {
    @has_right_counts() and every citer: Citer, other: Size {
      @has(citer, other)
        == if other == cause { citers.has(citer) } else { (old self).has(citer, other) }
    }
  }

  for citer in citers {
    invariant if was_ready {
      @has_right_counts() and every each: Citer, other: Size {
        @has(each, other)
          == if other == cause {
            citers.has(each) and not _rest.has(each)
          } else {
            (old self).has(each, other)
          }
      }
    }

    @add(citer, cause)
  }
}

// Adds to `uncited` each cause that this was the last to cite.
pub fn Citations.remove_causes(
  edit self,
  citer: Citer,
  causes: Set<Size>,
  edit uncited: List<Size>,
) {
  spec was_ready = (old self).has_right_counts()
    and every cause: Size { causes.has(cause) == (old self).has(citer, cause) }

  claim if was_ready {
    @has_right_counts() and every other: Citer, cause: Size {
      @has(other, cause) == (other != citer and (old self).has(other, cause))
    }
  }

  claim every cause: Size {
    causes.has(cause) or @is_cited(cause) == (old self).is_cited(cause)
  }

  claim every cause: Size {
    uncited.has(cause) == ((old uncited).has(cause) or (causes.has(cause) and not @is_cited(cause)))
  }

  for cause in causes {
    invariant if was_ready {
      @has_right_counts() and every other: Citer, each: Size {
        @has(other, each)
          == if other == citer { _rest.has(each) } else { (old self).has(other, each) }
      }
    }

    if @remove(citer, cause) { uncited.push(cause) }
  }
}

pub fn Citations.shrink_to_fit(edit self) {
  claim @has_right_counts() == (old self).has_right_counts()
  claim every cause: Size { @is_cited(cause) == (old self).is_cited(cause) }
  claim every citer: Citer, cause: Size { @has(citer, cause) == (old self).has(citer, cause) }

  @counts.shrink_to_fit()
}

pub spec fn Citations.has(self, citer: Citer, cause: Size) -> Bool { @citers_of(cause).has(citer) }

pub spec fn Citations.has_citer(self, cause: Size) -> Bool {
  any citer: Citer { @has(citer, cause) }
}

spec fn Citations.citers_of(self, cause: Size) -> SpecSet<Citer> {
  @citers.get(cause) else SpecSet<Citer>()
}

// Whether each count is right. A firing that nothing cites has no entry.
pub spec fn Citations.has_right_counts(self) -> Bool {
  every cause: Size {
    @counts.get(cause) != 0 and (@counts.get(cause) else 0) == @citers_of(cause).size()
  }
}
