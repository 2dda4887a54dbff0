// Counts, for each firing, the later ones that relied on a fact that it added.

pub type Citations {
  counts: Map<Size, Size> = Map(),
  // Which firings those are.
  citers: ProofOnly<SpecMap<Size, SpecSet<Size>>> = proof_only(SpecMap<Size, SpecSet<Size>>()),
}

pub fn Citations.new() -> Citations {
  claim result.is_exact() and every later: Size, cause: Size { not result.has(later, cause) }

  Citations {}
}

pub fn Citations.is_cited(self, cause: Size) -> Bool {
  claim if @is_exact() { result == @cite(cause) }

  @counts.has(cause)
}

// Counts the firing `later`, which has these causes.
pub fn Citations.add(edit self, later: Size, causes: Set<Size>) {
  spec was_ready = (old self).is_exact() and every cause: Size { not (old self).has(later, cause) }

  claim if was_ready {
    @is_exact() and every other: Size, cause: Size {
      @has(other, cause)
        == if other == later { causes.has(cause) } else { (old self).has(other, cause) }
    }
  }

  for cause in causes {
    invariant if was_ready {
      @is_exact() and every other: Size, each: Size {
        @has(other, each)
          == if other == later {
            causes.has(each) and not _rest.has(each)
          } else {
            (old self).has(other, each)
          }
      }
    }

    @counts.get_or_insert(cause, 0) += 1
    @citers = proof_only(@citers.with_entry(cause, citers_of(@citers, cause).with_key(later)))
  }
}

// Stops counting it, and adds to `uncited` each cause that it was the last to cite.
pub fn Citations.remove(edit self, later: Size, causes: Set<Size>, edit uncited: List<Size>) {
  spec was_ready = (old self).is_exact()
    and every cause: Size { causes.has(cause) == (old self).has(later, cause) }

  claim if was_ready {
    @is_exact() and every other: Size, cause: Size {
      @has(other, cause) == (other != later and (old self).has(other, cause))
    }
  }

  claim every cause: Size {
    uncited.has(cause) == ((old uncited).has(cause) or (causes.has(cause) and not @is_cited(cause)))
  }

  for cause in causes {
    invariant if was_ready {
      @is_exact() and every other: Size, each: Size {
        @has(other, each)
          == if other == later { _rest.has(each) } else { (old self).has(other, each) }
      }
    }

    invariant every each: Size {
      uncited.has(each)
        == ((old uncited).has(each)
          or (causes.has(each) and not _rest.has(each) and not @counts.has(each)))
    }

    @citers = proof_only(@citers.with_entry(cause, citers_of(@citers, cause).without(later)))
    @counts[cause] -= 1
    if @counts[cause] == 0 {
      @counts.swap_remove(cause)
      uncited.push(cause)
    }
  }
}

pub fn Citations.shrink_to_fit(edit self) {
  claim @is_exact() == (old self).is_exact()
  claim every later: Size, cause: Size { @has(later, cause) == (old self).has(later, cause) }

  @counts.shrink_to_fit()
}

pub spec fn Citations.has(self, later: Size, cause: Size) -> Bool {
  citers_of(@citers, cause).has(later)
}

pub spec fn Citations.cite(self, cause: Size) -> Bool {
  any later: Size { @has(later, cause) }
}

spec fn citers_of(citers: SpecMap<Size, SpecSet<Size>>, cause: Size) -> SpecSet<Size> {
  citers.get(cause) else SpecSet<Size>()
}

// Whether each count is right. A firing that nothing cites has no entry.
pub spec fn Citations.is_exact(self) -> Bool {
  every cause: Size {
    @counts.get(cause) != 0 and (@counts.get(cause) else 0) == citers_of(@citers, cause).size()
  }
}
