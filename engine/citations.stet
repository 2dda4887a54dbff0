// Counts, for each firing, the later ones that relied on a fact that it added.

pub type Citations { counts: Map<Size, Size> = Map() }

pub fn Citations.new() -> Citations { Citations {} }

pub fn Citations.is_cited(self, cause: Size) -> Bool { @counts.has(cause) }

// Counts one firing, which has these causes.
pub fn Citations.add(edit self, causes: Set<Size>) {
  for cause in causes { @counts.get_or_insert(cause, 0) += 1 }
}

// Stops counting such a firing, and adds to `uncited` each cause that it was the last to cite.
pub fn Citations.remove(edit self, causes: Set<Size>, edit uncited: List<Size>) {
  for cause in causes {
    @counts[cause] -= 1
    if @counts[cause] == 0 {
      @counts.swap_remove(cause)
      uncited.push(cause)
    }
  }
}

pub fn Citations.shrink_to_fit(edit self) { @counts.shrink_to_fit() }
