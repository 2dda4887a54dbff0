// Gives each owner a list of members, in the order they were added. A member is in at most one
// list. Adding or removing one takes constant time, and no list has an allocation of its own.
//
// The claims describe a list by its members' owners and ranks. A rank only exists in proofs, and is
// higher for a member that was added later.
import ./arena { Id }

// Each list is a ring, so its last member is the one before its first.
type Link<Owner, Member> {
  owner: Id<Owner>,
  previous: Id<Member>,
  next: Id<Member>,
  rank: ProofOnly<Rank>,
}

spec data Rank { value: Int }

// Both lists are indexed by id, and only reach as far as the ids that have been used.
pub type Chains<Owner, Member> {
  firsts: List<Id<Member>?> = [],
  links: List<Link<Owner, Member>?> = [],
}
  claim every owner: Id<Owner> {
    if @head(owner) is some(first) { @owner(first) == owner }
  }
  claim every member: Id<Member> { @is_linked(member) }
  claim every member: Id<Member> {
    every other: Id<Member> { @are_in_order(member, other) }
  }

pub fn Chains.new() -> Chains<Owner, Member> {
  claim every member: Id<Member> { result.owner(member) is none }

  Chains {}
}

pub fn Chains.first(self, owner: Id<Owner>) -> Id<Member>? {
  claim if result is some(first) { @owner(first) == owner }
  claim every member: Id<Member> {
    if @owner(member) == owner {
      result is some(first) and (member == first or @rank(first) < @rank(member))
    }
  }

  try @firsts.get(owner.index)
}

// Returns none at the end of the list.
pub fn Chains.after(self, member: Id<Member>) -> Id<Member>? {
  claim @owner(member) is not none
  claim if result is some(next) {
    @owner(next) == @owner(member) and @rank(member) < @rank(next)
  }

  // It skips no member.
  claim every other: Id<Member> {
    if @owner(other) == @owner(member) and other != member and @rank(member) <= @rank(other) {
      result is some(next) and (other == next or @rank(next) < @rank(other))
    }
  }

  here = link(@links, member)
  if @first(here.owner) == here.next { none } else { here.next }
}

pub fn Chains.owner_of(self, member: Id<Member>) -> Id<Owner>? {
  claim result == @owner(member)

  (try @links.get(member.index))?.owner
}

pub fn Chains.append(edit self, owner: Id<Owner>, member: Id<Member>) {
  require @owner_of(member) is none

  claim @owner(member) == owner and @only_moved(member, old self)
  claim every other: Id<Member> {
    if (old self).owner(other) == owner { @rank(other) < @rank(member) }
  }

  first = @first(owner)
  @firsts.grow_to(Int(owner.index) + 1, none)
  @links.grow_to(Int(member.index) + 1, none)
  if first is some(next) {
    last = link(@links, next).previous
    spec rank = Rank { value: (old self).rank(last) + 1 }
    @links[member.index] = Link { owner, previous: last, next, rank: proof_only(rank) }
    link(edit @links, last).next = member
    link(edit @links, next).previous = member
  } else {
    spec rank = Rank { value: 0 }
    @firsts[owner.index] = member
    @links[member.index] = Link { owner, previous: member, next: member, rank: proof_only(rank) }
  }

  // Saying what became of each link makes the proof several times as fast.
  prove every other: Id<Owner> {
    @head(other) == if other == owner { some(first else member) } else { (old self).head(other) }
  }

  prove @owner(member) == owner and @only_moved(member, old self)
  spec last = if first is some(head) { (old self).previous(head) } else { none }
  prove every other: Id<Member> {
    @next(other)
      == if other == member {
        some(first else member)
      } else if other == last {
        some(member)
      } else {
        (old self).next(other)
      }
  }

  prove every other: Id<Member> {
    @previous(other)
      == if other == member {
        some(last else member)
      } else if other == first {
        some(member)
      } else {
        (old self).previous(other)
      }
  }

  prove @rank(member) == if last is some(before) { (old self).rank(before) + 1 } else { 0 }
}

// Takes a member out of its list, if it's in one, and returns that list's owner.
pub fn Chains.remove(edit self, member: Id<Member>) -> Id<Owner>? {
  claim result == (old self).owner(member)
  claim @owner(member) is none and @only_moved(member, old self)

  owner = try @owner_of(member)
  if @first(owner) == member { @firsts[owner.index] = @after(member) }
  Link { previous, next, .. } = link(@links, member)
  link(edit @links, previous).next = next
  link(edit @links, next).previous = previous
  @links[member.index] = none

  // Saying what became of each link makes the proof several times as fast.
  prove every other: Id<Owner> {
    @head(other)
      == if (old self).head(other) != member {
        (old self).head(other)
      } else if next == member {
        none
      } else {
        some(next)
      }
  }

  prove @owner(member) is none and @only_moved(member, old self)
  prove every other: Id<Member> {
    other == member
      or @next(other) == if other == previous { some(next) } else { (old self).next(other) }
  }

  prove every other: Id<Member> {
    other == member
      or @previous(other) == if other == next { some(previous) } else { (old self).previous(other) }
  }

  prove (old self).next(member) == next and (old self).previous(member) == previous
  owner
}

// It takes the links alone, since it's used while a ring is broken.
fn link<Owner, Member>(
  links: [Link<Owner, Member>?],
  member: Id<Member>,
) -> edit Link<Owner, Member> {
  links[member.index] else panic("the member is in a list")
}

pub spec fn Chains.owner(self, member: Id<Member>) -> Id<Owner>? {
  opaque
  @find(member)?.owner
}

pub spec fn Chains.rank(self, member: Id<Member>) -> Int {
  opaque
  if @find(member) is some(found) { found.rank.value } else { 0 }
}

// Whether every other member is where it was.
pub spec fn Chains.only_moved(self, member: Id<Member>, before: Chains<Owner, Member>) -> Bool {
  every other: Id<Member> {
    other == member or (@owner(other) == before.owner(other) and @rank(other) == before.rank(other))
  }
}

spec fn Chains.find(self, member: Id<Member>) -> Link<Owner, Member>? {
  if member.index < @links.size { @links[member.index] } else { none }
}

spec fn Chains.head(self, owner: Id<Owner>) -> Id<Member>? {
  opaque
  if owner.index < @firsts.size { @firsts[owner.index] } else { none }
}

spec fn Chains.next(self, member: Id<Member>) -> Id<Member>? {
  opaque
  @find(member)?.next
}

spec fn Chains.previous(self, member: Id<Member>) -> Id<Member>? {
  opaque
  @find(member)?.previous
}

// Its neighbors are in the same list and point back to it, and ranks rise until the ring closes.
spec fn Chains.is_linked(self, member: Id<Member>) -> Bool {
  owner = @owner(member) else return true
  first = @head(owner) else return false
  next = @next(member) else return false
  previous = @previous(member) else return false
  @owner(next) == owner
    and @previous(next) == member
    and @owner(previous) == owner
    and @next(previous) == member
    and (next == first or @rank(member) < @rank(next))
    and (member == first or @rank(first) < @rank(member))
}

// No member of the same list ranks between this one and its next, or after the last.
spec fn Chains.are_in_order(self, member: Id<Member>, other: Id<Member>) -> Bool {
  owner = @owner(member) else return true
  if @owner(other) != owner or other == member or @rank(other) < @rank(member) { return true }
  @next(member) is some(next)
    and @head(owner) != next
    and (other == next or @rank(next) < @rank(other))
}
