// Gives each owner a list of members, in the order they were added. A member is in at most one
// list. Adding or removing one takes constant time, and no list has an allocation of its own.
import ./arena { Id }

// Each list is a ring, so its last member is the one before its first.
type Link<Owner, Member> { owner: Id<Owner>, previous: Id<Member>, next: Id<Member> }

// Both lists are indexed by id, and only reach as far as the ids that have been used.
pub type Chains<Owner, Member> {
  firsts: List<Id<Member>?> = [],
  links: List<Link<Owner, Member>?> = [],
}

pub fn Chains.new() -> Chains<Owner, Member> { Chains {} }

pub fn Chains.first(self, owner: Id<Owner>) -> Id<Member>? { try @firsts.get(owner.index) }

// Returns none at the end of the list.
pub fn Chains.after(self, member: Id<Member>) -> Id<Member>? {
  link = @link(member)
  if @first(link.owner) == link.next { none } else { link.next }
}

pub fn Chains.owner_of(self, member: Id<Member>) -> Id<Owner>? {
  (try @links.get(member.index))?.owner
}

pub fn Chains.each(self, owner: Id<Owner>, visit: fn(Id<Member>)) {
  var next = @first(owner)
  while next is some(member) {
    visit(member)
    next = @after(member)
  }
}

pub fn Chains.append(edit self, owner: Id<Owner>, member: Id<Member>) {
  require @owner_of(member) is none

  @firsts.grow_to(Int(owner.index) + 1, none)
  @links.grow_to(Int(member.index) + 1, none)
  first = @first(owner) else {
    @firsts[owner.index] = member
    @links[member.index] = Link { owner, previous: member, next: member }
    return
  }

  last = @link(first).previous
  @links[member.index] = Link { owner, previous: last, next: first }
  @link(last).next = member
  @link(first).previous = member
}

// Takes a member out of its list, if it's in one, and returns that list's owner.
pub fn Chains.remove(edit self, member: Id<Member>) -> Id<Owner>? {
  owner = try @owner_of(member)
  if @first(owner) == member { @firsts[owner.index] = @after(member) }
  Link { previous, next, .. } = @link(member)
  @link(previous).next = next
  @link(next).previous = previous
  @links[member.index] = none
  owner
}

pub fn Chains.pop_first(edit self, owner: Id<Owner>) -> Id<Member>? {
  member = try @first(owner)
  _ = @remove(member)
  member
}

fn Chains.link(self, member: Id<Member>) -> edit Link<Owner, Member> {
  @links[member.index] else panic("the member is in a list")
}
