type Owner = u32 where it < 3
type Member = u32 where it < 6
type Step = move(Member, Owner) | remove(Member) | pop_first(Owner)

fn id(index: u32) -> Id<Int> { Id { index } }

test "chains agree with one list of pairs" (steps: List<Step>) {
  var chains = Chains<Int, Int>.new(), model = List<(u32, u32)>()
  for step in steps {
    match step {
      :move(member, owner) => {
        _ = chains.remove(id(member))
        chains.append(id(owner), id(member))
        model.retain(pair => pair.1 != member)
        model.push((owner, member))
      }
      :remove(member) => {
        expect chains.remove(id(member))?.index == model.first_where(pair => pair.1 == member)?.0
        model.retain(pair => pair.1 != member)
      }
      :pop_first(owner) => {
        first = model.find_where(pair => pair.0 == owner).map(at => model.remove(at).1)
        found = chains.first(id(owner))
        expect found?.index == first
        if found is some(member) { _ = chains.remove(member) }
      }
    }

    for owner in 0..3 {
      var members = List<u32>(), next = chains.first(id(u32(owner)))
      while next is some(member) {
        members.push(member.index)
        next = chains.after(member)
      }

      expect members == model.filter(pair => pair.0 == owner).map(pair => pair.1)
      expect members.all(member => chains.owner_of(id(member)) == id(u32(owner)))
    }
  }
}
