part of leaves

proof fn only_held_are_copied(facts: [Fact], members: [CastleId]) {
  claim copy_of(facts, members.filter(id => facts.get(id) is some(fact) and fact.target.size > 0))
    == copy_of(facts, members)

  if members.last() is some(last) { only_held_are_copied(facts, members[..members.size - 1]) }
}
