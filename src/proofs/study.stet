// What a group's counts are, in terms of the members.
part of study

spec fn Group.is_of_all(self, members: Members, details: Details) -> Bool {
  @is_exact_for(details.stays_of(members.numbers), members.risks.map(keys => keys.values()))
}

spec fn Group.is_of_some(self, positions: [u32], members: Members, details: Details) -> Bool {
  @is_exact_for(
    details.stays_of(positions.map(at => members.numbers.get(at) else 0)),
    members.risks.map(keys => exact.pick(keys.values(), positions)),
  )
}
