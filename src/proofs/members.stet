// Why a segment's positions pick out the stays and risks of just its own members.
part of members

// Whether it has just those of the first `end` members whose segment has this number, in order.
spec fn Segment.is_number(self, number: Int, end: Int, members: Members, details: Details) -> Bool {
  0 <= number < details.segment_names.size
    and @name == details.segment_names.key_at(number)
    and 0 <= end <= min(members.numbers.size, 1 << 32)
    and @positions == positions_in(number, end, members.numbers, details.segments)
}

spec fn positions_in(number: Int, end: Int, members: [u32], segments: [u32]) -> [u32] {
  require 0 <= end <= min(members.size, 1 << 32)
  decreases end
  claim every j, at in result {
    at < end and every i in 0..j { result[i] < at }
  }

  if end == 0 { return [] }
  earlier = positions_in(number, end - 1, members, segments)
  if segments.get(members[end - 1]) is some(own) and own == number {
    earlier + [u32(end - 1)]
  } else {
    earlier
  }
}

pub spec fn Segment.is_whole(self, members: Members, details: Details) -> Bool {
  any number in 0..details.segment_names.size {
    @is_number(number, members.numbers.size, members, details)
  }
}

pub proof fn segment_has_its_members(
  segment: Segment,
  members: Members,
  judged: [Text],
  details: Details,
  given: Risks,
) {
  require segment.is_whole(members, details), members.have_risks_from(given, judged)

  spec inside = members.numbers.filter(member => details.is_in_segment(member, segment.name))
  claim segment.positions.map(at => members.numbers.get(at) else 0) == inside
  claim members.keys_at(segment.positions) == judged.map(name => given.keys_from(name, inside))

  number = details.segment_names.position(segment.name) else 0
  prove segment.is_number(number, members.numbers.size, members, details)
  prove every end in 0..members.numbers.size + 1 {
    positions_in(number, end, members.numbers, details.segments)
        .map(at => members.numbers.get(at) else 0)
      == members.numbers[..end].filter(member => details.is_in_segment(member, segment.name))
  }
}
