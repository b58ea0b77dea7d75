// Why a group that's exact for a segment's positions is about just that segment's members.
part of study

proof fn groups_are_of_their_own_members(
  segments: [Segment],
  members: Members,
  judged: [Text],
  details: Details,
  given: Risks,
) {
  require members.have_risks_from(given, judged)
  require every segment in segments { segment.is_whole(members, details) }
  claim every segment in segments {
    every group: Group {
      if group.is_of_some(segment.positions, members, details) {
        group.is_about(
          members.numbers.filter(member => details.is_in_segment(member, segment.name)),
          judged,
          details,
          given,
        )
      }
    }
  } by {
    segment_has_its_members(segment, members, judged, details, given)
  }
}
