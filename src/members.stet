// The subscribers who are judged, who are those with a risk from every score that's judged, and the
// segments that they're in.
part proofs/members

import parallel
import ./exact
import ./lineup { Lineup }
import ./ranks { Keys }
import ./risks { Risks }
import ./roster { Details }
import ./stays { Stay }

// Each member's number in the roster, and each score's risks for them.
pub type Members { pub readonly numbers: List<u32>, pub readonly risks: List<Keys> }
  claim every keys in @risks { keys.values().size == @numbers.size }

pub spec fn Members.have_risks_from(self, given: Risks, judged: [Text]) -> Bool {
  @risks.size == judged.size
    and every at, name in judged { @risks[at].values() == given.keys_from(name, @numbers) }
}

pub spec fn Members.keys(self) -> [List<u64>] { @risks.map(one => one.values()) }

pub spec fn Members.keys_at(self, positions: [u32]) -> [List<u64>] {
  @risks.map(one => exact.pick(one.values(), positions))
}

pub spec fn Members.stays_at(self, positions: [u32], details: Details) -> [Stay] {
  details.stays_of(positions.map(at => @numbers.get(at) else 0))
}

pub fn Members.of(take given: Risks, judged: [Text]) -> Members {
  claim result.numbers == (old given).having_all(judged)
    and result.have_risks_from(old given, judged)

  numbers = given.find_having_all(judged)
  risks = parallel.map(judged, name => given.keys(name, numbers))
  Members { numbers, risks }
}

// `positions` are among the members.
pub data Segment { name: Text, positions: List<u32> }

// Returns the segments that have members, largest first.
pub fn Members.segments(self, details: Details) -> List<Segment> {
  claim every segment in result { segment.is_whole(self, details) }
  claim every member in @numbers {
    any segment in result { details.is_in_segment(member, segment.name) }
  }

  var segments = details.segment_names.map((name, _) => Segment { name, positions: [] })
  for at, member in @numbers {
    invariant every number, segment in segments { segment.is_number(number, at, self, details) }
    invariant every done in 0..at {
      details.segments.get(@numbers[done]) is some(number)
        and number < segments.size
        and segments[number].positions.size > 0
    }

    segments[details.segments[member]].positions.push(u32(at))
  }

  segments.retain(segment => not segment.positions.is_empty())
  segments.sort_by(segment => -segment.positions.size)
  segments
}

pub fn Members.lineup(self, positions: [u32], details: Details) -> Lineup {
  claim result.stays == @stays_at(positions, details)

  lineup.of(positions.size, at => Stay.unpack(details.stays[@numbers[positions[at]]]))
}
