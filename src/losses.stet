// Says who each of a score's costliest surprises was.
import ./exact
import ./lineup { Lineup }
import ./names { Names }
import ./pairs { Counts }
import ./roster { Details }
import ./stays { Stay }
import ./subscribers { Subscriber }
import ./surprises { Surprise }

pub data Loss { id: Text, subscriber: Subscriber, surprise: Surprise }

pub spec fn are_leavers(losses: [Loss]) -> Bool {
  every loss in losses { loss.subscriber.stay.status is :left }
}

pub spec fn were_missed(losses: [Loss], stays: [Stay], keys: [u64]) -> Bool {
  every loss in losses { loss.surprise.is_real_in(exact.people(stays, keys)) }
}

// `numbers` has the number in the roster of each subscriber in the lineup.
pub fn find_losses(
  line: Lineup,
  counts: Counts,
  numbers: [u32],
  ids: Names,
  details: Details,
  limit: Size,
) -> List<Loss> {
  claim if line.stays == details.stays_of(numbers) { are_leavers(result) }
  claim every keys: List<u64> {
    if counts.are_exact(line, keys) { were_missed(result, line.stays, keys) }
  }

  found = surprises.costliest(line, counts, at => details.values[numbers[at]], limit)
  var losses = List<Loss>()
  for surprise in found {
    at = numbers[surprise.at]
    losses.push(Loss { id: ids.name(at), subscriber: details.subscriber(at), surprise })
  }

  losses
}
