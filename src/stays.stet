// How long subscribers stayed, and which of them are known to have left sooner than which.

pub type Days = Int where it >= 0
pub type Status = left | current

// For a current subscriber, `days` is only how long they've stayed so far.
pub data Stay { days: Days, status: Status }

// Someone who is still here after as many days as a leaver lasted has outlasted them.
pub fn Stay.ended_before(self, other: Stay) -> Bool {
  claim if @status is :current or @days > other.days { not result }
  claim if @status is :left and @days < other.days { result }
  claim if @status is :left and @days == other.days { result == (other.status is :current) }

  @status is :left and @sort_key() < other.sort_key()
}

// In this order, those who outlasted a leaver are everyone from some position to the end.
pub fn Stay.sort_key(self) -> (Int, Bool) { (@days, @status is :current) }

// The sort key as one number.
pub fn Stay.packed(self) -> u64 {
  claim Stay.unpack(result) == self

  2 * u64(@days) + u64(@status is :current)
}

pub fn Stay.unpack(packed: u64) -> Stay {
  Stay { days: Int(packed / 2), status: if packed % 2 == 1 { :current } else { :left } }
}

pub fn are_in_order(stays: [Stay]) -> Bool {
  claim result == every i in 0..stays.size {
    every j in i..stays.size { stays[i].sort_key() <= stays[j].sort_key() }
  }

  for at in 1..stays.size {
    if stays[at].sort_key() < stays[at - 1].sort_key() { return false }
  }

  true
}

// The subscriber at the position `at` left sooner than everyone from `outlasted_from` on.
pub data Leaver { at: Size, outlasted_from: Size }

// Finds every pair that can be judged.
pub fn find_leavers(stays: [Stay]) -> List<Leaver> {
  require are_in_order(stays)

  // A current subscriber is never treated as having left.
  claim every leaver in result { leaver.at < stays.size and stays[leaver.at].status is :left }

  // Everyone who left is listed, once.
  claim result.size == stays.count(stay => stay.status is :left)
  claim every i in 1..result.size { result[i - 1].at < result[i].at }
  claim every at, stay in stays {
    if stay.status is :left {
      any leaver in result { leaver.at == at }
    }
  }

  // Each is paired with all who are known to have outlasted them, and with nobody else.
  claim every leaver in result { leaver.outlasted_from <= stays.size }
  claim every leaver in result {
    every at in 0..stays.size {
      (at >= leaver.outlasted_from) == stays[leaver.at].ended_before(stays[at])
    }
  }

  var leavers = List<Leaver>()
  for at, stay in stays {
    if stay.status is :left {
      outlasted_from = stays.partition_point(other => not stay.ended_before(other))
      leavers.push(Leaver { at, outlasted_from })
    }
  }

  leavers
}
