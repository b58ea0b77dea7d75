// Shares some calls among a score's riskiest subscribers, and adds up what became of them.
import sorted/numbers
import ./ranks { Keys }
import ./stays { Days, Stay }
import ./subscribers { Money }

pub type CallCount = Int where it >= 1

pub data Customer { stay: Stay, value: Money }

pub type Fate = left | stayed | not_known

pub fn fate_of(stay: Stay, within: Days) -> Fate {
  match stay.status {
    :left => if stay.days <= within { :left } else { :stayed }
    :current => if stay.days < within { :not_known } else { :stayed }
  }
}

// Where a list ends. The `tied` subscribers whose risk has this key share the last `spare` calls.
pub data Cut { key: u64, tied: Size, spare: Size }

// Shares are counted in parts, of which `tied` make one call, so that they're exact.
pub fn Cut.parts_for(self, key: u64) -> Size {
  if key > @key { @tied } else if key == @key { @spare } else { 0 }
}

fn find_cut(keys: Keys, size: Size, calls: CallCount) -> Cut {
  require calls <= size

  var rising = List.filled_by(size, at => keys.value_at(at))
  numbers.sort_u64s(edit rising)
  key = rising[size - calls]
  Cut {
    key,
    tied: rising.count(other => other == key),
    spare: calls - rising.count(other => other > key),
  }
}

// The sums of a list's shares, in the cut's parts. `value` has each leaver's parts times their
// contract's cents.
pub data CallList { cut: Cut, left: Int, stayed: Int, not_known: Int, value: i128 }

pub fn of(keys: Keys, customers: [Customer], calls: CallCount, within: Days) -> CallList {
  require calls <= customers.size

  cut = find_cut(keys, customers.size, calls)
  var left = 0, stayed = 0, not_known = 0, value: i128 = 0
  for at, customer in customers {
    parts = cut.parts_for(keys.value_at(at))
    match fate_of(customer.stay, within) {
      :left => {
        left += parts
        value += i128(parts) * customer.value.units
      }
      :stayed => stayed += parts
      :not_known => not_known += parts
    }
  }

  CallList { cut, left, stayed, not_known, value }
}
