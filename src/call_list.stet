// Shares some calls among a score's riskiest subscribers, and adds up what became of them.
part proofs/call_list

import sorted/numbers
import ./ranks { Keys }
import ./stays { Days, Stay }
import ./subscribers { Money }

pub type CallCount = Int where it >= 1

pub data Customer { stay: Stay, value: Money }

pub type Fate = left | stayed | not_known

pub fn fate_of(stay: Stay, within: Days) -> Fate {
  claim (result is :left) == (stay.status is :left and stay.days <= within)
  claim (result is :not_known) == (stay.status is :current and stay.days < within)

  // Nobody is said to have stayed before that many days have passed.
  claim if result is :stayed { stay.days >= within }

  match stay.status {
    :left => if stay.days <= within { :left } else { :stayed }
    :current => if stay.days < within { :not_known } else { :stayed }
  }
}

// Where a list ends. The `tied` subscribers whose risk has this key share the last `spare` calls.
pub data Cut { key: u64, tied: Size, spare: Size }

// Whether those above the cut, and some or all of those at it, take just this many calls.
pub spec fn Cut.is_right_for(self, keys: [u64], calls: Int) -> Bool {
  @tied == keys.count(key => key == @key)
    and 0 < @spare <= @tied
    and keys.count(key => key > @key) + @spare == calls
}

// Shares are counted in parts, of which `tied` make one call, so that they're exact.
pub fn Cut.parts_for(self, key: u64) -> Size {
  claim if key > @key { result == @tied }
  claim if key == @key { result == @spare }
  claim if key < @key { result == 0 }

  if key > @key { @tied } else if key == @key { @spare } else { 0 }
}

fn find_cut(keys: Keys, size: Size, calls: CallCount) -> Cut {
  require calls <= size
  proved require keys.values().size == size
  claim result.is_right_for(keys.values(), calls)

  var rising = List.filled_by(size, at => keys.value_at(at))
  prove rising == keys.values()
  numbers.sort_u64s(edit rising)
  key = rising[size - calls]
  proof cut_is_among_the_tied(rising, size - calls)
  Cut {
    key,
    tied: rising.count(other => other == key),
    spare: calls - rising.count(other => other > key),
  }
}

// The sums of a list's shares, in the cut's parts. `value` has each leaver's parts times their
// contract's cents.
pub data CallList { cut: Cut, left: Int, stayed: Int, not_known: Int, value: i128 }

// A customer, and the key of their risk.
pub data Rated { customer: Customer, key: u64 }

pub spec fn rated(customers: [Customer], keys: [u64]) -> [Rated] {
  opaque

  claim result.size == customers.size
  claim every at, one in result {
    one == Rated { customer: customers[at], key: keys.get(at) else 0 }
  }

  range_list(0, customers.size)
    .map(at => Rated { customer: customers[at], key: keys.get(at) else 0 })
}

spec fn Cut.parts_with(self, fate: Fate, group: [Rated], within: Days) -> Int {
  group.sum(one => if fate_of(one.customer.stay, within) == fate { @parts_for(one.key) } else { 0 })
}

spec fn Cut.value_reached(self, group: [Rated], within: Days) -> Int {
  group.sum(one => {
    Rated { customer, key } = one
    if fate_of(customer.stay, within) is :left { @parts_for(key) * customer.value.units } else { 0 }
  })
}

// Whether the list has the group's riskiest, and each of its sums adds up their shares.
pub spec fn CallList.is_exact_for(self, group: [Rated], calls: Int, within: Days) -> Bool {
  @cut.is_right_for(group.map(one => one.key), calls)
    and @left == @cut.parts_with(:left, group, within)
    and @stayed == @cut.parts_with(:stayed, group, within)
    and @not_known == @cut.parts_with(:not_known, group, within)
    and @value == @cut.value_reached(group, within)
}

pub spec fn CallList.uses_exactly(self, calls: Int) -> Bool {
  @cut.tied > 0 and @left + @stayed + @not_known == calls * @cut.tied
}

pub spec fn CallList.reaches_more_than(self, other: CallList) -> Bool {
  @left * other.cut.tied > other.left * @cut.tied
}

pub fn of(keys: Keys, customers: [Customer], calls: CallCount, within: Days) -> CallList {
  require calls <= customers.size
  proved require keys.values().size == customers.size

  spec group = rated(customers, keys.values())
  claim result.is_exact_for(group, calls, within)
  claim result.uses_exactly(calls)

  cut = find_cut(keys, customers.size, calls)
  var left = 0, stayed = 0, not_known = 0, value: i128 = 0
  for at, customer in customers {
    invariant left == cut.parts_with(:left, group[..at], within)
    invariant stayed == cut.parts_with(:stayed, group[..at], within)
    invariant not_known == cut.parts_with(:not_known, group[..at], within)
    invariant value == cut.value_reached(group[..at], within)
    invariant left + stayed + not_known == keys.values()[..at].sum(key => cut.parts_for(key))

    parts = cut.parts_for(keys.value_at(at))
    match fate_of(customer.stay, within) {
      :left => {
        left += parts
        value += i128(parts) * customer.value.units
      }
      :stayed => stayed += parts
      :not_known => not_known += parts
    }
  }

  prove group.map(one => one.key) == keys.values()
  proof shares_add_up(cut, keys.values())
  CallList { cut, left, stayed, not_known, value }
}
