// How many more leavers one call list reaches than another, and that lead's margin.
import ./call_list { CallList, Customer, Cut, Rated }
import ./ranks { Keys }
import ./stays { Days }
import ./verdict { Lead }

// How two lists differ, in parts of which `whole` make one leaver. `disputed` has the leavers who
// are on just one list, and `pending` has those who may yet leave and close the gap.
data Difference { whole: i128, gap: i128, disputed: i128, pending: i128 }

// Whether this many hundredths are at least 1 + 2√D + U, for a D and a U in parts of `whole`.
spec fn is_enough(margin: Int, d: Int, u: Int, whole: Int) -> Bool {
  twice_root = (margin - 100) * whole - 100 * u
  twice_root >= 0 and twice_root * twice_root >= 200 * 200 * d * whole
}

// Whether the lead has this gap rounded down, and its margin rounded up.
spec fn is_rounded(lead: Lead, gap: Int, d: Int, u: Int, whole: Int) -> Bool {
  lead.gap * whole <= 100 * gap < (lead.gap + 1) * whole
    and lead.margin is some(margin)
    and is_enough(margin, d, u, whole)
    and not is_enough(margin - 1, d, u, whole)
}

// What the customer at a position adds to D, in parts of both lists.
spec fn on_just_one(
  at: Int,
  own: Cut,
  own_group: [Rated],
  rival: Cut,
  rival_group: [Rated],
  within: Days,
) -> Int {
  one = own_group.get(at) else return 0
  other = rival_group.get(at) else return 0
  if call_list.fate_of(one.customer.stay, within) is not :left { return 0 }

  (a, b) = (own.parts_for(one.key), rival.parts_for(other.key))
  a * rival.tied + b * own.tied - 2 * a * b
}

// Whether this is the lead of one list over another. Each group has the same customers.
pub spec fn is_exact(
  lead: Lead,
  own: CallList,
  own_group: [Rated],
  rival: CallList,
  rival_group: [Rated],
  within: Days,
) -> Bool {
  opaque

  claim if result and own.cut.tied > 0 and rival.cut.tied > 0 and lead.is_clear() {
    own.reaches_more_than(rival)
  }

  (own_left, rival_left) = (own.left * rival.cut.tied, rival.left * own.cut.tied)
  (own_open, rival_open) = (own.not_known * rival.cut.tied, rival.not_known * own.cut.tied)
  d = range_list(0, own_group.size)
    .sum(at => on_just_one(at, own.cut, own_group, rival.cut, rival_group, within))
  u = if own_left > rival_left and rival_open > own_open {
    rival_open - own_open
  } else if rival_left > own_left and own_open > rival_open {
    own_open - rival_open
  } else {
    0
  }

  is_rounded(lead, own_left - rival_left, d, u, own.cut.tied * rival.cut.tied)
}

// The gap is in hundredths of a leaver and is rounded down. Its margin is rounded up.
pub fn of(
  own: CallList,
  own_keys: Keys,
  rival: CallList,
  rival_keys: Keys,
  customers: [Customer],
  within: Days,
) -> Lead {
  spec own_group = call_list.rated(customers, own_keys.values())
  spec rival_group = call_list.rated(customers, rival_keys.values())
  claim is_exact(result, own, own_group, rival, rival_group, within)

  (own_whole, rival_whole) = (i128(own.cut.tied), i128(rival.cut.tied))
  var disputed: i128 = 0
  for at, customer in customers {
    invariant disputed == range_list(0, at)
      .sum(done => on_just_one(done, own.cut, own_group, rival.cut, rival_group, within))

    if call_list.fate_of(customer.stay, within) is not :left { continue }

    a = i128(own.cut.parts_for(own_keys.value_at(at)))
    b = i128(rival.cut.parts_for(rival_keys.value_at(at)))
    disputed += a * rival_whole + b * own_whole - 2 * a * b
  }

  gap = own.left * rival_whole - rival.left * own_whole
  more_not_known = rival.not_known * own_whole - own.not_known * rival_whole
  pending = max(gap.sign() * more_not_known, 0)
  Difference { whole: own_whole * rival_whole, gap, disputed, pending }.lead()
}

fn Difference.lead(self) -> Lead {
  require @whole > 0, @disputed >= 0, @pending >= 0
  claim is_rounded(result, @gap, @disputed, @pending, @whole)

  // A float could round the wrong way. This starts at most 2 short, and then tests exactly.
  root = Int(40_000 * @disputed / @whole).isqrt()
  var margin = Size(100 + root + 100 * @pending / @whole)
  prove root * root * @whole <= 40_000 * @disputed
  prove (margin - 101) * @whole - 100 * @pending < root * @whole
  while not @is_covered_by(margin) {
    // The search starts low enough, so it stops at the least margin that will do.
    invariant not is_enough(margin - 1, @disputed, @pending, @whole)

    margin += 1
  }

  Lead { gap: Int((100 * @gap).floor_div(@whole)), margin }
}

// Compares the squares, to avoid a root.
fn Difference.is_covered_by(self, margin: Size) -> Bool {
  require @whole > 0
  claim result == is_enough(margin, @disputed, @pending, @whole)

  room = (margin - 100) * @whole - 100 * @pending
  if room < 0 { return false }

  square = room.mul_div(room, @whole, :floor) else panic("the margin is near the root")
  square >= 40_000 * @disputed
}
