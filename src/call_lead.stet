// How many more leavers one call list reaches than another, and that lead's margin.
import ./call_list { CallList, Customer }
import ./ranks { Keys }
import ./stays { Days }
import ./uncertainty { Lead }

// How two lists differ, in parts of which `whole` make one leaver. `disputed` has the leavers who
// are on just one list, and `pending` has those who may yet leave and close the gap.
data Difference { whole: i128, gap: i128, disputed: i128, pending: i128 }

// The gap is in hundredths of a leaver and is rounded down. Its margin is rounded up.
pub fn of(
  own: CallList,
  own_keys: Keys,
  rival: CallList,
  rival_keys: Keys,
  customers: [Customer],
  within: Days,
) -> Lead {
  (own_whole, rival_whole) = (i128(own.cut.tied), i128(rival.cut.tied))
  var disputed: i128 = 0
  for at, customer in customers {
    if call_list.fate_of(customer.stay, within) is not :left { continue }

    a = i128(own.cut.parts_for(own_keys.value_at(at)))
    b = i128(rival.cut.parts_for(rival_keys.value_at(at)))
    disputed += a * rival_whole + b * own_whole - 2 * a * b
  }

  gap = own.left * rival_whole - rival.left * own_whole
  more_not_known = rival.not_known * own_whole - own.not_known * rival_whole
  pending = max(gap.sign() * more_not_known, 0)
  Difference { whole: own_whole * rival_whole, gap, disputed, pending }.lead()
}

fn Difference.lead(self) -> Lead {
  // A float could round the wrong way. This starts at most 2 short, and then tests exactly.
  root = Int(40_000 * @disputed / @whole).isqrt()
  var margin = Size(100 + root + 100 * @pending / @whole)
  while not @is_covered_by(margin) { margin += 1 }
  Lead { gap: Int((100 * @gap).floor_div(@whole)), margin }
}

// Whether this many hundredths are at least 1 + 2√D + U, where D is disputed and U is pending.
fn Difference.is_covered_by(self, margin: Size) -> Bool {
  room = (margin - 100) * @whole - 100 * @pending
  if room < 0 { return false }

  square = room.mul_div(room, @whole, :floor) else panic("the margin is near the root")
  square >= 40_000 * @disputed
}
