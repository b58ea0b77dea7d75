// Finds what each score's call list would have reached, and what random calls would have.
import parallel
import ./call_list { CallCount, CallList, Customer }
import ./ranks { Keys }
import ./stays { Days }

pub data Plan { calls: CallCount, within: Days }

// `plan` has the calls that could be made. `leavers` and `worth`, which is in cents, are about all
// the customers. `lists` has one for each score.
pub data Comparison {
  plan: Plan,
  leavers: Size,
  worth: i128,
  lists: List<CallList>,
  random: CallList,
}

pub fn compare(wanted: Plan, customers: [Customer], risks: [Keys]) -> Comparison {
  require customers.size > 0

  (calls, within) = (min(wanted.calls, customers.size), wanted.within)

  // A score that ties everyone gives them all an equal share.
  flat = Keys.of(customers.size, _ => 0)
  random = call_list.of(flat, customers, calls, within)
  lists = parallel.map(risks, keys => call_list.of(keys, customers, calls, within))

  leavers = customers.filter(one => call_list.fate_of(one.stay, within) is :left)
  worth = leavers.sum(one => i128(one.value.units))
  Comparison { plan: Plan { calls, within }, leavers: leavers.size, worth, lists, random }
}
