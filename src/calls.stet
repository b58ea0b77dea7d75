// Finds what each score's call list would have reached, and what random calls would have, and
// decides whether any score has won.
import parallel
import ./call_lead
import ./call_list { CallCount, CallList, Customer }
import ./ranks { Keys }
import ./stays { Days }
import ./verdict { Verdict }

pub data Plan { calls: CallCount, within: Days }

// `plan` has the calls that could be made. `leavers` and `worth`, which is in cents, are about all
// the customers. `lists` has one for each score. In the verdict, random calls are the coin toss.
pub data Comparison {
  plan: Plan,
  leavers: Size,
  worth: i128,
  lists: List<CallList>,
  random: CallList,
  verdict: Verdict,
}

pub fn compare(wanted: Plan, customers: [Customer], risks: [Keys]) -> Comparison {
  require customers.size > 0, risks.size > 0

  (calls, within) = (min(wanted.calls, customers.size), wanted.within)

  // A score that ties everyone gives them all an equal share.
  flat = Keys.of(customers.size, _ => 0)
  random = call_list.of(flat, customers, calls, within)
  lists = parallel.map(risks, keys => call_list.of(keys, customers, calls, within))

  leader = find_leader(lists)
  (best, best_keys) = (lists[leader], risks[leader])
  verdict = Verdict {
    leader,
    over_coin: call_lead.of(best, best_keys, random, flat, customers, within),
    over_scores: parallel.filled_by(lists.size, rival => {
      call_lead.of(best, best_keys, lists[rival], risks[rival], customers, within)
    }),
  }

  leavers = customers.filter(one => call_list.fate_of(one.stay, within) is :left)
  worth = leavers.sum(one => i128(one.value.units))
  Comparison { plan: Plan { calls, within }, leavers: leavers.size, worth, lists, random, verdict }
}

// The first of those that reach the most leavers.
fn find_leader(lists: [CallList]) -> Size {
  var leader: Size = 0
  for at, list in lists {
    best = lists[leader]
    if i128(list.left) * best.cut.tied > i128(best.left) * list.cut.tied { leader = at }
  }

  leader
}
