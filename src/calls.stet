// Finds what each score's call list would have reached, and what random calls would have, and
// decides whether any score has won.
import parallel
import ./call_lead
import ./call_list { CallCount, CallList, Customer, rated }
import ./ranks { Keys }
import ./stays { Days }
import ./verdict { Verdict }

pub data Plan { calls: CallCount, within: Days }

// `plan` has the calls that could be made. `leavers` and `worth`, which is in cents, are about all
// the customers. `lists` has one for each score.
pub data Comparison {
  plan: Plan,
  leavers: Size,
  worth: i128,
  lists: List<CallList>,
  random: CallList,
  verdict: Verdict,
}

// Whether it has all that's called for, about these customers. `keys` has a list for each score.
pub spec fn Comparison.is_exact_for(
  self,
  wanted: Plan,
  customers: [Customer],
  keys: [List<u64>],
) -> Bool {
  leavers = customers.filter(one => call_list.fate_of(one.stay, wanted.within) is :left)
  @plan.calls == min(wanted.calls, customers.size)
    and @plan.within == wanted.within
    and @leavers == leavers.size
    and @worth == leavers.sum(one => one.value.units)
    and @has_exact_lists(customers, keys)
    and @has_exact_leads(customers, keys)
    and is_leader(@verdict.leader, @lists)
}

// With no keys, everyone is tied.
spec fn Comparison.has_exact_lists(self, customers: [Customer], keys: [List<u64>]) -> Bool {
  @lists.size == keys.size
    and @random.is_exact_for(rated(customers, []), @plan.calls, @plan.within)
    and every score, list in @lists {
      list.is_exact_for(rated(customers, keys[score]), @plan.calls, @plan.within)
    }
}

spec fn Comparison.has_exact_leads(self, customers: [Customer], keys: [List<u64>]) -> Bool {
  best = @lists.get(@verdict.leader) else return false
  best_keys = keys.get(@verdict.leader) else return false
  own = rated(customers, best_keys)
  @verdict.over_scores.size == @lists.size == keys.size
    and call_lead.is_exact(
      @verdict.over_chance,
      best,
      own,
      @random,
      rated(customers, []),
      @plan.within,
    )
    and every score, lead in @verdict.over_scores {
      call_lead.is_exact(
        lead,
        best,
        own,
        @lists[score],
        rated(customers, keys[score]),
        @plan.within,
      )
    }
}

spec fn is_leader(leader: Int, lists: [CallList]) -> Bool {
  best = lists.get(leader) else return false
  every at, list in lists {
    if at < leader { best.reaches_more_than(list) } else { not list.reaches_more_than(best) }
  }
}

// No list gets more calls than another, and the calls never go to a score that another score, or
// chance, has matched.
pub spec fn Comparison.is_fair(self) -> Bool {
  @random.uses_exactly(@plan.calls)
    and (every list in @lists { list.uses_exactly(@plan.calls) })
    and if @verdict.winner() is some(winner) {
      @lists.get(winner) is some(best)
        and best.reaches_more_than(@random)
        and every at, list in @lists { at == winner or best.reaches_more_than(list) }
    }
}

pub fn compare(wanted: Plan, customers: [Customer], risks: [Keys]) -> Comparison {
  require customers.size > 0, risks.size > 0
  proved require every keys in risks { keys.values().size == customers.size }
  claim result.is_exact_for(wanted, customers, risks.map(keys => keys.values()))
  claim result.is_fair()

  (calls, within) = (min(wanted.calls, customers.size), wanted.within)

  // A score that ties everyone gives them all an equal share.
  flat = Keys.of(customers.size, _ => 0)
  prove rated(customers, flat.values()) == rated(customers, [])
  random = call_list.of(flat, customers, calls, within)
  lists = parallel.map(risks, keys => call_list.of(keys, customers, calls, within))

  leader = find_leader(lists)
  (best, best_keys) = (lists[leader], risks[leader])
  verdict = Verdict {
    leader,
    over_chance: call_lead.of(best, best_keys, random, flat, customers, within),
    over_scores: parallel.filled_by(lists.size, rival => {
      call_lead.of(best, best_keys, lists[rival], risks[rival], customers, within)
    }),
  }

  leavers = customers.filter(one => call_list.fate_of(one.stay, within) is :left)
  worth = leavers.sum(one => i128(one.value.units))
  Comparison { plan: Plan { calls, within }, leavers: leavers.size, worth, lists, random, verdict }
}

// The first of those that reach the most leavers.
fn find_leader(lists: [CallList]) -> Size {
  require lists.size > 0, lists.all(list => list.cut.tied > 0)
  claim is_leader(result, lists)

  var leader: Size = 0
  for at, list in lists {
    best = lists[leader]
    if i128(list.left) * best.cut.tied > i128(best.left) * list.cut.tied { leader = at }
  }

  leader
}
