// Turns risks into small whole numbers that compare in the same way.

// A higher risk means likelier to leave. Only the order matters, so any scale will do.
pub type Risk = F64 where not it.is_nan()

pub const max_risks = 1 << 15

// Returns, for each risk, how many different risks are lower.
pub fn of(risks: [Risk]) -> List<i16> {
  require risks.size <= max_risks

  var order = List.filled_by(risks.size, at => (sort_key(risks[at]), at))
  order.sort_by_int(((key, _)) => key)

  var ranks = List.filled(risks.size, i16(0)), rank: i16 = 0
  for i in 1..order.size {
    (key, at) = order[i]
    rank += i16(key != order[i - 1].0)
    ranks[at] = rank
  }

  ranks
}

// A float's bits rise with its magnitude. 0 and -0 get the same key.
fn sort_key(risk: Risk) -> Int {
  magnitude = Int(risk.abs().bits())
  if risk < 0.0 { -magnitude } else { magnitude }
}
