// Counts the pairs that a score got right, wrong and tied.
import ./lineup { Lineup }
import ./prefix
import ./ranks { Entry }
import ./tile

// A pair is right if the one who left sooner had the higher risk.
pub data Tally { right: Size = 0, wrong: Size = 0, tied: Size = 0 }

pub fn Tally.pairs(self) -> Int { @right + @wrong + @tied }

pub fn Tally.net(self) -> Int { @right - @wrong }

fn Tally.add(edit self, more: Tally) {
  @right += more.right
  @wrong += more.wrong
  @tied += more.tied
}

// Each subscriber has a net, which is how many of their pairs are right, less how many are wrong.
pub data Counts { total: Tally, nets: List<i32> }

// A core checks a band of leavers at a time. Each band has to set up its own bits, so they're few.
const most_bands = 16
const shortest_band = 1 << 14

// `risk_key` takes a subscriber's position in the group. `each_leaver` is given each leaver's, with
// the pairs in which they left sooner. Tests pass a smaller `least_band`, to have several bands.
pub fn count(
  line: Lineup,
  risk_key: fn(Int) -> u64,
  each_leaver: fn(u32, Tally),
  least_band: Size = shortest_band,
) -> Counts {
  by_risk = ranks.sort(line.seats.size, seat => risk_key(line.seats[seat].at))

  var total = Tally {}, nets = List.filled(line.seats.size, i32(0))
  var rows = find_rows(line, by_risk, edit nets)
  band_size = max(rows.size.ceil_div(most_bands), least_band)
  rows.parallel_chunks(band_size, (_, edit band) => tile.compare(edit band, by_risk, tile.widest))

  each_tally(rows, by_risk, (seat, tally) => {
    at = line.seats[seat].at
    total.add(tally)
    nets[at] += i32(tally.net())
    each_leaver(at, tally)
  })

  Counts { total, nets }
}

// Returns a row for each leaver, in order of risk. Equal risks are in order of stay, so a row is
// only put above those of them that it isn't paired with.
//
// For the margins, it also finds each subscriber's net from the pairs in which they lasted longer.
simd fn find_rows(line: Lineup, by_risk: [Entry], edit nets: [i32]) -> List<tile.Row> {
  var rows = List<tile.Row>(), leavers = prefix.Counter(line.cohorts.size)
  rows.reserve(line.leaver_count)

  // Of the leavers with the current risk, how many have been seen, and how many of those left
  // before the current cohort.
  var rank: u32 = 0, cohort_at: u32 = 0, seen = 0, tied = 0
  for place, entry in by_risk {
    seat = line.seats[ranks.index_of(entry)]
    is_same_risk = ranks.rank_of(entry) == rank
    seen *= Int(is_same_risk)
    tied = if is_same_risk & (seat.cohort == cohort_at) { tied } else { seen }
    (rank, cohort_at) = (ranks.rank_of(entry), seat.cohort)

    cohort = line.cohorts[seat.cohort]
    not_higher = leavers.below(seat.cohort)
    nets[seat.at] = i32((cohort.sooner - not_higher) - (not_higher - tied))

    if cohort.outlasted_from is some(first_column) {
      rows.push(tile.Row { place: u32(place), first_column })
      leavers.add(seat.cohort)
      seen += 1
    }
  }

  rows
}

// Passes on each leaver's seat and tally. Those who outlasted a leaver and have the same risk are
// together in `by_risk`, and any other pair that isn't right is wrong.
fn each_tally(rows: [tile.Row], by_risk: [Entry], handle: fn(u32, Tally)) {
  var ties_from: Size = 0, ties_end: Size = 0
  for row in rows {
    entry = by_risk[row.place]
    rank = ranks.rank_of(entry)
    ties_from =
      skip_below(ranks.entry(rank, row.first_column), by_risk, max(ties_from, row.place + 1))
    ties_end = skip_below(ranks.entry(rank + 1, 0), by_risk, max(ties_end, ties_from))

    (right, tied) = (Int(row.above), ties_end - ties_from)
    wrong = by_risk.size - row.first_column - right - tied
    handle(ranks.index_of(entry), Tally { right, wrong, tied })
  }
}

inline fn skip_below(limit: Entry, entries: [Entry], from: Size) -> Size {
  var at = from
  while at < entries.size and entries[at] < limit { at += 1 }
  at
}
