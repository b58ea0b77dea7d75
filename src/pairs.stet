// Counts the pairs that a score got right, wrong and tied, by cutting them into tiles.
import parallel
import ./ranks { Risk }
import ./stays { Leaver, Stay }
import ./tile

// What a score said of one subscriber, and what happened.
pub data Prediction { risk: Risk, stay: Stay }

// A pair is right if the one who left sooner had the higher risk.
pub data Tally { right: Size = 0, wrong: Size = 0, tied: Size = 0 }

pub fn Tally.pairs(self) -> Int { @right + @wrong + @tied }

pub fn Tally.net(self) -> Int { @right - @wrong }

fn Tally.add(edit self, more: Tally) {
  @right += more.right
  @wrong += more.wrong
  @tied += more.tied
}

// One subscriber's part in the counts.
pub data Share {
  as_leaver: Tally = Tally {},  // the pairs in which they left sooner
  pairs: Size = 0,              // how many pairs they're in, on either side
  net: Int = 0,                 // how many of those are right, less how many are wrong
}

// There's a share for each prediction, in the same order.
pub data Counts { total: Tally, shares: List<Share> }

pub fn Counts.has_same_pairs_as(self, other: Counts) -> Bool {
  @shares.map(share => share.pairs) == other.shares.map(share => share.pairs)
}

// The same pairs, all tied, which is as well as tossing a coin does in the long run.
pub fn Counts.for_coin_toss(self) -> Counts {
  Counts {
    total: Tally { tied: @total.pairs() },
    shares: @shares.map(share => Share {
      as_leaver: Tally { tied: share.as_leaver.pairs() },
      pairs: share.pairs,
    }),
  }
}

// Tests use small tiles, to reach their edges with few subscribers.
pub type TileSide = Int where 1 <= it <= tile.max_side

pub fn count(predictions: [Prediction], tile_side: TileSide = tile.max_side) -> Counts {
  var order = List.filled_by(predictions.size, at => (predictions[at], at))
  order.sort_by(((prediction, _)) => prediction.stay.sort_key())

  var total = Tally {}, shares = List.filled(predictions.size, Share {})
  for i, share in find_shares(order.map(((prediction, _)) => prediction), tile_side) {
    total.add(share.as_leaver)
    shares[order[i].1] = share
  }

  Counts { total, shares }
}

fn find_shares(by_stay: [Prediction], tile_side: TileSide) -> List<Share> {
  risks = by_stay.map(prediction => prediction.risk)
  leavers = stays.find_leavers(by_stay.map(prediction => prediction.stay))

  var shares = List.filled(by_stay.size, Share {})
  for band in leavers.chunks(tile_side) { count_band(band, risks, tile_side, edit shares) }

  var outlasted: Size = 0
  for at, edit share in shares {
    while outlasted < leavers.size and leavers[outlasted].outlasted_from <= at { outlasted += 1 }
    share.pairs = share.as_leaver.pairs() + outlasted
  }

  shares
}

// Compares a band of leavers with all who outlasted them. Its tiles run on all cores.
fn count_band(band: [Leaver], risks: [Risk], tile_side: TileSide, edit shares: [Share]) {
  first = band[0].outlasted_from
  tiles = parallel.filled_by((risks.size - first).ceil_div(tile_side), index => {
    start = first + index * tile_side
    (start, count_tile(band, risks, start, min(start + tile_side, risks.size)))
  })

  for row, leaver in band {
    right = tiles.sum(((_, counts)) => Int(counts.rows[row].above))
    wrong = tiles.sum(((_, counts)) => Int(counts.rows[row].below))
    tied = risks.size - leaver.outlasted_from - right - wrong
    shares[leaver.at].as_leaver = Tally { right, wrong, tied }
    shares[leaver.at].net += right - wrong
  }

  for (start, counts) in tiles {
    for column, net in counts.column_nets { shares[start + column].net += net }
  }
}

// Ranking just this tile's risks keeps the ranks within 16 bits, however many risks there are.
fn count_tile(band: [Leaver], risks: [Risk], start: Size, end: Size) -> tile.Counts {
  var tile_risks = band.map(leaver => risks[leaver.at])
  tile_risks.extend(risks[start..end])
  tile_ranks = ranks.of(tile_risks)

  rows = List.filled_by(band.size, row => tile.Row {
    rank: tile_ranks[row],
    first_column: band[row].outlasted_from.clamp(start, end) - start,
  })

  tile.compare(rows, tile_ranks[band.size..])
}
