// Page n makes the nth bid, which is a need and a worth.
fn winners_of(bids: [(Need, u8)]) -> List<PageNumber> {
  var auction = Auction.new()
  for page, (need, worth) in bids { auction.offer(Bid { page, need, worth }) }
  copy auction.winners()
}

test "two small pages beat a large one only if they're worth more together" {
  expect winners_of([(4, 10), (2, 6), (2, 6)]) == [1, 2]
  expect winners_of([(4, 13), (2, 6), (2, 6)]) == [0]
}

test "a tie goes to the earlier bids" {
  expect winners_of([(1, 5), (1, 5), (1, 5), (1, 5), (1, 5), (4, 20)]) == [0, 1, 2, 3]
}

// Tries every subset.
fn best_worth(bids: [(Need, u8)], registers: Int) -> Int {
  (need, worth) = bids.first() else return 0
  without = best_worth(bids[1..], registers)
  if need > registers {
    without
  } else {
    max(without, worth + best_worth(bids[1..], registers - need))
  }
}

// The search of every subset is slow on long lists.
type Bids = List<(Need, u8)> where it.size <= 24

test "the winners fit, and no set that fits is worth more" (bids: Bids) {
  winners = winners_of(bids)
  expect Set.of(winners).size == winners.size
  expect winners.sum(page => Int(bids[page].0)) <= 4
  expect winners.sum(page => Int(bids[page].1)) == best_worth(bids, 4)
}
