// Finds the set of pages that's worth the most and still fits in the registers. This is a knapsack
// problem: a page that needs all four may be worth more than any other, but less than two others.

part proofs/auction

import ./hardware { PageNumber, register_count }

pub type Need = Int where 1 <= it <= register_count

pub data Bid { page: PageNumber, need: Need, worth: Size }

// A set of pages, which are the first `size` in the array, and their total worth.
type Lot {
  pages: [PageNumber; register_count] = [0; register_count],
  size: Size = 0,
  worth: Int = 0,
}

// best[n] is the best set so far that needs at most n registers.
pub type Auction { best: [Lot; register_count + 1], bids: ProofOnly<List<Bid>> = proof_only([]) }
  claim every n in 0..=register_count { is_real(@best[n], @bids, n) }
  claim every n in 0..=register_count { is_unbeaten(@best[n], @bids, n) }

// What some pages bid in all, and how many registers they asked for.
pub spec fn total_worth(bids: [Bid], pages: [PageNumber]) -> Int {
  claim result >= 0

  bids.sum(bid => if pages.has(bid.page) { Int(bid.worth) } else { 0 })
}

pub spec fn total_need(bids: [Bid], pages: [PageNumber]) -> Int {
  claim result >= 0

  bids.sum(bid => if pages.has(bid.page) { Int(bid.need) } else { 0 })
}

pub spec fn has_bid(bids: [Bid], page: PageNumber) -> Bool { bids.any(bid => bid.page == page) }

pub spec fn are_bidders(bids: [Bid], pages: [PageNumber]) -> Bool {
  every j, page in pages {
    has_bid(bids, page) and every i in 0..j { pages[i] != page }
  }
}

// Whether a lot's pages did bid what it's said to be worth, and fit in this many registers.
spec fn is_real(lot: Lot, bids: [Bid], registers: Int) -> Bool {
  lot.size <= register_count
    and are_bidders(bids, lot.pages[..lot.size])
    and total_worth(bids, lot.pages[..lot.size]) == lot.worth
    and total_need(bids, lot.pages[..lot.size]) <= registers
}

spec fn is_unbeaten(lot: Lot, bids: [Bid], registers: Int) -> Bool {
  every rival: List<PageNumber> {
    if total_need(bids, rival) <= registers { total_worth(bids, rival) <= lot.worth }
  }
}

pub spec fn Auction.offered(self) -> [Bid] { @bids }

pub fn Auction.new() -> Auction {
  claim result.offered().is_empty()

  Auction { best: [Lot {}; register_count + 1] }
}

// Each page may bid once. A bid only displaces earlier ones if that's strictly better.
pub fn Auction.offer(edit self, bid: Bid) {
  proved require not has_bid(@offered(), bid.page)
  claim @offered() == (old self).offered() + [bid]

  spec before = @best

  // Going downward builds on the smaller sets as they were before this bid.
  for registers in reverse bid.need..register_count + 1 {
    // Each lot that's done is the better of leaving this bid out and taking it.
    invariant every n in registers..=register_count {
      @best[n].worth == max(before[n].worth, before[n - bid.need].worth + bid.worth)
    }

    var lot = @best[registers - bid.need]
    proof stays_real(@best[registers], @bids, bid, registers)
    if lot.worth + bid.worth > @best[registers].worth {
      lot.pages[lot.size] = bid.page
      lot.size += 1
      lot.worth += bid.worth
      proof grows(before[registers - bid.need], lot, @bids, bid, registers)
      @best[registers] = lot
    }
  }

  prove every n in 0..=register_count { is_unbeaten(@best[n], @bids + [bid], n) } by {
    stays_unbeaten(before[n], before[max(n - bid.need, 0)], @best[n], @bids, bid, n)
  }

  @bids = proof_only(@bids + [bid])
}

// The winners fit in the registers, and no set of pages that fits bid more.
pub fn Auction.winners(self) -> [PageNumber] {
  claim are_bidders(@offered(), result), total_need(@offered(), result) <= register_count
  claim every rival: List<PageNumber> {
    if total_need(@offered(), rival) <= register_count {
      total_worth(@offered(), rival) <= total_worth(@offered(), result)
    }
  }

  @best[register_count].pages[..@best[register_count].size]
}
