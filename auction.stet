// Finds the set of pages that's worth the most and still fits in the registers. This is a knapsack
// problem: a page that needs all four may be worth more than any other, but less than two others.

import ./hardware { PageNumber, register_count }

pub type Need = Int where 1 <= it <= register_count

pub data Bid { page: PageNumber, need: Need, worth: Size }

// A set of pages, which are the first `size` in the array, and their total worth.
type Lot {
  pages: [PageNumber; register_count] = [0; register_count],
  size: Size = 0,
  worth: Int = 0,
}

// best[n] is the best set so far that needs at most n registers.
pub type Auction { best: [Lot; register_count + 1] }

pub fn Auction.new() -> Auction { Auction { best: [Lot {}; register_count + 1] } }

// Each page may bid once. A bid only displaces earlier ones if that's strictly better.
pub fn Auction.offer(edit self, bid: Bid) {
  // Going downward builds on the smaller sets as they were before this bid.
  for registers in reverse bid.need..register_count + 1 {
    var lot = @best[registers - bid.need]
    if lot.worth + bid.worth > @best[registers].worth {
      lot.pages[lot.size] = bid.page
      lot.size += 1
      lot.worth += bid.worth
      @best[registers] = lot
    }
  }
}

pub fn Auction.winners(self) -> [PageNumber] {
  @best[register_count].pages[..@best[register_count].size]
}
