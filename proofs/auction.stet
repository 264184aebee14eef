// What one more bid does to the best lots.

part of auction

pub proof fn one_more_bid(bids: [Bid], bid: Bid, pages: [PageNumber]) {
  claim total_worth(bids + [bid], pages)
    == total_worth(bids, pages) + if pages.has(bid.page) { Int(bid.worth) } else { 0 }
  claim total_need(bids + [bid], pages)
    == total_need(bids, pages) + if pages.has(bid.page) { Int(bid.need) } else { 0 }
}

proof fn stays_real(lot: Lot, bids: [Bid], bid: Bid, registers: Int) {
  require is_real(lot, bids, registers), not has_bid(bids, bid.page)
  claim is_real(lot, bids + [bid], registers)

  one_more_bid(bids, bid, lot.pages[..lot.size])
}

proof fn grows(lot: Lot, grown: Lot, bids: [Bid], bid: Bid, registers: Int) {
  require is_real(lot, bids, registers - bid.need), not has_bid(bids, bid.page)
  require grown.size <= register_count, grown.worth == lot.worth + bid.worth
  require grown.pages[..grown.size] == lot.pages[..lot.size] + [bid.page]
  claim is_real(grown, bids + [bid], registers)

  spec pages = lot.pages[..lot.size]
  prove every other in bids {
    (pages + [bid.page]).has(other.page) == pages.has(other.page)
  }

  prove total_worth(bids, pages + [bid.page]) == total_worth(bids, pages)
  prove total_need(bids, pages + [bid.page]) == total_need(bids, pages)
  one_more_bid(bids, bid, pages + [bid.page])
}

// A rival either leaves the new bid out, or has it and fits the rest in fewer registers.
proof fn stays_unbeaten(
  without: Lot,
  smaller: Lot,
  best: Lot,
  bids: [Bid],
  bid: Bid,
  registers: Int,
) {
  require is_unbeaten(without, bids, registers), best.worth >= without.worth
  require if bid.need <= registers {
    is_unbeaten(smaller, bids, registers - bid.need) and best.worth >= smaller.worth + bid.worth
  }

  claim is_unbeaten(best, bids + [bid], registers)

  prove every rival: List<PageNumber> {
    if total_need(bids + [bid], rival) <= registers {
      total_worth(bids + [bid], rival) <= best.worth
    }
  } by {
    one_more_bid(bids, bid, rival)
  }
}
