// What one more bid does to the best lots.

part of auction

proof fn stays_real(lot: Lot, bids: [Bid], bid: Bid, registers: Int) {
  require is_real(lot, bids, registers), not has_bid(bids, bid.page)
  claim is_real(lot, bids + [bid], registers)
}

proof fn grows(lot: Lot, grown: Lot, bids: [Bid], bid: Bid, registers: Int) {
  require is_real(lot, bids, registers - bid.need), not has_bid(bids, bid.page)
  require grown.size <= register_count, grown.worth == lot.worth + bid.worth
  require grown.pages[..grown.size] == lot.pages[..lot.size] + [bid.page]
  claim is_real(grown, bids + [bid], registers)

  spec pages = lot.pages[..lot.size]
  prove every other in bids {
    (pages + [bid.page]).has(other.page) == pages.has(other.page)
  }
}

// A rival either leaves the new bid out, or has it and fits the rest in fewer registers.
proof fn stays_unbeaten(
  without: Lot,
  smaller: Lot,
  best: Lot,
  bids: [Bid],
  bid: Bid,
  registers: Int,
) {
  require is_unbeaten(without, bids, registers), best.worth >= without.worth
  require if bid.need <= registers {
    is_unbeaten(smaller, bids, registers - bid.need) and best.worth >= smaller.worth + bid.worth
  }

  claim is_unbeaten(best, bids + [bid], registers)
}
