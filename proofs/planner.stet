// The terms and lemmas that tie a round's auction to the pages' heat.

part of planner

spec fn need_at(pages: [Page], page: PageNumber) -> Int {
  if page < pages.size { pages[page].need } else { 0 }
}

spec fn traps_at(pages: [Page], page: PageNumber) -> Int {
  if page < pages.size { pages[page].traps } else { 0 }
}

spec fn are_distinct(pages: [PageNumber]) -> Bool {
  every j in 0..pages.size {
    every i in 0..j { pages[i] != pages[j] }
  }
}

spec fn halved(heat: Heat, times: Int) -> Int {
  claim 0 <= result <= heat

  if times <= 0 { heat } else { halved(heat, times - 1) / 2 }
}

proof fn halving_is_a_shift(heat: Heat, times: Int) {
  require times >= 0
  claim halved(heat, times) == if times < rounds_to_go_cold { Int(heat) >> times } else { 0 }

  if times > 0 { halving_is_a_shift(heat, times - 1) }
}

spec fn Planner.next_heat(self, page: PageNumber, steps: Int) -> Int {
  opaque

  claim result >= 0

  if page < @pages.size { @pages[page].next_heat(@round, steps) } else { 0 }
}

spec fn holders_worth(
  planner: Planner,
  holders: [PageNumber],
  pages: [PageNumber],
  steps: Int,
) -> Int {
  holders.sum(page => if pages.has(page) { planner.next_heat(page, steps) + 1 } else { 0 })
}

spec fn rivals_worth(
  planner: Planner,
  contenders: [PageNumber],
  pages: [PageNumber],
  steps: Int,
) -> Int {
  contenders.sum(page => if pages.has(page) and planner.is_waiting(page) {
    planner.next_heat(page, steps)
  } else {
    0
  })
}

spec fn holders_cost(planner: Planner, holders: [PageNumber], pages: [PageNumber]) -> Int {
  holders.sum(page => if pages.has(page) { planner.need_of(page) } else { 0 })
}

spec fn rivals_cost(planner: Planner, contenders: [PageNumber], pages: [PageNumber]) -> Int {
  contenders.sum(page => if pages.has(page) and planner.is_waiting(page) {
    planner.need_of(page)
  } else {
    0
  })
}

// Whether a page is among the first so many holders, or is one of the first so many contenders.
spec fn has_had_its_turn(planner: Planner, page: Int, holders: Int, contenders: Int) -> Bool {
  (any i in 0..min(holders, planner.holders.size) { planner.holders[i] == page })
    or any i in 0..min(contenders, planner.contenders.size) { planner.contenders[i] == page }
}

spec fn is_partly_reheated(
  before: Planner,
  pages: [Page],
  holders: Int,
  contenders: Int,
  steps: Int,
) -> Bool {
  pages.size == before.pages.size and every page, state in pages {
    if has_had_its_turn(before, page, holders, contenders) {
      state.need == before.pages[page].need
        and state.traps == 0
        and state.heat_round == before.round + 1
        and state.heat == before.pages[page].next_heat(before.round, steps)
    } else {
      state == before.pages[page]
    }
  }
}

spec fn has_bids_so_far(
  before: Planner,
  bids: [Bid],
  holders: Int,
  contenders: Int,
  steps: Int,
) -> Bool {
  0 <= holders <= before.holders.size
    and 0 <= contenders <= before.contenders.size
    and (every bid in bids {
      before.need_of(bid.page) > 0 and has_had_its_turn(before, bid.page, holders, contenders)
    })
    and every pages: List<PageNumber> {
      adds_up(
        before,
        bids,
        before.holders[..holders],
        before.contenders[..contenders],
        pages,
        steps,
      )
    }
}

spec fn adds_up(
  before: Planner,
  bids: [Bid],
  holders: [PageNumber],
  contenders: [PageNumber],
  pages: [PageNumber],
  steps: Int,
) -> Bool {
  total_worth(bids, pages)
      == holders_worth(before, holders, pages, steps)
        + rivals_worth(before, contenders, pages, steps)
    and total_need(bids, pages)
      == holders_cost(before, holders, pages) + rivals_cost(before, contenders, pages)
}

proof fn holder_bids(before: Planner, bids: [Bid], bid: Bid, done: Int, steps: Int) {
  require has_bids_so_far(before, bids, done, 0, steps), done < before.holders.size
  require bid.page == before.holders[done], bid.need == before.need_of(bid.page)
  require bid.worth == before.next_heat(bid.page, steps) + 1
  claim not has_bid(bids, bid.page), has_bids_so_far(before, bids + [bid], done + 1, 0, steps)
}

proof fn contender_bids(before: Planner, bids: [Bid], done: Int, steps: Int) {
  require has_bids_so_far(before, bids, before.holders.size, done, steps),
    done < before.contenders.size

  spec page = before.contenders[done]
  claim if not before.is_waiting(page) {
    has_bids_so_far(before, bids, before.holders.size, done + 1, steps)
  }

  claim if before.is_waiting(page) { not has_bid(bids, page) }
  claim every bid: Bid {
    if before.is_waiting(page)
        and bid.page == page
        and bid.need == before.need_of(page)
        and bid.worth == before.next_heat(page, steps) {
      has_bids_so_far(before, bids + [bid], before.holders.size, done + 1, steps)
    }
  }
}

proof fn more_pages_are_worth_more(
  planner: Planner,
  fewer: [PageNumber],
  more: [PageNumber],
  steps: Int,
) {
  require every page in fewer { more.has(page) }
  claim planner.worth(fewer, steps) <= planner.worth(more, steps)
}
