// Decides which pages hold the watch registers.
//
// A page's trap can only be lifted if registers cover all of its watched bytes, so a page gets a
// register for each of its spans, or none.
//
// Time passes in rounds, each of a fixed number of needless traps. After a round, the registers go
// to the pages with the most heat, which is a running average of a page's needless traps per
// instruction. A page that holds registers doesn't trap, so nothing shows whether it's still busy.
// Its heat fades slowly instead, until a rival outbids it. If it's still busy, it then wins its
// registers back in the next round.

import ./auction { Auction, Bid }
import ./hardware { MemorySize, PageNumber, register_count }

// The heat of a page on which every instruction traps needlessly.
const full_heat = 1 << 30

type Page {
  // The page's number of spans if the registers could cover them, and otherwise 0.
  need: u8 = 0,

  // Its needless traps in this round.
  traps: u32 = 0,

  // Its heat when round `heat_round` began. A quiet page's heat halves in each round, but that's
  // only worked out when it's read, so that a round doesn't have to visit every page.
  heat: u32 = 0,
  heat_round: Int = 0,
}

pub type Planner {
  pages: List<Page>,
  pub readonly holders: List<PageNumber> = [],
  spare_registers: Size = register_count,

  // The other pages that could hold registers. Those that need n are at n - 1.
  waiting: List<Set<PageNumber>> = List.filled(register_count, Set<PageNumber>()),
  round: Int = 0,

  // The pages whose `traps` isn't 0.
  contenders: List<PageNumber> = [],
}

pub fn Planner.new(memory_size: MemorySize) -> Planner {
  Planner { pages: List.filled(hardware.page_count(memory_size), Page {}) }
}

// Records that a page's watched bytes have changed. If it held registers, it keeps them as long as
// there are enough. Call give_out_spares after the last change.
pub fn Planner.set_span_count(edit self, page: PageNumber, span_count: Int) {
  was_holder = @holders.has(page)
  if was_holder { @demote(page) }
  if @need(page) > 0 { @waiting[@need(page) - 1].swap_remove(page) }

  need = if span_count <= register_count { span_count } else { 0 }
  @pages[page].need = u8(need)
  if need == 0 { return }
  @waiting[need - 1].add(page)
  if was_holder and need <= @spare_registers { @promote(page) }
}

// Makes sure that no page is trapped while there are enough idle registers to cover it.
pub fn Planner.give_out_spares(edit self) {
  for need in 1..=register_count {
    while need <= @spare_registers and not @waiting[need - 1].is_empty() {
      @promote(@waiting[need - 1].key_at(0))
    }
  }
}

// Counts a needless trap against a page, if giving it registers could have prevented that.
pub fn Planner.blame(edit self, page: PageNumber) {
  if @need(page) == 0 or @holders.has(page) { return }
  if @pages[page].traps == 0 { @contenders.push(page) }
  @pages[page].traps += 1
}

// Ends a round in which `steps` instructions ran, and gives the registers to the hottest pages.
pub fn Planner.end_round(edit self, steps: Int) {
  require steps > 0

  // The holders bid first, and at least 1, so that the registers only move for a gain.
  var auction = Auction.new()
  for page in copy @holders {
    auction.offer(Bid { page, need: @need(page), worth: @reheat(page, steps) + 1 })
  }

  for i in 0..@contenders.size {
    page = @contenders[i]
    if @holders.has(page) { continue }
    worth = @reheat(page, steps)
    if @need(page) > 0 { auction.offer(Bid { page, need: @need(page), worth }) }
  }

  @contenders.clear()
  @round += 1
  while @holders.last() is some(page) { @demote(page) }
  for page in auction.winners() { @promote(page) }
  @give_out_spares()
}

// Works out a holder's or a contender's heat for the next round, and returns it.
fn Planner.reheat(edit self, page: PageNumber, steps: Int) -> Size {
  require steps > 0

  edit state = @pages[page]
  idle_rounds = @round - state.heat_round
  before = if idle_rounds < 32 { Int(state.heat) >> idle_rounds } else { 0 }
  heat = if state.traps == 0 {
    before - before / 8
  } else {
    (before + Int(state.traps) * full_heat / steps) / 2
  }

  state = Page { need: state.need, heat: u32(heat), heat_round: @round + 1 }
  heat
}

fn Planner.need(self, page: PageNumber) -> Int { @pages[page].need }

fn Planner.promote(edit self, page: PageNumber) {
  @waiting[@need(page) - 1].swap_remove(page)
  @holders.push(page)
  @spare_registers -= @need(page)
}

fn Planner.demote(edit self, page: PageNumber) {
  @holders.retain(holder => holder != page)
  @waiting[@need(page) - 1].add(page)
  @spare_registers += @need(page)
}
