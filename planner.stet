// Decides which pages hold the watch registers.
//
// A page's trap can only be lifted if registers cover all of its watched bytes, so a page gets a
// register for each of its spans, or none.
//
// Time passes in rounds, each of a fixed number of needless traps. After a round, the registers go
// to the pages with the most heat, which is a running average of a page's needless traps per
// instruction. A page that holds registers doesn't trap, so nothing shows whether it's still busy.
// Its heat fades slowly instead, until a rival outbids it. If it's still busy, it then wins its
// registers back in the next round.
//
// A short burst of writes has as high a rate as a page that's always busy. So a holder is at first
// only believed to save as many traps a round as it was last seen to cause. That credit grows when
// it loses its registers, and its rate then shows that they were saving more. But if it's over
// twice as busy as when it was last seen, that's a new burst, and its credit starts again.

part proofs/planner

import ./auction { Auction, Bid, has_bid, total_need, total_worth }
import ./hardware { MemorySize, PageNumber, register_count }

// The heat of a page that traps needlessly once in every instruction.
const unit_heat = 1 << 30

// An instruction may make any number of writes, but a bid has to fit in a Size. So pages that trap
// over 33 million times in each instruction are all equally hot.
const max_heat_log2 = 55
const max_heat = 1 << max_heat_log2

// A quiet page's heat halves in each round, so even the hottest has none left after this many.
const rounds_to_go_cold = max_heat_log2 + 1

type Heat = Int where 0 <= it <= max_heat

// The most that a page's credit is multiplied by at a time. With less, a steady page is trapped
// more often. With more, a burst keeps its registers longer.
const credit_growth = 4

// A page that's over this many times as busy as when it last trapped is in a new burst. A steady
// page's rate varies from round to round too, so a smaller rise doesn't count.
const burst_ratio = 2

type Page {
  // The page's number of spans if the registers could cover them, and otherwise 0.
  need: u8 = 0,

  // Its needless traps in this round.
  traps: u32 = 0,

  // Its heat when round `heat_round` began. A quiet page's heat halves in each round, but that's
  // only worked out when it's read, so that a round doesn't have to visit every page.
  heat: Heat = 0,
  heat_round: Int = 0,

  // The most traps a round that it's believed to save while it holds registers.
  credit: u32 = 0,

  // The length of the round before `heat_round` if it held registers all through that, or else 0.
  held_steps: Int = 0,

  // Its needless traps per instruction, as a heat, in the last round in which it had any.
  last_rate: Heat = 0,
}

pub type Planner {
  pages: List<Page>,
  pub readonly holders: List<PageNumber> = [],
  spare_registers: Size = register_count,

  // The other pages that could hold registers. Those that need n are at n - 1.
  waiting: List<Set<PageNumber>> = List.filled(register_count, Set<PageNumber>()),
  round: Int = 0,

  // The pages whose `traps` isn't 0.
  contenders: List<PageNumber> = [],
}
  // The holders fit in the registers.
  claim are_distinct(@holders)
  claim every page in @holders { need_at(@pages, page) > 0 }
  claim @spare_registers + @holders.sum(page => need_at(@pages, page)) == register_count

  // No page is overlooked.
  claim @waiting.size == register_count, @pages.size <= hardware.address_space / hardware.page_size
  claim every n, set in @waiting {
    every page: PageNumber {
      set.has(page) == (need_at(@pages, page) == n + 1 and not @holders.has(page))
    }
  }
  claim are_distinct(@contenders)
  claim every page: PageNumber { @contenders.has(page) == (traps_at(@pages, page) > 0) }
  claim every state in @pages { state.need <= register_count and state.heat_round <= @round }

pub spec fn Planner.need_of(self, page: PageNumber) -> Int { need_at(@pages, page) }

pub spec fn Planner.traps_of(self, page: PageNumber) -> Int { traps_at(@pages, page) }

// Whether a page is trapped, but could be covered if there were enough idle registers.
pub spec fn Planner.is_waiting(self, page: PageNumber) -> Bool {
  @need_of(page) > 0 and not @holders.has(page)
}

// Whether no page is trapped while there are enough idle registers to cover it.
pub spec fn Planner.wastes_none(self) -> Bool {
  every page: PageNumber {
    if @is_waiting(page) { @need_of(page) > @spare_registers }
  }
}

pub spec fn Planner.has_same_needs(self, other: Planner) -> Bool {
  every page: PageNumber { @need_of(page) == other.need_of(page) }
}

// What the holders and contenders among some pages are worth after a round of `steps` instructions.
pub spec fn Planner.worth(self, pages: [PageNumber], steps: Int) -> Int {
  holders_worth(self, @holders, pages, steps) + rivals_worth(self, @contenders, pages, steps)
}

// How many registers those need.
pub spec fn Planner.cost(self, pages: [PageNumber]) -> Int {
  holders_cost(self, @holders, pages) + rivals_cost(self, @contenders, pages)
}

// A page's heat at the start of a round.
spec fn Page.heat_in(self, round: Int) -> Int { halved(@heat, round - @heat_round) }

// A holder's heat loses an eighth, and is at most the rate that its credit would make in this
// round. A contender's moves halfway to its rate in this round.
spec fn Page.next_heat(self, round: Int, steps: Int) -> Int {
  claim result >= 0

  heat = @heat_in(round)
  if @traps == 0 {
    min(heat - heat / 8, @credit * unit_heat / max(steps, 1))
  } else {
    (heat + min(@traps * unit_heat / max(steps, 1), max_heat)) / 2
  }
}

pub fn Planner.new(memory_size: MemorySize) -> Planner {
  claim result.holders.is_empty(), every page: PageNumber { result.need_of(page) == 0 }

  Planner { pages: List.filled(hardware.page_count(memory_size), Page {}) }
}

// Records that a page's watched bytes have changed, and takes any registers that it held. After the
// last change, call give_back and then give_out_spares.
pub fn Planner.set_span_count(edit self, page: PageNumber, span_count: Int) {
  claim @need_of(page) == if span_count <= register_count { span_count } else { 0 }
  claim every other: PageNumber {
    other == page or @need_of(other) == (old self).need_of(other)
  }

  @take_back(page)
  need_before = @need(page)
  if need_before > 0 { @waiting[need_before - 1].swap_remove(page) }

  need = if span_count <= register_count { span_count } else { 0 }
  spec before = @pages
  @pages[page].need = u8(need)
  prove @holders.sum(each => need_at(@pages, each)) == @holders.sum(each => need_at(before, each))
  if need > 0 { @waiting[need - 1].add(page) }
}

// Takes any registers that a page holds.
pub fn Planner.take_back(edit self, page: PageNumber) {
  if @holders.has(page) { @demote(page) }
}

// Gives registers to each of these pages that still fits. This has to wait for the last change,
// since a page may need more partway through than it does at the end.
pub fn Planner.give_back(edit self, pages: [PageNumber]) {
  claim @pages == old @pages, every page in old @holders { @holders.has(page) }
  claim every page in pages {
    if @is_waiting(page) { @need_of(page) > @spare_registers }
  }

  for page in pages {
    if 0 < @need(page) <= @spare_registers and not @holders.has(page) { @promote(page) }
  }
}

// Makes sure that no page is trapped while there are enough idle registers to cover it.
pub fn Planner.give_out_spares(edit self) {
  claim @wastes_none(), @pages == old @pages, @round == old @round
  claim every page in old @holders { @holders.has(page) }

  for need in 1..register_count + 1 {
    invariant @pages == old @pages, every page in old @holders { @holders.has(page) }
    invariant every page: PageNumber {
      if @is_waiting(page) { @need_of(page) >= need or @need_of(page) > @spare_registers }
    }

    while need <= @spare_registers and not @waiting[need - 1].is_empty() {
      invariant @pages == old @pages, every page in old @holders { @holders.has(page) }
      invariant every page: PageNumber {
        if @is_waiting(page) { @need_of(page) >= need or @need_of(page) > @spare_registers }
      }

      @promote(@waiting[need - 1].key_at(0))
    }
  }
}

// Counts a needless trap against a page, if giving it registers could have prevented that.
pub fn Planner.blame(edit self, page: PageNumber) {
  claim @has_same_needs(old self), @holders == old @holders
  claim every other: PageNumber {
    @traps_of(other) == (old self).traps_of(other) + Int(other == page and @is_waiting(page))
  }

  if @need(page) == 0 or @holders.has(page) { return }
  if @pages[page].traps == 0 { @contenders.push(page) }
  @pages[page].traps += 1
}

// Ends a round in which `steps` instructions ran, and gives the registers to the hottest pages.
pub fn Planner.end_round(edit self, steps: Int) {
  proved require steps > 0

  spec before = old self
  claim @has_same_needs(before), @wastes_none(), @has_reheated(before, steps)

  // No other set of pages that fits in the registers is worth more.
  claim every rival: List<PageNumber> {
    if before.cost(rival) <= register_count {
      before.worth(rival, steps) <= before.worth(@holders, steps)
    }
  }

  auction = @collect_bids(steps)
  winners = auction.winners()
  @hand_over(winners)
  proof more_pages_are_worth_more(before, winners, @holders, steps)
}

// Whether a round has passed, in which each page that neither held registers nor trapped lost half
// of its heat.
pub spec fn Planner.has_reheated(self, before: Planner, steps: Int) -> Bool {
  @round == before.round + 1
    and @pages.size == before.pages.size
    and every page, state in before.pages {
      @pages[page].traps == 0
        and @pages[page].heat_in(@round)
          == if before.holders.any(each => each == page) or state.traps > 0 {
            state.next_heat(before.round, steps)
          } else {
            state.heat_in(before.round) / 2
          }
    }
}

// Starts the next round, and returns an auction in which each holder and contender bid its heat.
fn Planner.collect_bids(edit self, steps: Int) -> Auction {
  require steps > 0

  spec before = old self
  claim @has_same_needs(before), @has_reheated(before, steps)
  claim every bid in result.offered() { @need_of(bid.page) > 0 }
  claim every pages: List<PageNumber> {
    total_worth(result.offered(), pages) == before.worth(pages, steps)
      and total_need(result.offered(), pages) == before.cost(pages)
  }

  // The holders bid first, and at least 1, so that the registers only move for a gain.
  var auction = Auction.new()
  for done, page in @holders {
    invariant is_partly_reheated(before, @pages, done, 0, steps)

    // The bids so far add up to what the first holders are worth, as the next loop goes on to use.
    invariant has_bids_so_far(before, auction.offered(), done, 0, steps)

    edit state = @pages[page]
    bid = Bid { page, need: state.need, worth: state.reheat(@round, steps) + 1 }
    proof holder_bids(before, auction.offered(), bid, done, steps)
    auction.offer(bid)
  }

  for done, page in @contenders {
    invariant is_partly_reheated(before, @pages, @holders.size, done, steps)
    invariant has_bids_so_far(before, auction.offered(), @holders.size, done, steps)

    proof contender_bids(before, auction.offered(), done, steps)
    if @holders.has(page) { continue }
    edit state = @pages[page]
    worth = state.reheat(@round, steps)
    if state.need > 0 { auction.offer(Bid { page, need: state.need, worth }) }
  }

  @contenders.clear()
  @round += 1
  auction
}

// Takes the registers back, and gives them to these pages and then to any that fit in the rest.
fn Planner.hand_over(edit self, winners: [PageNumber]) {
  proved require are_distinct(winners), every page in winners { @need_of(page) > 0 }
  claim @wastes_none(), @pages == old @pages, @round == old @round
  claim every page in winners { @holders.has(page) }

  while @holders.last() is some(page) { @demote(page) }

  for done, page in winners {
    invariant @pages == old @pages, @holders == winners[..done]

    @promote(page)
  }

  @give_out_spares()
}

// Works out a holder's or a contender's heat for the next round, and returns it.
fn Page.reheat(edit self, round: Int, steps: Int) -> Heat {
  require steps > 0, 0 <= @heat_round <= round < Int.max_value()

  // This holds however many traps there were, in however few steps.
  claim never panics
  claim result == (old self).next_heat(round, steps)
  claim @need == old @need, @traps == 0, @heat == result, @heat_round == round + 1

  // A shift does all of the halvings at once, but it can't be by as many bits as an Int has.
  idle_rounds = round - @heat_round
  before = if idle_rounds < rounds_to_go_cold { Int(@heat) >> idle_rounds } else { 0 }
  proof halving_is_a_shift(@heat, idle_rounds)
  rate = min(Int(@traps) * unit_heat / steps, max_heat)
  heat = if @traps == 0 {
    min(before - before / 8, Int(@credit) * unit_heat / steps)
  } else {
    (before + rate) / 2
  }

  self = Page {
    need: @need,
    heat,
    heat_round: round + 1,
    credit: @next_credit(round, steps, rate),
    held_steps: if @traps == 0 { steps } else { 0 },
    last_rate: if @traps == 0 { @last_rate } else { rate },
  }

  heat
}

// Returns a page's credit for the next round, given its rate in this one. Credit starts at the
// traps that the page has just caused, and only grows on evidence that it was busy while it held
// registers.
fn Page.next_credit(self, round: Int, steps: Int, rate: Heat) -> u32 {
  require steps > 0

  // A holder that didn't trap has shown nothing new.
  if @traps == 0 { return @credit }

  // It neither held registers nor trapped in the last round, so what it earned before is stale.
  if @heat_round != round { return @traps }

  // A new burst's rate says nothing of how busy the page was while it held registers.
  if rate > burst_ratio * @last_rate { return @traps }

  // If it has just lost its registers, this is what they saved in its last round with them, going
  // by its rate now. It's doubled because rounds vary in length.
  saved = i128(@traps) * @held_steps / steps
  earned = min(2 * saved, credit_growth * i128(@credit))

  // No round has more traps than a u32 holds, so that much credit is no limit at all.
  max(@traps, u32.of(earned) else u32.max_value())
}

fn Planner.need(self, page: PageNumber) -> Int { @pages[page].need }

fn Planner.promote(edit self, page: PageNumber) {
  proved require @is_waiting(page)
  claim @holders == old @holders + [page],
    @pages == old @pages,
    @spare_registers < old @spare_registers

  need = @need(page)
  @waiting[need - 1].swap_remove(page)
  @holders.push(page)
  @spare_registers -= need
}

fn Planner.demote(edit self, page: PageNumber) {
  proved require @holders.has(page)
  claim not @holders.has(page), @pages == old @pages

  need = @need(page)
  at = @holders.find(page) else panic("only a holder is demoted")
  @holders.remove(at)
  @waiting[need - 1].add(page)
  @spare_registers += need
}
