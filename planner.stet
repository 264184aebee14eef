// Decides which pages hold the watch registers.
//
// A page's trap can only be lifted if registers cover all of its watched bytes, so a page gets a
// register for each of its spans, or none.

import ./hardware { MemorySize, PageNumber, register_count }

// `need` is the page's number of spans if the registers could cover them, and otherwise 0.
type Page { need: u8 = 0 }

pub type Planner {
  pages: List<Page>,
  pub readonly holders: List<PageNumber> = [],
  spare_registers: Size = register_count,

  // The other pages that could hold registers. Those that need n are at n - 1.
  waiting: List<Set<PageNumber>> = List.filled(register_count, Set<PageNumber>()),
}

pub fn Planner.new(memory_size: MemorySize) -> Planner {
  Planner { pages: List.filled(hardware.page_count(memory_size), Page {}) }
}

// Records that a page's watched bytes have changed. If it held registers, it keeps them as long as
// there are enough. Call give_out_spares after the last change.
pub fn Planner.set_span_count(edit self, page: PageNumber, span_count: Int) {
  was_holder = @holders.has(page)
  if was_holder { @demote(page) }
  if @need(page) > 0 { @waiting[@need(page) - 1].swap_remove(page) }

  need = if span_count <= register_count { span_count } else { 0 }
  @pages[page].need = u8(need)
  if need == 0 { return }
  @waiting[need - 1].add(page)
  if was_holder and need <= @spare_registers { @promote(page) }
}

// Makes sure that no page is trapped while there are enough idle registers to cover it.
pub fn Planner.give_out_spares(edit self) {
  for need in 1..=register_count {
    while need <= @spare_registers and not @waiting[need - 1].is_empty() {
      @promote(@waiting[need - 1].key_at(0))
    }
  }
}

fn Planner.need(self, page: PageNumber) -> Int { @pages[page].need }

fn Planner.promote(edit self, page: PageNumber) {
  @waiting[@need(page) - 1].swap_remove(page)
  @holders.push(page)
  @spare_registers -= @need(page)
}

fn Planner.demote(edit self, page: PageNumber) {
  @holders.retain(holder => holder != page)
  @waiting[@need(page) - 1].add(page)
  @spare_registers += @need(page)
}
