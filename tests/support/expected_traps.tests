// What the machine's traps and registers have to be, worked out from a plain list of watches.

import watchpoints/hardware { Range, Span }
import watchpoints/machine { Machine }
import ./model { Watch }

// Expects the machine to trap every watched byte, and no more pages than it has to.
pub fn expect_tight_traps(machine: Machine, watches: [Watch]) {
  spans = machine.watch_registers.filter_map(span => span)
  for span in spans { expect not machine.is_page_trapped(span.start / 4096) }
  for page in 0..machine.memory.size.ceil_div(4096) {
    needed = plain_spans(watches.filter(watch => watch.is_on), page)
    if machine.is_page_trapped(page) {
      expect needed.size > 4 - spans.size
    } else {
      expect spans.filter(span => span.start / 4096 == page) == needed
    }
  }
}

// Expects each page that had a register, and is now trapped, not to fit beside those that kept one
// and any that a moved watch has left, and that come first.
pub fn expect_fair_losses(before: [Span?], machine: Machine, watches: [Watch], left: [Int] = []) {
  holders = before.filter_map(span => (try span).start / 4096)
  favored = holders.map(page => Int(page)) + left
  kept = machine.watch_registers.count(span => span is some(it) and favored.has(it.start / 4096))
  for page in holders {
    if machine.is_page_trapped(page) { expect kept + plain_spans(watches, page).size > 4 }
  }
}

// Splits a page's watched bytes into spans. It stops at five, which is too many.
fn plain_spans(watches: [Watch], page: Int) -> List<Span> {
  var spans = List<Span>(), at = page * 4096
  while spans.size < 5 {
    at = watches
        .filter(watch => watch.start + watch.size > at)
        .map(watch => max(watch.start, at))
        .min()
      else break
    if at >= (page + 1) * 4096 { break }
    var size = 8
    while at % size != 0 or not is_all_watched(watches, at, size) { size /= 2 }
    spans.push(Range { start: at, end: at + size })
    at += size
  }

  spans
}

fn is_all_watched(watches: [Watch], start: Int, size: Int) -> Bool {
  for at in start..start + size {
    if not watches.any(watch => watch.start <= at < watch.start + watch.size) { return false }
  }

  true
}
