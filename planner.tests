// Each of its pages needs all four registers, and page 0 holds them.
fn planner_of(pages: Int) -> Planner {
  var planner = Planner.new(pages * 4096)
  for page in 0..pages { planner.set_span_count(page, 4) }
  planner.give_out_spares()
  planner
}

fn Planner.play_round(edit self, traps: [(Int, Int)]) {
  for (page, count) in traps {
    for _ in 0..count { @blame(page) }
  }

  @end_round(1000)
}

test "the registers stay put if no other page would gain from them" {
  var planner = planner_of(3)
  for _ in 0..3 {
    planner.play_round([])
    expect planner.holders == [0]
  }
}

test "a page's traps from long ago don't win it the registers" {
  var planner = planner_of(3)
  planner.play_round([(1, 400), (2, 300)])
  expect planner.holders == [1]
  for _ in 0..10 { planner.play_round([]) }
  planner.play_round([(2, 1)])
  expect planner.holders == [1]
}

test "a page keeps its registers when its watches change but still fit" {
  var planner = planner_of(3)
  planner.play_round([(2, 10)])
  planner.set_span_count(2, each(3, 5))
  planner.set_span_count(2, 4)
  planner.give_back([2])
  planner.give_out_spares()
  expect planner.holders == [2]
}

test "a page whose watches go or outgrow the registers during a round doesn't win any" {
  var planner = planner_of(2)
  planner.blame(1)
  planner.set_span_count(1, each(0, 5))
  planner.end_round(10)
  expect planner.holders == [0]
}

test "a page that has gone quiet never gets its heat back, however long it waits" {
  var planner = planner_of(3)
  planner.play_round([(1, 400), (2, 300)])
  for _ in 0..each(10..140) { planner.play_round([]) }
  planner.set_span_count(1, 0)
  planner.play_round([(0, 2), (2, 1)])
  expect planner.holders == [0]
}

test "a steady page beats one that's a little busier for a single round" {
  var planner = planner_of(4)
  planner.play_round([(1, 700), (2, 300)])
  planner.play_round([(2, 300)])
  expect planner.holders == [1]
  planner.set_span_count(1, 0)
  planner.play_round([(2, 300), (3, 400)])
  expect planner.holders == [2]
}

// Gives page 1 a round, by default at full speed, and counts the rounds for which it then keeps the
// registers from page 0, which traps once in a thousand steps.
fn Planner.stay_after_burst(edit self, steps: Int = 256) -> Int {
  for _ in 0..256 { @blame(1) }
  @end_round(steps)

  var rounds = 0
  while @holders == [1] {
    for _ in 0..256 { @blame(0) }
    @end_round(256_000)
    rounds += 1
  }

  rounds
}

test "a page that's still busy after losing its registers keeps them longer the next time" {
  var planner = planner_of(2)
  stays = [planner.stay_after_burst(), planner.stay_after_burst(), planner.stay_after_burst()]
  expect 1 <= stays[0] <= 3 and stays[0] < stays[1] < stays[2]
}

test "a page that's quiet for a round after losing its registers gets a short stay the next time" {
  var planner = planner_of(2)
  for _ in 0..3 {
    expect 1 <= planner.stay_after_burst() <= 3
    planner.play_round([])
  }
}

test "a page that comes back over twice as busy is a new burst, and gets a short stay" {
  var planner = planner_of(2)
  for steps in [25_600, 2560, 256] { expect 1 <= planner.stay_after_burst(steps) <= 3 }
}

test "the most traps that a round can have fit in a page's heat, even in one step" {
  var page = Page { need: 1 }
  for round in 0..100 {
    page.traps = u32.max_value()
    expect max_heat / 2 <= page.reheat(round, 1) <= max_heat
  }
}
