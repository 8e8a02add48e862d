// Marks that have no pause behind them.

import ./script { Arrival, Script, spurt }

test "a stall's delay is taken back, though the sender marks every item or every second one" {
  step = each(1, 2)
  var arrivals = spurt([0; 1000])
  for at in 500..515 { arrivals[at].arrived = 10_300 }
  var script = Script(arrivals), skips = List<Int>()
  while not script.is_over() {
    now = script.now
    for next in script.arrivals {
      if next.arrived > now { break }
      if next.sequence % step == 0 { script.buffer.mark_pause(after: next.sequence) }
    }

    if script.tick() is :skip(_, _) { skips.push(now) }
    if now >= 16_000 { expect script.buffer.delay() == 20ms }
  }

  // They begin `patience` after item 499 played, and are `correction_spacing` apart.
  expect skips == List.filled_by(14, n => 11_980 + 200 * n)
}
