// A stream whose trips have got longer for good, by a slower route or a clock that jumped back.

import playout { Counts, Settings }
import ./script { Arrival, Script, spurt }

test "a cursor that moves now and then is seen again after its clock jumps back" {
  // Each move has 10 items, and is 15 seconds after the one before.
  var arrivals = spurt([0; 10])
  for move in 1..6 {
    items = spurt([0; 10], 10 * move, 15_000 * move)
    arrivals += items.map(each => Arrival { ..each, created: each.created - 600 })
  }

  var script = Script(arrivals)
  _ = script.ticks(4000)
  expect script.buffer.counts() == Counts { received: 60, played: 40, late: 20 }
}
