// The order in which items play, what becomes of each, and the bounds on their delay.

import playout { Buffer, Counts, Settings }
import ../support/arrivals { spurt }
import ../support/player { Player }

expect Buffer<Int>.new(Settings { interval: 0s }) fails :interval

test "uneven and reordered items play steadily, in order" {
  var player = Player(spurt([0, 55, 5, 40, 0]))
  expect player.buffer.delay() is none
  expect player.ticks(8) == ". . . 0 1 2 3 4"
  expect player.buffer.delay() == 60ms
  expect player.buffer.counts() == Counts { received: 5, played: 5 }
}

test "the first item to arrive needn't be the first to play" {
  var player = Player(spurt([30, 0, 0]))
  expect player.ticks(6) == ". . . 0 1 2"
}

test "lost items are covered, and the rest keep their turns" {
  var player = Player(spurt([0, none, none, 0, 0]))
  expect player.ticks(8) == ". . . 0 ? ? 3 4"
}

test "an item is in time at its tick, and late just after" {
  (trip, said, late) = each((60, "0 1 2", 0), (61, "0 ? 2", 1))
  var player = Player(spurt([0, trip, 0]), Settings { min_delay: 60ms, target_loss: 0.5 })
  expect player.ticks(6) == ". . . {said}"
  expect player.buffer.counts().late == late
}

test "an item whose turn was covered is late, even if the lasting delay rises to meet it" {
  var player = Player(spurt([0, 70, 0]), Settings { spike_onset: 0s })
  expect player.ticks(6) == ". . . 0 ? 2"
  expect player.buffer.lasting_delay() == 70ms
}

test "an item that's in time for its turn plays, though a faster trip makes it look late" {
  // Item 1 is lost, item 6 shows that the route has got faster, and item 2 beats its tick by 10 ms.
  arrivals = spurt([100, none, 150, none, none, none, 45])
  var player = Player(arrivals, Settings { min_delay: 60ms, target_loss: 0.5 })
  _ = player.ticks(8)
  expect player.ticks(3) == "0 ? 2" and player.buffer.counts().late == 0
}

test "an item that's in time for its turn plays, though that tick is overdue" {
  var player = Player(spurt([0, none, 61]), Settings { min_delay: 60ms, target_loss: 0.5 })
  expect player.ticks(5) == ". . . 0 ?"
  player.now += 2ms
  expect player.ticks(1) == "2"
}

test "copies don't play, and don't raise the delay" {
  var player = Player(spurt([0, 0, 0]) + spurt([100, 0, 10]), Settings { spike_onset: 0s })
  expect player.ticks(6) == ". . . 0 1 2"
  expect player.buffer.counts() == Counts { received: 6, played: 3, duplicate: 3 }
  expect player.buffer.lasting_delay() == 60ms
}

test "a jump in the numbers alone leaves no gap" {
  var player = Player(spurt([0], Int.min_value()) + spurt([0], Int.max_value(), 20))
  expect player.ticks(5) == ". . . {Int.min_value()} {Int.max_value()}"
}

test "a full buffer skips new items" {
  var player = Player(spurt([0, 0, 0, 0]), Settings { capacity: 2 })
  expect player.ticks(4) == ". . . 0"
  expect player.buffer.counts() == Counts { received: 4, played: 1, waiting: 1, skipped: 2 }
}

test "items that pass the maximum delay while the player is stalled are skipped" {
  (now, said) = each((500ms, "0"), (540ms, "[0, 1]2"), (541ms, "[0, 1, 2]?"))
  var player = Player(spurt([0, 0, 0]))
  player.now = now
  expect player.ticks(1) == said
}

test "a tick that would play under the minimum delay stretches" {
  var player = Player(spurt([0, 0]), Settings { min_delay: 60ms })
  expect player.ticks(4) == ". . . 0"
  player.now -= 1ms
  expect player.ticks(2) == "~ 1"
}

test "bounds that are one interval apart let every item play, wherever the ticks fall" {
  var player = Player(spurt([0, 0, 0]), Settings { min_delay: 25ms, max_delay: 45ms })
  player.now = 1ms * each(0..20)
  _ = player.ticks(6)
  expect player.buffer.counts() == Counts { received: 3, played: 3 }
}

test "an item that finds the buffer full is skipped, but its trip counts" {
  (third_trip, skipped, said) =
    each<(Int?, Int, Str)>((10, 1, ". . . . 0"), (none, 0, ". . . . . 0"))
  var player = Player(spurt([50, 30, third_trip]), Settings { capacity: 2 })
  var early = copy player
  early.run_to(50ms)
  expect early.buffer.counts() == Counts { received: 2 + skipped, waiting: 2, skipped }
  expect player.ticks(said.words().count()) == said and player.buffer.delay() == 70ms
}
