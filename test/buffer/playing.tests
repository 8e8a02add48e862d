import playout { Buffer, Counts, Settings }
import ../support/script { Script, spurt }

expect Buffer<Int>.new(Settings { interval: 0s }) fails :interval

test "uneven and reordered items play steadily, in order" {
  var script = Script(spurt([0, 55, 5, 40, 0]))
  expect script.buffer.delay() is none
  expect script.ticks(8) == ". . . 0 1 2 3 4"
  expect script.buffer.delay() == 60ms
  expect script.buffer.counts() == Counts { received: 5, played: 5 }
}

test "the first item to arrive needn't be the first to play" {
  var script = Script(spurt([30, 0, 0]))
  expect script.ticks(6) == ". . . 0 1 2"
}

test "lost items are covered, and the rest keep their turns" {
  var script = Script(spurt([0, none, none, 0, 0]))
  expect script.ticks(8) == ". . . 0 ? ? 3 4"
}

test "an item is in time at its tick, and late just after" {
  (trip, said, late) = each((60, "0 1 2", 0), (61, "0 ? 2", 1))
  var script = Script(spurt([0, trip, 0]), Settings { min_delay: 60ms, target_loss: 0.5 })
  expect script.ticks(6) == ". . . {said}"
  expect script.buffer.counts().late == late
}

test "an item whose turn was covered is late, even if the lasting delay rises to meet it" {
  var script = Script(spurt([0, 70, 0]), Settings { spike_onset: 0s })
  expect script.ticks(6) == ". . . 0 ? 2"
  expect script.buffer.lasting_delay() == 70ms
}

test "an item that's in time for its turn plays, though a faster trip makes it look late" {
  // Item 1 is lost, item 6 shows that the route has got faster, and item 2 beats its tick by 10 ms.
  arrivals = spurt([100, none, 150, none, none, none, 45])
  var script = Script(arrivals, Settings { min_delay: 60ms, target_loss: 0.5 })
  _ = script.ticks(8)
  expect script.ticks(3) == "0 ? 2" and script.buffer.counts().late == 0
}

test "an item that's in time for its turn plays, though that tick is overdue" {
  var script = Script(spurt([0, none, 61]), Settings { min_delay: 60ms, target_loss: 0.5 })
  expect script.ticks(5) == ". . . 0 ?"
  script.now += 2
  expect script.ticks(1) == "2"
}

test "copies don't play, and don't raise the delay" {
  var script = Script(spurt([0, 0, 0]) + spurt([100, 0, 10]), Settings { spike_onset: 0s })
  expect script.ticks(6) == ". . . 0 1 2"
  expect script.buffer.counts() == Counts { received: 6, played: 3, duplicate: 3 }
  expect script.buffer.lasting_delay() == 60ms
}

test "a jump in the numbers alone leaves no gap" {
  var script = Script(spurt([0], Int.min_value()) + spurt([0], Int.max_value(), 20))
  expect script.ticks(5) == ". . . {Int.min_value()} {Int.max_value()}"
}

test "a full buffer skips new items" {
  var script = Script(spurt([0, 0, 0, 0]), Settings { capacity: 2 })
  expect script.ticks(4) == ". . . 0"
  expect script.buffer.counts() == Counts { received: 4, played: 1, waiting: 1, skipped: 2 }
}

test "items that pass the maximum delay while the player is stalled are skipped" {
  (now, said) = each((500, "0"), (540, "[0, 1]2"), (541, "[0, 1, 2]?"))
  var script = Script(spurt([0, 0, 0]))
  script.now = now
  expect script.ticks(1) == said
}

test "a tick that would play under the minimum delay stretches" {
  var script = Script(spurt([0, 0]), Settings { min_delay: 60ms })
  expect script.ticks(4) == ". . . 0"
  script.now -= 1
  expect script.ticks(2) == "~ 1"
}

test "bounds that are one interval apart let every item play, wherever the ticks fall" {
  var script = Script(spurt([0, 0, 0]), Settings { min_delay: 25ms, max_delay: 45ms })
  script.now = each(0..20)
  _ = script.ticks(6)
  expect script.buffer.counts() == Counts { received: 3, played: 3 }
}

test "an item that finds the buffer full is skipped, but its trip counts" {
  (third_trip, skipped, said) =
    each<(Int?, Int, Str)>((10, 1, ". . . . 0"), (none, 0, ". . . . . 0"))
  var script = Script(spurt([50, 30, third_trip]), Settings { capacity: 2 })
  var early = copy script
  early.run_to(50)
  expect early.buffer.counts() == Counts { received: 2 + skipped, waiting: 2, skipped }
  expect script.ticks(said.words().count()) == said and script.buffer.delay() == 70ms
}
