// Examples of what one spike does to the items and the delay.

import playout { Counts, Settings }
import ../support/arrivals { spurt }
import ../support/player { Player }

const prompt = Settings { initial_lateness: 0s }

test "a stall loses nothing, and the next pause takes its delay back" {
  var player = Player(spurt([0, 0, 100, 80, 60, 40, 20, 0]) + spurt([0, 0], 8, 360), prompt)
  player.buffer.mark_pause(after: 7)
  expect player.ticks(13) == "0 1 ? ? ? ? ? 2 3 4 5 6 7"
  expect player.buffer.is_in_spike(240ms) and player.buffer.delay() == 100ms
  expect player.ticks(7) == ". . . . . 8 9"
  expect player.buffer.delay() == 0ms and player.buffer.lasting_delay() == 0ms
}

test "a straggler that was overtaken is late, and changes nothing" {
  var player = Player(spurt([0, 100, 0, 0, 0, 0, 0, 0]), prompt)
  expect player.ticks(8) == "0 ? 2 3 4 5 6 7"
  expect player.buffer.counts() == Counts { received: 8, played: 7, late: 1 }
  expect player.buffer.lasting_delay() == 0ms
}

test "the part of a stall that's over the maximum delay is late" {
  var player =
    Player(spurt([0, 120, 100, 80, 60, 40, 20, 0]), Settings { ..prompt, max_delay: 80ms })
  expect player.ticks(12) == "0 ? ? ? ? ? ? 3 4 5 6 7"
  expect player.buffer.counts().late == 2 and player.buffer.delay() == 80ms
}

test "a hiccup under the threshold costs its own items, and no delay" {
  var player = Player(spurt([0, 60, 40, 20, 0, 0]), prompt)
  expect player.ticks(6) == "0 ? ? ? 4 5"
  expect player.buffer.counts().late == 3 and player.buffer.delay() == 0ms
}

test "a slightly slower route is followed before the histogram knows of it" {
  var player = Player(spurt([0, 30, 30, 30, 30, 30, 30]), prompt)
  expect player.ticks(9) == "0 ? ? ? ? ? 4 5 6"
  expect player.buffer.lasting_delay() == 0ms
}

test "nothing is skipped until a spike is over" {
  settings = Settings { ..prompt, patience: 0s, spike_length: 100ms }
  var player = Player(spurt([0, 80, 60, 40, 20, 0, 0, 0, 0, 0]), settings)
  expect player.ticks(12) == "0 ? ? ? ? 1 2 3 4 5 6 [7]8"
}

test "a spike's onset after a pause leaves the lasting delay alone, even over the maximum" {
  // One item that's 600 ms late ends the first phrase, half a minute before this spike.
  arrivals = spurt([0; 99]) + spurt([600], 99, 1980) + spurt([45, 80, 60, 40, 20, 0], 100, 32_000)
  var player = Player(arrivals, Settings { max_delay: 40ms })
  _ = player.ticks(1600)
  expect player.buffer.lasting_delay() == 0ms
  _ = player.ticks(10)
  expect player.buffer.lasting_delay() == 0ms
}

test "a spike that builds up slowly leaves the lasting delay alone, in a small buffer" {
  arrivals = spurt([0; 20]) + spurt([8, 16, 24, 32, 40, 48, 56, 65, 45, 25, 5, 0], 20, 400)
  var player = Player(arrivals, Settings { ..prompt, max_delay: 100ms, capacity: 6 })
  _ = player.ticks(40)
  expect player.buffer.lasting_delay() == 0ms
}

test "jitter near the maximum, just after a spike that nothing played in, isn't a slower route" {
  var trips: List<Int?> = List.filled_by(100, n => some(25 * (n % 2)))

  // The spike's first item passes the maximum as it waits for its tick.
  trips += [none, none, none, some(39)] + List.filled(51, some(100))
  trips += [none, none, none, some(25), some(25), some(25)]
  var player = Player(spurt(trips), Settings { max_delay: 40ms })
  player.now = 10ms
  _ = player.ticks(100)
  expect player.buffer.lasting_delay() == 25ms
  _ = player.ticks(70)
  expect player.buffer.lasting_delay() == 25ms
}
